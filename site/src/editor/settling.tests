import test_tabs { css, open_tab }
import ../visits { add_noun, answer, choose_glossary, counts, exported, open_with }
import ./term_steps {
  choose_terms, file_of, import_terms, item_file, items_waiting, open_waiting, waiting,
}

with test_tabs

const approve_key = "Approve järn + nyckel (ett järn, en nyckel) as Iron Key"
const dismiss_key = "Dismiss järnnyckel (Iron Key)"

fn exported_row(pieces: Str, english: Str) -> Text { "\"{pieces}\",\"\",\"\",\"{english}\"" }

test "every ready term is approved in order, and the same file then adds nothing" {
  tab = open_waiting(item_file)
  before = exported(tab)
  for button in ["Approve all ready", "Undo", "Approve all ready"] { tab.click(button) }
  expect counts(tab) == "Nouns (81), Approved compounds (99), Waiting (0)"
  expect exported(tab).trim_prefix(before).lines() == [
    exported_row("drak + sköld", "Dragon Shield"),
    exported_row("järn + nyckel", "Iron Key"),
    exported_row("strids + yx + skaft", "Battle Axe Handle"),
  ]
  choose_terms(tab, item_file)
  expect tab.texts(css(".outcome li"))
    == ["0 terms will wait for approval.", "6 are already known.", "0 are repeats."]
  expect tab.is_disabled("Import")
}

test "one Undo reverses each action, and puts the terms back in their places" {
  (button, after) = each(
    (approve_key, "(97), Waiting (2)"),
    (dismiss_key, "(96), Waiting (2)"),
    ("Approve all ready", "(99), Waiting (0)"),
  )
  tab = open_waiting(item_file)
  before = exported(tab)
  tab.click(button)
  expect counts(tab).ends_with(after)
  tab.click("Undo")
  tab.reload()
  tab.click("Waiting (3)")
  expect waiting(tab) == items_waiting and exported(tab) == before
}

test "a term isn't drilled until it's approved, and is then an ordinary compound" {
  tab = open_with([])
  tab.click("Glossary")
  add_noun(tab, "en", "sköld", "shield")
  import_terms(tab, file_of(["Draksköld,Dragon Shield"]))
  tab.click("Drill")
  expect tab.is_visible("The drill needs at least one approved compound.")
  for button in ["Glossary", "Waiting (1)", "Approve all ready", "Drill", "Build"] {
    tab.click(button)
  }

  expect tab.texts(css("h1")) == ["Dragon Shield"]
  answer(tab, "en draksköld")
  expect tab.is_visible("Rätt! That's right")
}

test "Approve all ready leaves a choice alone, and a term that's refused along the way" {
  tab = open_waiting(file_of([
    "Isbergstopp,Iceberg Peak",
    "Bergstopp,Summit",
    "Vargsköld,Wolf Shield",
    "Vargsköld,Warg Buckler",
  ]))
  expect waiting(tab)[2..] == ["vargsköld Ready", "vargsköld Ready"]
  before = exported(tab)
  tab.click("Approve all ready")
  expect waiting(tab) == ["isbergstopp Choose", "bergstopp Choose", "vargsköld Stuck"]
  expect exported(tab).trim_prefix(before).lines() == [exported_row("varg + sköld", "Wolf Shield")]
  expect tab.is_disabled("Approve all ready")
}

test "the reading that's approved has the noun that the team chose" {
  tab = open_waiting(file_of(["Krigslag,Martial Law"]))
  add_noun(tab, "en", "lag", "law")
  add_noun(tab, "ett", "lag", "team")
  noun = each("en lag", "ett lag")
  tab.click("Approve krigs + lag (ett krig, {noun}) as Martial Law")
  expect exported(tab).lines().last() == exported_row("krigs + lag ({noun})", "Martial Law")
  expect waiting(tab) == []
}

test "Undo finds a compound whose noun was corrected, but leaves one that was edited" {
  tab = open_waiting(file_of(["Arbetsbok,Workbook", "Arbetsdryck,Coffee"]))
  for button in ["Approve all ready", "Nouns (81)", "Edit en bok"] { tab.click(button) }
  tab.type("In English", "tome")
  for button in ["Save", "Approved compounds (98)", "Edit arbetsdryck"] { tab.click(button) }
  tab.type("In English", "Tea")
  for button in ["Approve", "Undo", "Waiting (2)"] { tab.click(button) }
  expect tab.is_visible("Undo left out 1 compound that has been changed or removed meanwhile.")
  expect waiting(tab) == ["arbetsbok Ready", "arbetsdryck Stuck"]
  expect counts(tab) == "Nouns (81), Approved compounds (97), Waiting (2)"
}

test "a term that another tab has just dismissed isn't approved" {
  other = open_waiting(item_file)
  whole = other.stored(:unsent, "terms")
  other.click(dismiss_key)
  tab = open_tab("/?screen=glossary", browser: "second")
  tab.store(:unsent, "terms", whole)
  tab.click("Waiting (3)")
  tab.store(:unsent, "terms", other.stored(:unsent, "terms"), is_heard: false)
  (button, after) =
    each((approve_key, "(96), Waiting (2)"), ("Approve all ready", "(98), Waiting (0)"))
  tab.click(button)
  expect counts(tab).ends_with(after)
}

test "Undo in one tab keeps what another has approved" {
  first = open_waiting(item_file)
  second = open_tab("/?screen=glossary")
  first.click(approve_key)
  for button in ["Waiting (2)", "Approve all ready"] { second.click(button) }
  first.click("Undo")
  for tab in [first, second] {
    expect waiting(tab) == ["järnnyckel Ready"] and counts(tab).contains("(98)")
  }
}

test "terms whose compounds couldn't be saved are still waiting after a reload" {
  tab = open_waiting(item_file)
  tab.set_storage_full(true)
  tab.click(approve_key)
  tab.set_storage_full(false)
  tab.click("Dismiss draksköld (Dragon Shield)")
  tab.reload()
  tab.click("Waiting (2)")
  expect waiting(tab) == items_waiting[1..]
}

test "a double click settles only one term" {
  tab = open_waiting(item_file)
  tab.double_click(each(approve_key, dismiss_key))
  expect waiting(tab) == ["draksköld Ready", "stridsyxskaft Ready"]
}

// Each number has its own word of four letters.
fn made_up(number: Int) -> Text {
  (consonants, vowels) = ("bdfghjklmn".char_list(), "aeiouyåä".char_list())
  [number / 80, number % 80].map(it => "{consonants[it / 8]}{vowels[it % 8]}").join("")
}

test "2,000 terms are imported, approved and put back, with 3,000 nouns" {
  set_time_limit(120s)
  tab = open_tab("/?screen=glossary")
  nouns = List.filled_by(3000, i => "\n{made_up(i)},en,{made_up(i)}s,thing").join("")
  choose_glossary(tab, "swedish,article,joining forms,english{nouns}".bytes)
  tab.click("Import")
  import_terms(tab, file_of(List.filled_by(2000, i => "{made_up(i)}s{made_up(i + 1000)},Item {i}")))
  first_page = waiting(tab)
  tab.click("Approve all ready")
  expect counts(tab) == "Nouns (3000), Approved compounds (2000), Waiting (0)"
  tab.click("Undo")
  expect counts(tab) == "Nouns (3000), Approved compounds (0), Waiting (2000)"
  expect first_page.size == 25 and waiting(tab) == first_page
}
