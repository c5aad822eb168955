import test_tabs { css, open_tab }
import ../visits { add_noun, choose_glossary, counts, exported }
import ./term_steps {
  choose_terms, file_of, import_terms, item_file, items_waiting, open_waiting, waiting,
}

with test_tabs

test "a term list is previewed, and then waits without changing the glossary or the records" {
  tab = open_tab("/?screen=glossary")
  before = exported(tab)
  choose_terms(tab, item_file)
  expect tab.texts(css("dialog li")) == [
    "3 terms will wait for approval.",
    "2 are already known.",
    "1 is a repeat.",
    "Line 7: “Varg sköld” isn't a single word.",
    "Line 8: “guldnyckel” has no English.",
  ]
  for button in ["Cancel", "Waiting (0)"] { tab.click(button) }
  expect tab.has_text(css(".panel"), "Nothing is waiting.") and tab.stored(:unsent, "terms") is none

  import_terms(tab, item_file)
  expect waiting(tab) == items_waiting
  tab.reload()
  tab.click("Waiting (3)")
  expect waiting(tab) == items_waiting
  expect tab.texts(css(".pieces")) == ["drak + sköld", "järn + nyckel", "strids + yx + skaft"]
  expect exported(tab) == before
  expect tab.stored(:unsent, "glossary") is none and tab.stored(:local, "progress") is none
}

test "a term list's unnamed column and its hyphen column aren't read" {
  tab = open_tab("/?screen=glossary")
  choose_terms(tab, "swedish,,english,hyphen\nDraksköld,rare,Dragon Shield,maybe")
  expect tab.texts(css("dialog li"))
    == ["1 term will wait for approval.", "0 are already known.", "0 are repeats."]
  tab.click("Import")
  expect waiting(tab) == ["draksköld Ready"]
}

test "a quotation mark that's never closed refuses the whole file, of either kind" {
  file = "swedish,article,joining forms,english\nis,en,is,ice\nyxa,en,yx,\"axe"
  tab = open_tab("/?screen=glossary")
  if each(false, true) { choose_terms(tab, file) } else { choose_glossary(tab, file.bytes) }
  expect tab.is_disabled("Import")
  expect tab.texts(css(".problems li"))
    == ["Line 3: This isn't valid CSV. Check its quotation marks."]
}

test "waiting terms outlast a replaced glossary, unless that knows them" {
  tab = open_waiting(item_file)
  for button in ["More", "Start from nothing", "Start over"] { tab.click(button) }
  expect waiting(tab) == ["draksköld Stuck", "järnnyckel Stuck", "stridsyxskaft Stuck"]
  sheet = "swedish,article,joining forms,english\n"
    + "järn,ett,järn,iron\nnyckel,en,,key\njärn + nyckel,,,iron key"
  choose_glossary(tab, sheet.bytes)
  for button in ["Import", "More", "Restore the sample", "Start over"] { tab.click(button) }
  expect waiting(tab) == ["draksköld Ready", "stridsyxskaft Ready"]
}

test "a term that becomes known leaves for good" {
  tab = open_waiting(file_of(["Rubin,Ruby"]))
  expect waiting(tab) == ["rubin Stuck"]
  for button in ["More", "Start from nothing", "Start over"] { tab.click(button) }
  add_noun(tab, "en", "rubin", "red gem")
  expect counts(tab) == "Nouns (1), Approved compounds (0), Waiting (0)"
  for button in ["Nouns (1)", "Remove en rubin"] { tab.click(button) }
  expect counts(tab) == "Nouns (0), Approved compounds (0), Waiting (0)"
}

test "two tabs that import at once keep each other's terms, and repeat none" {
  first = open_tab("/?screen=glossary")
  choose_terms(first, item_file)
  second = open_waiting(file_of(["Rubin,Ruby", "Draksköld,Dragon Shield"]))
  first.click("Import")
  for tab in [first, second] { expect waiting(tab) == ["rubin Stuck"] + items_waiting }
}

test "damaged terms are reported on every screen, until a list is imported" {
  tab = open_tab("/")
  tab.store(:unsent, "terms", each("", `{}`, `{"entries":[`))
  tab.reload()
  for button in [
    "En or ett",
    "en",
    "Records",
    "Glossary",
    "Approved compounds (96)",
    "Remove drakägg",
  ] {
    tab.click(button)
    expect tab.texts(css(".unreadable"))
      == ["The saved waiting terms couldn't be read. Import your term list again."]
  }

  import_terms(tab, file_of(["Rubin,Ruby"]))
  expect tab.count(css(".unreadable")) == 0
  expect counts(tab) == "Nouns (81), Approved compounds (95), Waiting (1)"
}
