import test_tabs { BrowserTab, css, open_tab }
import ../visits { answer, choose_glossary, open_with }

with test_tabs

fn records_after(typed: Str) -> BrowserTab {
  tab = open_with([("drak + ägg", "dragon egg"), ("örn + ägg", "eagle egg")])
  tab.click("Build")
  answer(tab, typed)
  tab.click("Records")
  tab
}

fn row(tab: BrowserTab, number: Int) -> Text {
  tab.texts(css("tbody tr:nth-child({number}) > *")).join(" | ")
}

test "a wrong article counts against the last part, and the first part's row is the same either way" {
  article = each("en", "ett")
  tab = records_after("{article} drakägg")
  drake = "en drake | dragon | – | 1 of 1 right | – | 1 of 1 right | 0"
  if article == "en" {
    expect [row(tab, 1), row(tab, 2)]
      == ["ett ägg | egg | – | – | 0 of 1 right | 1 of 1 right | 1", drake]
  } else {
    expect [row(tab, 1), row(tab, 2)]
      == [drake, "ett ägg | egg | – | – | 1 of 1 right | 1 of 1 right | 0"]
  }

  expect tab.is_visible("None of your misses looks like a habit.")
}

test "what's coming back is counted down, and outlasts a reload" {
  tab = records_after("en drake ägg")
  tab.click("Drill")
  tab.click("Next")
  answer(tab, "ett örn ägg")
  tab.click("Records")
  tab.reload()
  expect tab.texts(css(".coming-back :is(.topic, .badge)")).chunks(2).map(pair => pair.join(": "))
    == [
      "The joining form of drake: 2 to go",
      "Keeping a vowel that should go: 2 to go",
      "Writing the parts as separate words: 2 to go",
      "The gender of ägg: 1 to go",
    ]
  expect tab.is_visible("Coming back (4)")
  expect tab.texts(css("tbody .warning")) == ["0 of 1 right", "1 of 2 right"]
  outlooks = tab.texts(css(".coming-back small"))
  expect outlooks[0] == "Missed in drakägg. No other word practices it, so that one will return."
  expect outlooks[3] == "Missed in drakägg. It can return in 1 other word."
  expect tab.texts(css(".habits span")) == [
    "Writing the parts as separate words",
    "2 times",
    "Keeping a vowel that should go",
    "1 time",
  ]
}

test "a miss stays listed when its only word is removed, and says that none can bring it back" {
  tab = open_with([("drak + ägg", "dragon egg")])
  tab.click("Build")
  answer(tab, "ett drakeägg")
  for button in ["Glossary", "Approved compounds (1)", "Remove drakägg", "Records"] {
    tab.click(button)
  }

  outlook = "Missed in drakägg. No approved word can bring it back yet."
  expect tab.texts(css(".coming-back :is(.topic, small, .badge)")) == [
    "The joining form of drake", outlook, "2 to go",
    "Keeping a vowel that should go", outlook, "2 to go",
  ]
}

test "answers from two tabs are all counted" {
  first = open_with([("drak + ägg", "dragon egg")])
  second = open_tab("/")
  for tab in [first, second] { tab.click("En or ett") }
  first.click("en")
  second.click("ett")
  first.click("Records")
  expect row(first, 1) == "ett ägg | egg | – | – | 1 of 2 right | – | 1"
}

test "records are erased only once that's confirmed" {
  tab = records_after("ett drakägg")
  tab.click("Erase my records")
  tab.click("Cancel")
  expect tab.is_visible("Nothing is waiting for another try.")
  tab.click("Erase my records")
  tab.click("Erase")
  expect tab.is_visible("Go to the drill") and tab.count(css("table")) == 0
}

test "half an answer is still there after a look at the records" {
  tab = open_tab("/")
  tab.click("Build")
  tab.type("Swedish name", "ett drak")
  tab.click("Records")
  tab.back()
  expect tab.value("Swedish name") == "drak" and tab.texts(css("[aria-pressed=true]")) == ["ett"]
}

test "parts are sorted in Swedish alphabetical order" {
  tab = open_with([("örn + drak + yx + ägg", "odd egg")])
  tab.click("Build")
  answer(tab, "ett örndrakyxägg")
  for button in ["Records", "Part"] { tab.click(button) }
  expect tab.texts(css(".noun-tag")) == ["en drake", "en yxa", "ett ägg", "en örn"]
}

const lost_records = "Your saved records couldn't be read, so they start afresh."

// Visits each screen, and ends on the drill.
fn expect_warnings(tab: BrowserTab, warnings: [Text]) {
  for screen in ["Records", "Glossary", "Drill"] {
    tab.click(screen)
    expect tab.texts(css(".unreadable")) == warnings
  }
}

test "damaged records are reported until an answer is recorded, and the glossary is kept" {
  tab = open_tab("/?screen=glossary")
  sheet = "swedish,article,joining forms,english\nis,en,is,ice\nyxa,en,yx,axe\nis + yxa,,,ice axe"
  choose_glossary(tab, sheet.bytes)
  for button in ["Import", "Drill", "En or ett", "ett"] { tab.click(button) }
  whole = tab.stored(:local, "progress") else panic("nothing was recorded")
  tab.store(:local, "progress", whole.first_bytes(whole.size - 5))
  tab.reload()
  expect_warnings(tab, [lost_records])
  tab.click("Glossary")
  expect tab.texts(css(".noun-tag")) == ["en is", "en yxa"]

  for button in ["Drill", "En or ett", "en"] { tab.click(button) }
  expect_warnings(tab, [])
  tab.reload()
  expect_warnings(tab, [])
  tab.click("Records")
  expect tab.count(css("tbody tr")) == 1
  expect row(tab, 1) == "en yxa | axe | – | – | 1 of 1 right | – | 0"
}

test "neither a first visit nor erased records get a warning" {
  expect_warnings(open_tab("/"), [])
  tab = records_after("ett drakägg")
  for button in ["Erase my records", "Erase"] { tab.click(button) }
  expect_warnings(tab, [])
  tab.reload()
  expect_warnings(tab, [])
}

test "whatever is saved and can't be read gets its own warning, and costs nothing else" {
  tab = records_after("ett drakägg")
  (hits_glossary, hits_records) = each((true, false), (false, true), (true, true))
  damaged = each("", "null", `{"nouns":3,"records":3}`, `{"records":[`)
  (glossary, records) = (tab.stored(:unsent, "glossary"), tab.stored(:local, "progress"))
  var warnings = List<Text>()
  if hits_glossary {
    tab.store(:unsent, "glossary", damaged)
    warnings.push(
      "The saved glossary couldn't be read, so this is the sample. Import your team's file again."
    )
  }

  if hits_records {
    tab.store(:local, "progress", damaged)
    warnings.push(lost_records)
  }

  // One tab was open when the damage was done, and the other wasn't.
  other = open_tab("/")
  for open in [tab, other] { expect_warnings(open, warnings) }
  expect hits_records or tab.stored(:local, "progress") == records
  for button in ["En or ett", "en"] { other.click(button) }
  for open in [tab, other] {
    expect_warnings(open, warnings.filter(it => it != lost_records))
  }

  expect hits_glossary or tab.stored(:unsent, "glossary") == glossary
}

test "records that were saved before the order was a habit open as they were" {
  missed = `{"right":0,"missed":1,"owed":2,"missed_in":"drakägg"}`
  link = `{"part":[{"gender":"en","word":"drake"},"link"]}`
  habit = `{"habit":"kept_vowel"}`
  earlier =
    "\{\"records\":[[{link},{missed}],[{habit},{missed}]],\"times_asked\":\{\"drakägg\":1\}\}"
  tab = open_tab("/?screen=records")
  tab.store(:local, "progress", earlier)
  tab.reload()
  expect tab.texts(css(".unreadable, .coming-back :is(.topic, .badge)"))
    == ["The joining form of drake", "2 to go", "Keeping a vowel that should go", "2 to go"]
  expect tab.stored(:local, "progress") == earlier
}
