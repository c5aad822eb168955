import test_tabs { BrowserTab, css, open_tab, wait }
import ../visits { answer, exported, marked, open_with, open_with_xp, refusal, table_row }

with test_tabs

fn open_glossary() -> BrowserTab {
  tab = open_with([("drak + ägg", "dragon egg"), ("drak + drake", "dragon dragon")])
  tab.click("Glossary")
  tab
}

// Fills in all of a new noun but its forms.
fn start_noun(tab: BrowserTab, word: Str) {
  tab.click("Add a noun")
  tab.type("Swedish", word)
  tab.click("en")
  tab.type("In English", "thing")
}

test "nouns are listed with their forms, and how many compounds use them" {
  tab = open_glossary()
  expect table_row(tab, "ett berg") == "ett berg | berg-, bergs- | mountain | 0"
  expect table_row(tab, "en drake") == "en drake | drak- | dragon | 2"
  expect table_row(tab, "en topp") == "en topp | last part only | peak | 0"
}

test "a noun is saved once it's complete, with no gender or form chosen for it" {
  tab = open_glossary()
  tab.click("Add a noun")
  tab.click("Save")
  expect refusal(tab) == "The Swedish noun is missing."
  tab.type("Swedish", "Gata")
  tab.click("Save")
  expect refusal(tab) == "“gata” needs en or ett."
  tab.click("en")
  tab.click("Save")
  expect refusal(tab) == "“gata” has no English."
  tab.type("In English", "street")
  tab.click("Save")
  tab.reload()
  expect table_row(tab, "en gata") == "en gata | last part only | street | 0"
}

test "a noun's refusal goes once a letter is typed" {
  tab = open_glossary()
  for button in ["Add a noun", "Save"] { tab.click(button) }
  expect refusal(tab) == "The Swedish noun is missing."
  tab.type("Swedish", "g")
  expect refusal(tab) == ""
}

test "a form that's typed and left in its field is saved too" {
  tab = open_glossary()
  tab.click("Edit en topp")
  tab.type("Joining forms", "Topp-")
  tab.click("Save")
  expect table_row(tab, "en topp") == "en topp | topp- | peak | 0"
}

test "a form that has lost its vowel doesn't get it back from Enter" {
  tab = open_glossary()
  start_noun(tab, "kista")
  tab.type("Joining forms", "kist")
  tab.press("enter")
  tab.click("Save")
  expect table_row(tab, "en kista") == "en kista | kist- | thing | 0"
}

test "the form that's saved is the one that was typed, however it's ended and however often" {
  set_time_limit(120s)
  form = "gatas".first_chars(each(2..=5))
  ending = each("enter", "tab", ",")
  tab = open_glossary()
  start_noun(tab, "gata")
  for _ in 0..2 {
    tab.type("Joining forms", form)
    tab.press(ending)
  }

  tab.press_in("In English", "enter")
  expect table_row(tab, "en gata") == "en gata | {form}- | thing | 0"
}

test "a suggestion is saved if it's picked" {
  form = each("gata", "gatas", "gat")
  tab = open_glossary()
  start_noun(tab, "gata")
  tab.click("Joining forms")
  tab.click(css("[role=option]", text: form))
  tab.click("Save")
  expect table_row(tab, "en gata") == "en gata | {form}- | thing | 0"
}

test "a corrected form is previewed, and changes the answer to the open question" {
  tab = open_with([("drak + ägg", "dragon egg")])
  tab.click("Build")
  tab.click("Glossary")
  tab.click("Edit en drake")
  tab.click(css(".chip-remove"))
  tab.click("Save")
  expect refusal(tab) == "“drakägg” uses the form “drak-”. Change that compound first."
  tab.type("Joining forms", "draks")
  tab.press("enter")
  expect tab.is_visible("This also changes “ett drakägg” to “ett draksägg”.")
  tab.click("Save")
  tab.click("Drill")
  answer(tab, "ett draksägg")
  expect marked(tab, "right") == ["Split", "Linking letter", "Gender"]
}

test "a canceled form leaves nothing behind" {
  tab = open_glossary()
  tab.click("Edit en topp")
  tab.type("Swedish", "tipp")
  tab.click("Cancel")
  tab.click("Edit en topp")
  expect tab.value("Swedish") == "topp"
}

test "an edit doesn't overwrite one that another tab made meanwhile" {
  (first, second) = (open_glossary(), open_tab("/?screen=glossary"))
  for tab in [first, second] { tab.click("Edit en topp") }
  first.type("In English", "summit")
  for tab in [first, second] { tab.click("Save") }
  expect refusal(second).starts_with("The glossary has changed")
  expect table_row(first, "en topp").contains("summit")
}

test "only an unused noun can be removed, and that can be undone" {
  tab = open_glossary()
  tab.click("Remove en drake")
  expect tab.is_visible("This noun is part of “drakägg”. Remove its compounds first.")
  tab.click("Remove en topp")
  expect tab.count(css("tbody tr")) == 7
  tab.click("Undo")
  expect tab.count(css("tbody tr")) == 8
}

test "nouns are in Swedish alphabetical order, and can be searched for" {
  tab = open_glossary()
  expect tab.texts(css(".noun-tag"))[5..] == ["en yxa", "ett ägg", "en örn"]
  tab.type("Search", "örn")
  wait(1s)
  expect tab.texts(css(".noun-tag")) == ["en örn"]
}

test "a noun is only said to be saved if the browser had room for it" {
  is_full = each(false, true)
  tab = open_glossary()
  tab.set_storage_full(is_full)
  tab.click("Edit en topp")
  tab.type("In English", "summit")
  tab.click("Save")
  expect tab.is_visible("Saved “en topp”.") == not is_full
}

test "a new noun joins with a hyphen only if its box is ticked, however its form is typed" {
  is_ticked = each(false, true)
  tab = open_glossary()
  start_noun(tab, "TV")
  tab.type("Joining forms", "tv-")
  if is_ticked { tab.click("Joins with a hyphen") }
  tab.click("Save")
  tab.reload()
  expect table_row(tab, "en tv") == "en tv | tv- | thing | 0"
  tab.click("Edit en tv")
  expect tab.is_checked("Joins with a hyphen") == is_ticked
}

fn search_for_xp(tab: BrowserTab, section: Str) {
  tab.click(section)
  tab.type("Search", "xp")
  wait(1s)
}

fn xp_compounds(tab: BrowserTab) -> Text {
  search_for_xp(tab, "Approved compounds (99)")
  tab.texts(css(".joined-word")).join(", ")
}

// Returns the dialog's warning.
fn toggle_xp(tab: BrowserTab) -> Text {
  search_for_xp(tab, "Nouns (83)")
  for control in ["Edit en xp", "Joins with a hyphen"] { tab.click(control) }
  warning = tab.texts(css(".respelled")).join("")
  tab.click("Save")
  warning
}

test "unticking a noun respells its compounds, and ticking it again puts everything back" {
  set_time_limit(120s)
  tab = open_with_xp()
  tab.reload()
  expect xp_compounds(tab) == "en stridsxp, en xp-bonus, en xp-dryck"
  before = exported(tab)

  expect toggle_xp(tab)
    == "This also changes “en xp-bonus” to “en xpbonus”, “en xp-dryck” to “en xpdryck”."
  expect xp_compounds(tab) == "en stridsxp, en xpbonus, en xpdryck"
  expect exported(tab).lines() == before.lines().map(line => line.cut_last(',').0)

  _ = toggle_xp(tab)
  expect xp_compounds(tab) == "en stridsxp, en xp-bonus, en xp-dryck" and exported(tab) == before
}
