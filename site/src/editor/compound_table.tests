import test_tabs { BrowserTab, css, open_tab }
import ../visits { counts, open_with, refusal, table_row }

with test_tabs

fn open_compounds() -> BrowserTab {
  tab = open_with([("drak + ägg", "dragon egg"), ("strids + yxa", "battle axe")])
  tab.click("Build")
  tab.click("Glossary")
  tab.click("Approved compounds (2)")
  tab
}

fn add_parts(tab: BrowserTab, searches: [Str]) {
  for search in searches {
    tab.type("Add a part", search)
    tab.press("enter")
  }
}

// Presses Approve, and returns why that was refused.
fn approve(tab: BrowserTab) -> Text {
  tab.click("Approve")
  refusal(tab)
}

test "a compound is approved once its parts, form and English are given" {
  tab = open_compounds()
  tab.click("Add a compound")
  expect approve(tab) == "A compound needs at least two parts."
  add_parts(tab, ["berg", "Eagle"])
  expect approve(tab) == "Choose how “berg” joins."
  tab.type("Form of berg", "bergs-")
  expect tab.texts(css(".preview")) == ["en bergsörn"]
  expect approve(tab) == "“bergsörn” has no English."
  tab.type("In English", "mountain eagle")
  expect approve(tab) == ""
  expect table_row(tab, "en bergsörn") == "en bergsörn | ett berg + en örn | mountain eagle"
  expect counts(tab) == "Nouns (8), Approved compounds (3), Waiting (0)"
}

test "a noun with no form can't lead, and a compound can't be approved twice" {
  tab = open_compounds()
  tab.click("Add a compound")
  add_parts(tab, ["topp", "drake", "ägg"])
  tab.type("In English", "egg of a dragon")
  expect approve(tab) == "“topp” has no joining form, so it can only come last."
  tab.click("Take out topp")
  expect approve(tab) == "The glossary already has this compound, as “drakägg”."
}

test "an edit replaces the compound" {
  tab = open_compounds()
  tab.click("Edit stridsyxa")
  add_parts(tab, ["stopp"])
  expect approve(tab) == ""
  expect tab.texts(css("tbody .joined-word")) == ["ett drakägg", "ett stridsyxstopp"]
}

test "a removed compound leaves the drill at once, and can be put back" {
  tab = open_compounds()
  tab.click("Remove drakägg")
  tab.click("Drill")
  expect tab.texts(css(".count, h1")) == ["Word 1 of 1", "battle axe"]
  tab.click("Undo")
  expect tab.texts(css(".count, h1")) == ["Word 1 of 2", "battle axe"]
}

test "Undo brings a compound back after one of its nouns was edited" {
  tab = open_compounds()
  for button in ["Remove drakägg", "Nouns (8)", "Edit en drake"] { tab.click(button) }
  tab.type("In English", "wyrm")
  for button in ["Save", "Undo"] { tab.click(button) }
  expect counts(tab) == "Nouns (8), Approved compounds (2), Waiting (0)"
}

test "after Undo, newcomers still start with the same word" {
  tab = open_compounds()
  for button in ["Remove drakägg", "Undo", "Drill", "End round", "Build"] { tab.click(button) }
  expect tab.texts(css("h1")) == ["dragon egg"]
}

test "a removal that's undone leaves the glossary as if it had never been made" {
  set_time_limit(120s)
  word = each("drakägg", "stridsyxa")
  (field, typed) =
    each(("In English", "dragon"), ("In English", "wyrm"), ("Joining forms", "draks"))
  tab = open_compounds()
  start = tab.stored(:unsent, "glossary")
  var outcomes = List<Text?>()
  for is_removed in [false, true] {
    tab.store(:unsent, "glossary", start)
    tab.click("Approved compounds (2)")
    if is_removed { tab.click("Remove {word}") }
    for button in ["Nouns (8)", "Edit en drake"] { tab.click(button) }
    tab.type(field, typed)
    tab.press_in("Swedish", "enter")
    if is_removed { tab.click("Undo") }
    outcomes.push(tab.stored(:unsent, "glossary"))
  }

  expect outcomes[1] == outcomes[0]
}

fn picked(tab: BrowserTab) -> List<Text> { tab.texts(css("dialog ol .noun-tag")) }

test "a compound isn't approved without a part that wasn't found" {
  set_time_limit(120s)
  tab = open_tab("/?screen=glossary")
  for button in ["Approved compounds (96)", "Add a compound"] { tab.click(button) }
  tab.type("In English", "iron shield handle")
  add_parts(tab, ["järn", "sköld", "handtag"])
  unchanged: (List<Text>, Text) =
    (["ett järn", "en sköld"], "Nouns (81), Approved compounds (96), Waiting (0)")
  expect (picked(tab), counts(tab)) == unchanged
  expect approve(tab)
    == "“handtag” hasn't been added as a part. Pick it from the list, or empty “Add a part”."
  expect (picked(tab), counts(tab)) == unchanged
  expect tab.value("Add a part") == "handtag" and tab.value("In English") == "iron shield handle"
  add_parts(tab, [""])
  expect (picked(tab), counts(tab)) == unchanged and tab.count(css("dialog .danger")) == 0
  add_parts(tab, ["skaft"])
  expect approve(tab) == ""
  expect tab.is_visible("Approved “ett järnsköldskaft”.")
  expect counts(tab) == "Nouns (81), Approved compounds (97), Waiting (0)"
}

test "a refusal goes once a part is added or taken out, and a double click takes out only one" {
  set_time_limit(120s)
  tab = open_tab("/?screen=glossary")
  for button in ["Approved compounds (96)", "Add a compound"] { tab.click(button) }
  expect approve(tab) == "A compound needs at least two parts."
  add_parts(tab, ["järn"])
  expect refusal(tab) == ""
  add_parts(tab, ["sköld", "skaft"])
  expect approve(tab) == "“järnsköldskaft” has no English."
  tab.double_click("Take out järn")
  expect refusal(tab) == "" and picked(tab) == ["en sköld", "ett skaft"]
}

// Opens a dialog whose compound could be approved as it stands.
fn open_finished(is_new: Bool) -> BrowserTab {
  tab = open_compounds()
  tab.click(if is_new { "Add a compound" } else { "Edit stridsyxa" })
  add_parts(tab, ["drake", "örn"])
  tab.type("In English", "odd eagle")
  tab
}

test "nothing is saved from Add a part, nor from anywhere while a part is left in it" {
  set_time_limit(120s)
  tab = open_finished(each(false, true))
  (before, parts) = (tab.stored(:unsent, "glossary"), picked(tab))

  // The glossary has "topp", and no "handtag".
  for left in ["", " ", "topp", "handtag"] {
    for (control, key) in [
      ("Add a part", "enter"), ("Add a part", "shift+enter"), ("In English", "enter"),
      ("Approve", "enter"),
    ] {
      if left.is_blank() and control != "Add a part" { continue }
      tab.type("Add a part", left)
      tab.press_in(control, key)
      expect (left, control, tab.stored(:unsent, "glossary") == before) == (left, control, true)
      expect tab.count(css("dialog .danger")) == Int(control != "Add a part")
      if control == "Add a part" and picked(tab) == parts + ["en topp"] {
        tab.click("Take out topp")
      } else {
        expect tab.value("Add a part") == left
      }

      expect picked(tab) == parts and tab.value("In English") == "odd eagle"
    }
  }
}

test "a compound is saved from outside Add a part, once that's blank" {
  set_time_limit(120s)
  tab = open_finished(each(false, true))
  tab.type("Add a part", each("", " "))
  tab.press_in(each("In English", "Approve"), "enter")
  expect tab.count(css("dialog")) == 0 and tab.is_visible("odd eagle")
}
