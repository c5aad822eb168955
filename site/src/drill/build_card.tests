import test_tabs { BrowserTab, css }
import ../rules/sample { sample_glossary }
import ../rules/words { bonus, glossary_of, join, plain, sample_word, skaft, strid, xp, yxa }
import ../visits { answer, explanations, marked, open_on, open_with }

with test_tabs

fn start_building() -> BrowserTab {
  tab = open_with([
    ("drak + ägg", "dragon egg"), ("örn + ägg", "eagle egg"), ("drak + yxa", "dragon axe"),
  ])
  tab.click("Build")
  tab
}

test "a right answer gets three marks" {
  tab = start_building()
  expect tab.texts(css("h1, .count, .tile")) == ["Word 1 of 3", "dragon egg", "en drake", "ett ägg"]
  tab.click("ett")
  answer(tab, "Drakägg ")
  expect marked(tab, "right") == ["Split", "Linking letter", "Gender"]
  expect tab.is_visible("Rätt! That's right") and tab.is_focused("Next")
  expect tab.count(css(".steps .right")) == 1 and tab.count(css(".traced")) == 0
}

test "a space costs the split alone, and is traced to a habit" {
  tab = start_building()
  answer(tab, "ett drak ägg")
  expect marked(tab, "missed") == ["Split"]
  expect tab.texts(css(".traced li")) == ["Writing the parts as separate words"]
  expect tab.texts(css(".joined > span")) == ["ett", "drak", "ägg"]
  expect tab.attribute(css(".is-missed .mark-icon"), "aria-label") == "missed"
  expect tab.count(css(".steps .missed")) == 1 and tab.count(css(".steps .missed.now")) == 1
}

test "a missed joining form comes straight back in another compound" {
  tab = start_building()
  answer(tab, "ett drakeägg")
  expect explanations(tab, "missed") == ["“drake” loses its e: “drak-”. You wrote “drake-”."]
  expect tab.texts(css(".traced li"))
    == ["The joining form of drake", "Keeping a vowel that should go"]
  tab.click("Next")
  expect tab.texts(css(".follow-up, h1"))
    == ["Another try: The joining form of drake", "dragon axe"]
  expect tab.value("Swedish name") == "" and tab.count(css("[aria-pressed=true]")) == 0
}

test "a wrong article is traced to the last part, whose gender is then hidden" {
  tab = start_building()
  answer(tab, "en drakägg")
  expect marked(tab, "missed") == ["Gender"]
  expect tab.texts(css(".traced li")) == ["The gender of ägg"]
  tab.click("Next")
  expect tab.texts(css(".tile")) == ["örn", "ägg"] and tab.count(css(".tile.en, .tile.ett")) == 0
}

test "a typing slip gets a mark of its own" {
  tab = start_building()
  answer(tab, "ett drakagg")
  expect marked(tab, "missed") == ["Spelling"]
}

test "half an answer gets a hint, and no marks" {
  tab = start_building()
  tab.click("Check")
  expect tab.is_visible("Write the Swedish name first.")
  answer(tab, "drakägg")
  expect tab.is_visible("Choose en or ett.") and tab.value("Swedish name") == "drakägg"
  tab.click("ett")
  expect not tab.is_visible("Choose en or ett.")
}

test "a letter's button types it at the caret" {
  tab = start_building()
  tab.type("Swedish name", "örngg")
  for _ in 0..2 { tab.press("left") }
  tab.click("ä")
  tab.click("å")
  expect tab.value("Swedish name") == "örnäågg" and tab.is_focused("Swedish name")
}

test "holding Enter checks an answer, and doesn't skip its marks" {
  tab = start_building()
  tab.type("Swedish name", "ett drakägg")
  tab.key_down("enter")
  tab.key_repeat("enter")
  tab.key_up("enter")
  expect tab.is_visible("Word 1 of 3") and tab.is_focused("Next")
  tab.press("enter")
  expect tab.is_visible("Word 2 of 3") and tab.is_focused("Swedish name")
}

fn build_xp_bonus(typed: Str) -> BrowserTab {
  potion = join([xp, plain("dryck", "dryckes")], english: "XP potion")
  tab = open_on(glossary_of([join([xp, bonus]), join([strid, xp]), potion]))
  tab.click("Build")
  answer(tab, typed)
  tab
}

test "an abbreviation with its hyphen is wholly right, however that's encoded" {
  tab = build_xp_bonus(each("en XP-bonus", "en xp\u{2011}bonus"))
  expect marked(tab, "right") == ["Split", "Linking letter", "Gender"]
  expect tab.texts(css(".joined mark")) == ["-"] and tab.is_visible("You wrote it as one word.")
}

test "a hyphen that's left out is traced to its noun alone, which comes back before another part" {
  tab = build_xp_bonus("en xpbonus")
  expect marked(tab, "right") == ["Split", "Gender"] and marked(tab, "missed") == ["Linking letter"]
  expect tab.has_text(css(".is-missed dd"), "joins with a hyphen")
  expect tab.texts(css(".traced li")) == ["The joining form of xp"]
  tab.click("Next")
  expect tab.texts(css(".follow-up, h1")) == ["Another try: The joining form of xp", "XP potion"]
}

// Starts building on the sample, with its "book of maps" put first.
fn build_book_of_maps(typed: Str) -> BrowserTab {
  var glossary = sample_glossary()
  book = sample_word("kartbok")
  glossary.withdraw(book)
  glossary.restore(book, 0)
  tab = open_on(glossary)
  tab.click("Build")
  answer(tab, typed)
  tab
}

const wrong_order = "Putting the parts in the wrong order"

test "parts in English order are called that, and no noun is blamed" {
  tab = build_book_of_maps("en bok karta")
  expect tab.texts(css(".is-missed :is(dt, dd)")) == [
    "Split",
    "You left a space. Swedish writes the parts as one word.",
    "Spelling",
    "The parts are in the wrong order. Swedish has “karta”, then “bok”.",
  ]
  expect marked(tab, "unmarked") == ["Linking letter"]
  expect tab.texts(css(".traced li")) == [wrong_order, "Writing the parts as separate words"]
}

test "a wrong article still counts against the last part when the parts are out of order" {
  tab = build_book_of_maps("ett bokkarta")
  expect marked(tab, "right") == ["Split"]
  expect tab.texts(css(".traced li")) == [wrong_order, "The gender of bok"]
}

test "the wrong order comes back until two other words have been built rightly" {
  set_time_limit(120s)
  tab = build_book_of_maps("en bokkarta")
  for to_go in ["2 to go", "1 to go"] {
    tab.click("Records")
    expect tab.texts(css(".coming-back :is(.topic, .badge)")) == [wrong_order, to_go]
    for button in ["Drill", "Next"] { tab.click(button) }
    asked = sample_glossary().compounds.filter(it => it.english == tab.texts(css("h1"))[0])[0]
    expect asked.spelling() != "kartbok" and tab.count(css(".follow-up")) == 1
    answer(tab, asked.name())
  }

  tab.click("Records")
  expect tab.is_visible("Nothing is waiting for another try.")
  expect tab.texts(css(".habits span")) == [wrong_order, "1 time"]
}

fn build_axe_handle(typed: Str) -> BrowserTab {
  tab = open_on(glossary_of([join([strid, yxa, skaft])]))
  tab.click("Build")
  answer(tab, typed)
  tab
}

test "three parts in the wrong order pass the split, and are named in the right one" {
  tab = build_axe_handle("ett yxstridsskaft")
  expect marked(tab, "right") == ["Split", "Gender"] and marked(tab, "missed") == ["Spelling"]
  expect tab.texts(css(".traced li")) == [wrong_order]
  expect explanations(tab, "missed")
    == ["The parts are in the wrong order. Swedish has “strid”, then “yxa”, then “skaft”."]
}

test "a last part that's left out leaves the split unmarked, and passes the linking letter" {
  tab = build_axe_handle("ett stridsyx")
  expect marked(tab, "unmarked") == ["Split"]
  expect marked(tab, "right") == ["Linking letter", "Gender"]
  expect tab.texts(css(".traced li")) == ["The spelling of skaft"]
}
