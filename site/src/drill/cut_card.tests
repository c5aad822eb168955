import test_tabs { BrowserTab, css, open_tab }
import ../rules/noun { Noun }
import ../rules/words { bonus, glossary_of, join, plain, sample_word, xp }
import ../visits { explanations, marked, open_on, open_with, store_glossary }

with test_tabs

fn start_cutting(pieces: Str, english: Str) -> BrowserTab {
  tab = open_with([(pieces, english)])
  tab.click("Cut")
  tab
}

fn click_all(tab: BrowserTab, buttons: [Str]) {
  for button in buttons { tab.click(button) }
}

test "a cut can be made, mended and moved" {
  tab = start_cutting("strids + örn + ägg", "battle eagle egg")
  click_all(tab, ["Cut after stridsörn", "Cut after str"])
  expect tab.texts(css(".piece b")) == ["str-", "idsörn-", "ägg"]
  click_all(tab, ["Cut after str", "Cut after strids"])
  expect tab.texts(css(".piece b")) == ["strids-", "örn-", "ägg"]
  tab.click(css(".piece:nth-child(1) button", text: "Adds an s"))
  tab.click(css(".piece:nth-child(2) button", text: "Loses a vowel"))
  click_all(tab, ["ett", "Check"])
  expect marked(tab, "right") == ["Split", "Gender"]
  expect tab.texts(css(".traced li")) == ["The joining form of örn"]
}

test "a split that the team didn't have in mind is accepted, with its own article" {
  tab = start_cutting("bergs + topp", "mountain peak")
  click_all(tab, ["Cut after berg", "Stays the same", "ett", "Check"])
  expect marked(tab, "right") == ["Split", "Linking letter", "Gender"]
  expect tab.texts(css(".joined > span")) == ["ett", "berg", "stopp"]
  expect tab.is_visible(
    "You found another reading, mountain + stop. "
      + "The team's is “en bergstopp”, bergs + topp (mountain peak)."
  )
}

test "someone whose reading has another article is told the team's" {
  var glossary = glossary_of([join([plain("krig", "krigs"), plain("lag", "lag")], english: "law")])
  glossary.add_noun(Noun { gender: :ett, word: "lag", forms: [], english: "team" })
  tab = open_on(glossary)
  click_all(tab, ["Cut", "Cut after krigs", "Adds an s", "ett", "Check"])
  expect tab.texts(css(".meaning"))
    == ["You found another reading, krig + team. The team's is “en krigslag”, krigs + lag (law)."]
}

test "cutting before the s is traced to that habit, and leaves the link unmarked" {
  tab = start_cutting("strids + yxa", "battle axe")
  click_all(tab, ["Cut after strid", "Stays the same", "en", "Check"])
  expect marked(tab, "missed") == ["Split"] and marked(tab, "unmarked") == ["Linking letter"]
  expect tab.texts(css(".traced li")) == ["Cutting before the linking s"]
}

test "a wrong cut's mark says where the s belongs, or whose edges were missed" {
  (cut, explanation) = each(
    ("Cut after strid", "The s belongs to “strids-”, so the cut comes after it."),
    ("Cut after stri", "You missed the edges of “strid” (battle)."),
  )
  tab = start_cutting("strids + yxa", "battle axe")
  click_all(tab, [cut, "Stays the same", "en", "Check"])
  expect marked(tab, "missed") == ["Split"] and explanations(tab, "missed") == [explanation]
}

test "a right cut's marks say how the word comes apart, and what its noun becomes" {
  tab = open_on(glossary_of([sample_word("gatulykta")]))
  click_all(tab, ["Cut", "Cut after gatu", "Another change", "en", "Check"])
  expect marked(tab, "right") == ["Split", "Linking letter", "Gender"]
  expect explanations(tab, "right")[..2]
    == ["It comes apart as gatu + lykta.", "“gata” becomes “gatu-”."]
}

test "an s that's cut out by itself stays with its noun" {
  tab = start_cutting("strids + yxa", "battle axe")
  click_all(tab, ["Cut after strid", "Cut after strids"])
  expect tab.texts(css(".piece b")) == ["strids-", "yxa"]
}

// Cuts "dryckeshorn" in a browser of its own, and returns the records that are saved.
fn records_after_cutting(browser: Str, cuts: [Str]) -> Text {
  horn = Noun { ..plain("horn", "horn"), gender: :ett }
  tab = open_tab("/", browser: browser)
  store_glossary(tab, glossary_of([join([plain("dryck", "dryckes"), horn])]))
  tab.click("Cut")
  click_all(tab, cuts)
  expect tab.texts(css(".piece b")) == ["dryckes-", "horn"]
  click_all(tab, ["Adds an s", "ett", "Check"])
  expect marked(tab, "right") == ["Split", "Linking letter", "Gender"]
  tab.stored(:local, "progress") else panic("nothing was recorded")
}

test "dryck|es|horn is asked about, marked and recorded as dryckes|horn is" {
  expect records_after_cutting("laptop", ["Cut after dryck", "Cut after dryckes"])
    == records_after_cutting("phone", ["Cut after dryckes"])
}

test "a word with no cut gets a hint" {
  tab = start_cutting("strids + yxa", "battle axe")
  click_all(tab, ["Cut after strid", "Cut after strid", "Check"])
  expect tab.is_visible("Make a cut first, by pressing between two letters.")
}

// Its own split may no longer be supported, and then no part could be blamed for the miss.
test "a half-cut word is replaced when another tab corrects its joining form" {
  tab = start_cutting("drak + ägg", "dragon egg")
  click_all(tab, ["Cut after drak", "Loses a vowel", "ett"])
  editor = open_tab("/?screen=glossary")
  editor.click("Edit en drake")
  editor.click(css(".chip-remove"))
  editor.type("Joining forms", "draks")
  editor.click("Save")
  tab.click("Check")
  expect tab.is_visible("Make a cut first, by pressing between two letters.")
  click_all(tab, ["Cut after draks", "Adds an s", "ett", "Check"])
  expect marked(tab, "right") == ["Split", "Linking letter", "Gender"]
}

test "a miscut part comes back in another word, and in the next round until it's right twice" {
  tab = open_with([
    ("drak + ägg", "dragon egg"), ("örn + ägg", "eagle egg"), ("drak + yxa", "dragon axe"),
  ])
  click_all(tab, ["Cut", "Cut after dr", "Stays the same", "ett", "Check"])
  expect tab.texts(css(".traced li")) == ["The edges of drake"]
  for buttons in [["Next"].list(), ["End round", "Cut"].list()] {
    click_all(tab, buttons)
    expect tab.attribute(css(".cuttable"), "aria-label") == "drakyxa"
    expect tab.is_visible("Another try at something that you missed")
    click_all(tab, ["Cut after drak", "Loses a vowel", "en", "Check"])
  }

  tab.click("Next")
  expect tab.count(css(".cuttable")) == 1 and tab.count(css(".follow-up")) == 0
}

fn cut_xp_bonus(cut: Str) -> BrowserTab {
  tab = open_on(glossary_of([join([xp, bonus])]))
  click_all(tab, ["Cut", cut])
  tab
}

test "a hyphen stays with the part before it, and is shown once" {
  change = each("Stays the same", "Another change", "Adds an s")
  tab = cut_xp_bonus("Cut after xp-")
  expect tab.texts(css(".piece b")) == ["xp-", "bonus"]
  tab.click("Check")
  expect tab.is_visible("Say how the noun changed to become “xp-”.")
  click_all(tab, [change, "en", "Check"])
  expect marked(tab, "right").join(", ")
    == if change == "Adds an s" { "Split, Gender" } else { "Split, Linking letter, Gender" }
  expect tab.texts(css(".joined > span")) == ["en", "xp-", "bonus"]
  expect not tab.screen().contains("--")
}

test "a cut before the hyphen misses the split, and is traced to the ticked noun" {
  tab = cut_xp_bonus("Cut after xp")
  expect tab.texts(css(".piece b")) == ["xp", "-bonus"]
  click_all(tab, ["Stays the same", "en", "Check"])
  expect marked(tab, "missed") == ["Split"]
  expect tab.texts(css(".traced li")) == ["The edges of xp"]
}
