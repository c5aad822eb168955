import test_tabs { BrowserTab, css, open_tab }
import ../rules/glossary { Glossary }
import ../rules/noun { Noun }
import ../rules/words { glossary_of, join, plain, strid, xp }
import ../visits { answer, choose_glossary, counts, open_on, open_with, store_glossary, table_row }

with test_tabs

const team_file = """
  swedish,article,joining forms,english
  is,en,is,ice
  yxa,en,yx,axe
  is + yxa,,,ice axe
  yxa + is,,,axe ice
  """

test "a team's file takes the sample's place, after a look at what's wrong in it" {
  tab = open_tab("/")
  choose_glossary(tab, team_file.bytes)
  expect tab.count(css(".sample-note")) == 1
  expect tab.texts(css(".outcome, .problems li"))
    == ["The glossary will have 2 nouns and 1 compound.", "Line 5: No noun joins as “yxa”."]
  tab.click("Import")
  expect counts(tab) == "Nouns (2), Approved compounds (1), Waiting (0)"
    and tab.count(css(".sample-note")) == 0
}

test "a file is added to a team's own glossary" {
  tab = open_with([("drak + ägg", "dragon egg")])
  choose_glossary(tab, team_file.bytes)
  tab.click("Cancel")
  expect counts(tab) == "Nouns (8), Approved compounds (1), Waiting (0)"
  choose_glossary(tab, team_file.bytes)
  expect tab.is_visible("The glossary will have 9 nouns and 2 compounds.")
  tab.click("Import")
  expect counts(tab) == "Nouns (9), Approved compounds (2), Waiting (0)"
}

test "the wrong kind of file can't wipe the glossary" {
  tab = open_tab("/")
  choose_glossary(tab, [0xe4, 0x67, 0x67])
  expect tab.is_visible("That file couldn't be read. Save it as “CSV UTF-8”.")
  choose_glossary(tab, "name,age".bytes)
  expect tab.is_disabled("Import")
}

test "a newcomer practices on the file that a colleague exported" {
  colleague = open_with([("strids + yxa", "battle axe")])
  colleague.click("Glossary")
  colleague.click("Export CSV")
  newcomer = open_tab("/", browser: "newcomer")
  choose_glossary(newcomer, colleague.downloads()[0].body)
  for button in ["Import", "Drill", "Build"] { newcomer.click(button) }
  answer(newcomer, "en stridsyxa")
  expect newcomer.is_visible("Rätt! That's right")
}

test "an emptied glossary says what the drill needs, and records return with their nouns" {
  tab = open_tab("/")
  for button in [
    "En or ett", "en", "Next", "Glossary", "More", "Start from nothing", "Start over", "Drill",
  ] {
    tab.click(button)
  }

  expect tab.is_visible("The drill needs at least one approved compound.")
  tab.click("Records")
  expect tab.texts(css(".topic")) == []
  for button in ["Glossary", "More", "Restore the sample", "Start over", "Records"] {
    tab.click(button)
  }

  expect tab.texts(css(".topic")) == ["The gender of ägg"]
}

test "a saved glossary that can't be read is reported" {
  tab = open_tab("/")
  tab.store(:unsent, "glossary", "damaged")
  tab.reload()
  expect tab.has_text(css(".unreadable"), "couldn't be read")
}

test "an import keeps what another tab changed while its preview was open" {
  first = open_with([("drak + ägg", "dragon egg")])
  choose_glossary(first, team_file.bytes)
  second = open_tab("/?screen=glossary")
  second.click("Remove en topp")
  first.click("Import")
  for tab in [first, second] {
    expect counts(tab) == "Nouns (8), Approved compounds (2), Waiting (0)"
  }
}

test "a file that was to replace the sample doesn't wipe a noun that's been entered since" {
  first = open_tab("/")
  choose_glossary(first, team_file.bytes)
  second = open_tab("/?screen=glossary")
  second.click("Add a noun")
  second.type("Swedish", "apa")
  second.type("In English", "monkey")
  for button in ["en", "Save"] { second.click(button) }
  first.click("Import")
  expect table_row(first, "en apa") == "en apa | last part only | monkey | 0"
}

test "a team's entries go only if someone ticked Replace, whenever they were saved" {
  set_time_limit(120s)
  own = glossary_of([join([plain("apa", "ap"), plain("bur", "bur")])])
  (is_early, is_heard, is_ticked) = (each(false, true), each(false, true), each(false, true))
  tab = open_tab("/")
  if is_early { store_glossary(tab, own, is_heard: is_heard) }

  choose_glossary(tab, team_file.bytes)
  if not is_early { store_glossary(tab, own, is_heard: is_heard) }

  box = "Replace all the entries that are here now"
  if is_ticked {
    if tab.is_checked(box) { tab.click(box) }
    tab.click(box)
  }

  if is_heard { expect tab.is_checked(box) == is_ticked }
  tab.click("Import")
  expect counts(tab).starts_with(if is_ticked { "Nouns (2)" } else { "Nouns (4)" })
}

// A glossary of "strid" and "xp", to which a file with "xp", "bonus" and three compounds is added.
fn choose_xp_file(is_ticked: Bool, hyphen: Str) -> BrowserTab {
  var glossary = Glossary()
  glossary.add_noun(strid)
  glossary.add_noun(Noun { ..xp, english: "experience points", joins_with_hyphen: is_ticked })
  tab = open_on(glossary)
  file = """
    swedish,article,joining forms,english,hyphen
    xp,en,xp,experience points,{hyphen}
    bonus,en,bonus,bonus,
    xp + bonus,,,XP bonus,
    strids + bonus,,,battle bonus,
    strids + xp,,,battle XP,
    """
  choose_glossary(tab, file.bytes)
  tab
}

test "a file that disagrees about a tick is told so, and loses the compounds that depend on it" {
  (is_ticked, hyphen, here, there) =
    each((false, "yes", "without", "with"), (true, "", "with", "without"))
  tab = choose_xp_file(is_ticked, hyphen)
  expect tab.texts(css(".problems li")) == [
    "Line 2: The glossary already has “en xp”. It joins {here} a hyphen there, but {there} one on this line.",
    "Line 4: Its spelling depends on whether “en xp” joins with a hyphen, and line 2 doesn't agree with the glossary.",
  ]
  for button in ["Import", "Edit en xp"] { tab.click(button) }
  expect tab.is_checked("Joins with a hyphen") == is_ticked
  for button in ["Cancel", "Approved compounds (2)"] { tab.click(button) }
  expect tab.texts(css("tbody .joined-word")) == ["en stridsbonus", "en stridsxp"]
}

test "a file that agrees about a tick loses nothing" {
  tab = choose_xp_file(true, "yes")
  expect tab.count(css(".problems li")) == 0
  for button in ["Import", "Approved compounds (3)"] { tab.click(button) }
  expect tab.texts(css("tbody .joined-word")) == ["en stridsbonus", "en stridsxp", "en xp-bonus"]
}

test "a noun's row with no gender may be another noun, so its compound is left out" {
  var glossary = Glossary()
  glossary.add_noun(plain("xp", "xp"))
  tab = open_on(glossary)
  file = """
    swedish,article,joining forms,english,hyphen
    xp,den,xp,experience points,yes
    bonus,en,bonus,bonus,
    xp + bonus,,,XP bonus,
    """
  choose_glossary(tab, file.bytes)
  expect tab.texts(css(".outcome, .problems li")) == [
    "The glossary will have 2 nouns and 0 compounds.",
    "Line 2: “xp” needs en or ett.",
    "Line 4: “xp” may be the noun on line 2, which was left out.",
  ]
}
