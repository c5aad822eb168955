import test_tabs { BrowserTab, css }
import ../visits { counts, exported, open_with_xp }
import ./term_steps { choose_terms, file_of, import_terms, open_waiting, waiting }

with test_tabs

fn open_stuck() -> BrowserTab {
  open_waiting(file_of([
    "Drakhjälm,Dragon Helmet",
    "Järnhjälm,Iron Helmet",
    "Svärdskaft,Hilt",
    "Rubin,Ruby",
  ]))
}

fn leftovers(tab: BrowserTab) -> List<Text> {
  tab.texts(css(".leftovers tbody tr > *")).chunks(4).map(row => row[..3].join(" | "))
}

test "each term shows what it may lack, and the leftovers are listed together" {
  tab = open_stuck()
  expect waiting(tab) == ["drakhjälm Stuck", "järnhjälm Stuck", "svärdskaft Stuck", "rubin Stuck"]
  expect tab.texts(css(".lack")).map(it => it.trim_prefix("It may lack the "))
    == ["noun hjälm", "noun hjälm", "noun kaft", "joining form svärd-"]
  expect leftovers(tab) == ["hjälm | Noun | 2", "kaft | Noun | 1", "svärd- | Joining form | 1"]
}

test "a noun that's started from a leftover has only its word, and makes its terms ready" {
  tab = open_stuck()
  tab.click("New noun from hjälm" + each("", ", for järnhjälm (Iron Helmet)"))
  expect tab.value("Swedish") == "hjälm" and tab.value("In English") == ""
  expect not tab.is_checked("en") and not tab.is_checked("ett")
  tab.type("In English", "helmet")
  for button in ["en", "Save"] { tab.click(button) }
  expect waiting(tab)[..2] == ["drakhjälm Ready", "järnhjälm Ready"]
  expect leftovers(tab) == ["kaft | Noun | 1", "svärd- | Joining form | 1"]
  expect counts(tab) == "Nouns (82), Approved compounds (96), Waiting (4)"
  expect exported(tab).lines().has("hjälm,en,,helmet")
}

test "a leftover form is given to the noun that the team picks, which keeps its other forms" {
  tab = open_stuck()
  before = exported(tab)
  tab.click("Give to a noun: svärd-")
  expect tab.is_disabled("Save")
  tab.type("Find the noun", "sword")
  tab.press("enter")
  expect tab.texts(css(".outcome")) == ["ett svärd (sword) will join as svärds-, svärd-"]
  tab.click("Save")
  expect waiting(tab)[2] == "svärdskaft Ready" and tab.texts(css(".pieces")) == ["svärd + skaft"]
  expect exported(tab) == before.replace("ett,svärds", "ett,svärds svärd")
}

test "a noun that's started from a leftover form has only that form" {
  tab = open_waiting(file_of(["Häxbok,Witch Book"]))
  tab.click("New noun from häx-")
  expect tab.value("Swedish") == ""
  tab.type("Swedish", "häxa")
  tab.type("In English", "witch")
  for button in ["en", "Save"] { tab.click(button) }
  expect waiting(tab) == ["häxbok Ready"] and tab.count(css(".leftovers")) == 0
  expect exported(tab).lines().has("häxa,en,häx,witch")
}

fn save_hit_points(tab: BrowserTab) {
  tab.type("Swedish", "hp")
  tab.type("In English", "hit points")
  for button in ["en", "Save"] { tab.click(button) }
}

test "a term with a hyphen is approved, or made ready by a noun that starts out ticked" {
  set_time_limit(120s)
  tab = open_with_xp()
  choose_terms(tab, file_of([
    "XP-karta,XP Map", "HP-dryck,HP Potion", "XP-,XP", "XP--karta,XP Chart", "3D-karta,3D Map",
  ]))
  expect tab.texts(css(".problems li")).map(it => it.cut(':').0) == ["Line 4", "Line 5", "Line 6"]
  expect not tab.screen().contains("--")
  tab.click("Import")
  expect waiting(tab) == ["xp-karta Ready", "hp-dryck Stuck"]
  expect leftovers(tab) == ["hp- | Hyphenated joining form | 1"] and not tab.screen().contains("--")
  tab.click("Approve xp- + karta (en xp, en karta) as XP Map")
  expect tab.is_visible("Approved “en xp-karta”.")
  tab.click("New noun from hp-")
  expect tab.is_checked("Joins with a hyphen") and tab.value("Swedish") == ""
  save_hit_points(tab)
  expect waiting(tab) == ["hp-dryck Ready"]
  expect exported(tab).lines().has("hp,en,hp,hit points,yes")
}

test "the same letters with and without a hyphen are two leftovers" {
  tab = open_waiting(file_of(["HP-dryck,Potion", "HPkarta,Map", "HP-bok,Book"]))
  expect leftovers(tab) == ["hp- | Hyphenated joining form | 2", "hp- | Joining form | 1"]
  tab.click("New noun from hp-, for hpkarta (Map)")
  save_hit_points(tab)
  expect waiting(tab) == ["hp-dryck Stuck", "hpkarta Ready", "hp-bok Stuck"]
}

test "giving a noun a hyphenated form doesn't tick it, and the dialog says so" {
  tab = open_waiting(file_of(["Svärd-skaft,Hilt"]))
  before = exported(tab)
  tab.click("Give to a noun: svärd-")
  tab.type("Find the noun", "sword")
  tab.press("enter")
  expect tab.texts(css(".outcome, dialog .warning")) == [
    "ett svärd (sword) will join as svärds-, svärd-",
    "To spell the term, you'd also have to edit “ett svärd” and tick “Joins with a hyphen”.",
  ]
  tab.click("Save")
  expect exported(tab) == before.replace("ett,svärds", "ett,svärds svärd")
}

test "giving a ticked noun a form without a hyphen doesn't untick it, and the dialog says so" {
  set_time_limit(120s)
  tab = open_with_xp()
  import_terms(tab, file_of(["XPkarta,XP Map"]))
  expect waiting(tab) == ["xpkarta Stuck"]
  expect tab.texts(css(".lack")) == ["It may lack the joining form xp-"]
  tab.click("Give to a noun: xp-")
  tab.type("Find the noun", "xp")
  tab.press("enter")
  expect tab.texts(css("dialog .warning"))
    == ["To spell the term, you'd also have to edit “en xp” and untick “Joins with a hyphen”."]
  tab.click("Save")
  expect tab.count(css("dialog")) == 0 and waiting(tab) == ["xpkarta Stuck"]
}

test "the Waiting tab and a leftover's buttons fit a phone" {
  tab = if each(false, true) { open_waiting(file_of(["HP-dryck,Potion"])) } else { open_stuck() }
  tab.resize(360, 740)
  for box in ["html", "[role=tablist]"] { expect not tab.overflows_horizontally(css(box)) }
  panel = tab.bounding_box(css(".panel"))
  expect tab.bounding_boxes(css("tbody button")).all(it => it.x + it.width < panel.x + panel.width)
}

test "a form isn't given to the noun that was picked before, while another is being looked for" {
  set_time_limit(120s)
  tab = open_stuck()
  tab.click("Give to a noun: svärd-")
  tab.type("Find the noun", "sword")
  tab.press("enter")
  tab.type("Find the noun", "sabre")
  tab.press_in(each("Find the noun", "Save"), "enter")
  expect tab.stored(:unsent, "glossary") is none
  expect tab.texts(css("dialog .danger"))
    == ["“sabre” hasn't been picked. Pick it from the list, or empty “Find the noun”."]
  tab.type("Find the noun", "")
  expect tab.count(css("dialog .danger")) == 0
  tab.press("enter")
  expect tab.is_visible("Saved “ett svärd”.")
}
