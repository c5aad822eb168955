// The steps that the page tests share, apart from those for term lists, in editor/term_steps.tests.
import json
import test_tabs { BrowserTab, css, open_tab }
import ./rules/glossary { Glossary }
import ./rules/importing { read_sheet }
import ./rules/words { xp_file }

const nouns = """
  swedish,article,joining forms,english
  drake,en,drak,dragon
  ägg,ett,ägg,egg
  strid,en,strids,battle
  yxa,en,yx,axe
  örn,en,örn,eagle
  berg,ett,berg bergs,mountain
  topp,en,,peak
  stopp,ett,,stop
  """

// The page takes this for another tab's save, and may not have heard of it yet.
pub fn store_glossary(tab: BrowserTab, glossary: Glossary, is_heard: Bool = true) {
  tab.store(:unsent, "glossary", json.encode(glossary), is_heard: is_heard)
}

pub fn open_on(glossary: Glossary) -> BrowserTab {
  tab = open_tab("/")
  store_glossary(tab, glossary)
  tab
}

// Opens the page on a small glossary. Each compound is its pieces and its English.
pub fn open_with(compounds: [(Str, Str)]) -> BrowserTab {
  rows = compounds.map(((pieces, english)) => "\n{pieces},,,{english}").join("")
  imported = read_sheet(nouns + rows, Glossary())
  expect imported.problems == []
  open_on(imported.glossary)
}

// Opens the sample, and adds the ticked noun "xp" and three compounds of it.
pub fn open_with_xp() -> BrowserTab {
  tab = open_tab("/")
  choose_glossary(tab, xp_file.bytes)
  for control in ["Replace all the entries that are here now", "Import"] { tab.click(control) }
  tab
}

pub fn answer(tab: BrowserTab, typed: Str) {
  tab.type("Swedish name", typed)
  tab.click("Check")
}

// The skills that have a mark, which is "right", "missed" or "unmarked".
pub fn marked(tab: BrowserTab, mark: Str) -> List<Text> { tab.texts(css(".is-{mark} dt")) }

// What the marks of that kind say.
pub fn explanations(tab: BrowserTab, mark: Str) -> List<Text> { tab.texts(css(".is-{mark} dd")) }

// The cells of the row that begins with `first`, without the one for its buttons.
pub fn table_row(tab: BrowserTab, first: Str) -> Text {
  rows = tab.texts(css("tbody tr > *")).chunks(tab.count(css("thead th"))).map(row => row.list())
  row = rows.first_where(cells => cells[0] == first) else return "no such row"
  row.filter(cell => not cell.is_empty()).join(" | ")
}

// The labels of the glossary's tabs, each of which counts its entries.
pub fn counts(tab: BrowserTab) -> Text { tab.texts(css("[role=tab]")).join(", ") }

// Why the open dialog didn't save. It's empty if there's no such message.
pub fn refusal(tab: BrowserTab) -> Text { tab.texts(css("dialog .danger")).join("") }

// Goes to Glossary, and opens the file's preview.
pub fn choose_glossary(tab: BrowserTab, contents: [u8]) {
  tab.click("Glossary")
  tab.add_file("words.csv", "text/csv", contents)
  tab.type("Import CSV", "words.csv")
}

pub fn exported(tab: BrowserTab) -> Text {
  tab.click("Export CSV")
  (tab.downloads().last() else panic("nothing was exported")).body.utf8_lossy()
}

// Adds a noun that joins as it is, and ends on the Waiting tab.
pub fn add_noun(tab: BrowserTab, article: Str, word: Str, english: Str) {
  tab.click(css("[role=tab]:first-of-type"))
  for button in ["Add a noun", article] { tab.click(button) }
  tab.type("Swedish", word)
  tab.type("Joining forms", word)
  tab.type("In English", english)
  tab.click("Save")
  tab.click(css("[role=tab]:last-of-type"))
}
