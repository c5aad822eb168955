// The steps that the page tests share.
import json
import test_tabs { BrowserTab, css, open_tab }
import ./rules/glossary { Glossary }
import ./rules/sheet { read_sheet }

const nouns = """
  swedish,article,joining forms,english
  drake,en,drak,dragon
  ägg,ett,ägg,egg
  strid,en,strids,battle
  yxa,en,yx,axe
  örn,en,örn,eagle
  berg,ett,berg bergs,mountain
  topp,en,,peak
  stopp,ett,,stop
  """

// Opens the page on a small glossary. Each compound is its pieces and its English.
pub fn open_with(compounds: [(Str, Str)]) -> BrowserTab {
  rows = compounds.map(((pieces, english)) => "\n{pieces},,,{english}").join("")
  imported = read_sheet(nouns + rows, Glossary())
  expect imported.problems == []
  tab = open_tab("/")
  tab.store(:unsent, "glossary", json.encode(imported.glossary))
  tab
}

pub fn answer(tab: BrowserTab, typed: Str) {
  tab.type("Swedish name", typed)
  tab.click("Check")
}

// The skills that have a mark, which is "right", "missed" or "unmarked".
pub fn marked(tab: BrowserTab, mark: Str) -> List<Text> { tab.texts(css(".is-{mark} dt")) }

// The cells of the row that begins with `first`, without the one for its buttons.
pub fn table_row(tab: BrowserTab, first: Str) -> Text {
  rows = tab.texts(css("tbody tr > *")).chunks(tab.count(css("thead th"))).map(row => row.list())
  row = rows.first_where(cells => cells[0] == first) else return "no such row"
  row.filter(cell => not cell.is_empty()).join(" | ")
}
