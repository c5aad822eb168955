// The steps and files that are about term lists. The general ones are in visits.tests.
import test_tabs { BrowserTab, css, open_tab }

pub const item_file = """
  ID;English;Swedish;Notes
  101;Dragon Shield;Draksköld;rare
  102;Iron Key;Järnnyckel;
  103;Dragon Egg;Drakägg;
  104;Shield;Sköld;
  105;dragon shield;draksköld;
  106;Wolf Shield;Varg sköld;
  107;;Guldnyckel;
  108;Battle Axe Handle;Stridsyxskaft;
  """

pub const items_waiting: List<Text> = ["draksköld Ready", "järnnyckel Ready", "stridsyxskaft Ready"]

pub fn choose_terms(tab: BrowserTab, file: Str) {
  tab.add_file("terms.csv", "text/csv", file.bytes)
  tab.type("Import a term list", "terms.csv")
}

pub fn import_terms(tab: BrowserTab, file: Str) {
  choose_terms(tab, file)
  tab.click("Import")
}

// Each row has its Swedish, its English and perhaps its article.
pub fn file_of(rows: [Text]) -> Text { "swedish,english,article\n{rows.join("\n")}" }

// Opens the sample, and imports the file.
pub fn open_waiting(file: Str) -> BrowserTab {
  tab = open_tab("/?screen=glossary")
  import_terms(tab, file)
  tab
}

// Each term that's listed, and its status.
pub fn waiting(tab: BrowserTab) -> List<Text> {
  tab.texts(css("tbody .term, tbody .badge")).chunks(2).map(row => row.join(" "))
}
