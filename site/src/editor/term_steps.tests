// The steps that the term list's page tests share.
import test_tabs { BrowserTab, css, open_tab }
import ../rules/words { xp_file }

pub const item_file = """
  ID;English;Swedish;Notes
  101;Dragon Shield;Draksköld;rare
  102;Iron Key;Järnnyckel;
  103;Dragon Egg;Drakägg;
  104;Shield;Sköld;
  105;dragon shield;draksköld;
  106;Wolf Shield;Varg sköld;
  107;;Guldnyckel;
  108;Battle Axe Handle;Stridsyxskaft;
  """

pub const items_waiting: List<Text> = ["draksköld Ready", "järnnyckel Ready", "stridsyxskaft Ready"]

pub fn choose_terms(tab: BrowserTab, file: Str) {
  tab.add_file("terms.csv", "text/csv", file.bytes)
  tab.type("Import a term list", "terms.csv")
}

pub fn import_terms(tab: BrowserTab, file: Str) {
  choose_terms(tab, file)
  tab.click("Import")
}

// Each row has its Swedish, its English and perhaps its article.
pub fn file_of(rows: [Text]) -> Text { "swedish,english,article\n{rows.join("\n")}" }

// Opens the sample, and imports the file.
pub fn open_waiting(file: Str) -> BrowserTab {
  tab = open_tab("/?screen=glossary")
  import_terms(tab, file)
  tab
}

// Opens the sample, and adds the ticked noun "xp" and three compounds of it.
pub fn open_with_xp() -> BrowserTab {
  tab = open_tab("/?screen=glossary")
  tab.add_file("xp.csv", "text/csv", xp_file.bytes)
  tab.type("Import CSV", "xp.csv")
  for control in ["Replace all the entries that are here now", "Import"] { tab.click(control) }
  tab
}

// Each term that's listed, and its status.
pub fn waiting(tab: BrowserTab) -> List<Text> {
  tab.texts(css("tbody .term, tbody .badge")).chunks(2).map(row => row.join(" "))
}

pub fn counts(tab: BrowserTab) -> Text { tab.texts(css("[role=tab]")).join(", ") }

pub fn exported(tab: BrowserTab) -> Text {
  tab.click("Export CSV")
  (tab.downloads().last() else panic("nothing was exported")).body.utf8_lossy()
}

// Adds a noun that joins as it is, and comes back to the waiting terms.
pub fn add_noun(tab: BrowserTab, article: Str, word: Str, english: Str) {
  tab.click(css("[role=tab]:first-of-type"))
  for button in ["Add a noun", article] { tab.click(button) }
  tab.type("Swedish", word)
  tab.type("Joining forms", word)
  tab.type("In English", english)
  tab.click("Save")
  tab.click(css("[role=tab]:last-of-type"))
}
