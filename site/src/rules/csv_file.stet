// Reads the rows of a CSV file that a spreadsheet or a person wrote, be it a glossary or a term
// list.
import csv
import unicode
import ./noun { BadEntry, tidy }
import ./sheet { all_headings }

const separators: List<csv.Separator> = [',', ';', '\t', '|']

// `surplus` is whatever the row has beyond the last heading.
pub data Row {
  line: Int,
  swedish: Text,
  article: Text,
  forms: List<Text>,
  english: Text,
  hyphen: Text,
  surplus: Text,
}

pub data Problem { line: Int, message: Text }

// The headings settle it, since a guess from the rows can be misled by what's in their cells.
fn find_separator(text: Str, needed: [Text]) -> csv.Separator {
  for separator in separators {
    strict = csv.repair(text, separator)
    var reader = csv.reader(strict, separator)
    names = (next_cells(edit reader) catch _ { continue }) else continue
    if needed.all(heading => names.any(name => tidy(name) == heading)) { return separator }
  }

  csv.guess_separator(text)
}

// Only the `needed` and `optional` columns are read, and a row's other fields are empty.
pub fn read_rows(text: Str, needed: [Text], optional: [Text] = []) -> List<Row> fails Problem {
  separator = find_separator(text, needed)
  strict = csv.repair(text, separator)
  var reader = csv.reader(strict, separator)
  var names = (next_cells(edit reader) else []).map(name => tidy(name))

  // A spreadsheet pads the headings to the length of its longest row.
  while names.last() == "" { _ = names.pop() }
  if not needed.all(heading => names.has(heading)) {
    fail Problem { line: 1, message: "The first row needs these headings: {needed.join(", ")}." }
  }

  columns = all_headings.map(heading => {
    if needed.has(heading) or optional.has(heading) { names.find(heading) } else { none }
  })

  var rows = List<Row>()
  while next_cells(edit reader) is some(cells) {
    // A spreadsheet may leave off the empty cells at the end of a row.
    wanted = columns.map(column => if column is some(at) {
      unicode.trim(cells.get(at) else "")
    } else {
      ""
    })

    if wanted.all(cell => cell.is_empty()) { continue }
    [swedish, article, forms, english, hyphen] = wanted else panic("there are five headings")
    rows.push(Row {
      line: reader.line,
      swedish,
      article: tidy(article),
      forms: unicode.words(forms.replace(",", " ").replace("/", " ")).map(form => Text(form)),
      english: csv.unescape_formula(english),
      hyphen: tidy(hyphen),
      surplus: unicode.trim(cells[min(names.size, cells.size)..].join(" ")),
    })
  }

  rows
}

fn next_cells(edit reader: csv.Reader) -> List<Text>? fails Problem {
  has_row = reader.next() catch error {
    fail Problem { line: error.line, message: "This isn't valid CSV. Check its quotation marks." }
  }

  if has_row { reader.row } else { none }
}

pub fn Row.check_length(self) fails BadEntry {
  if not @surplus.is_empty() {
    fail BadEntry {
      message: "“{@surplus}” has no heading. A cell with a separator in it needs quotation marks.",
    }
  }
}
