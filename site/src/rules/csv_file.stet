// Reads the rows of a glossary file or a term list, as a spreadsheet or a person wrote them.
import csv
import unicode
import ./noun { BadEntry, tidy }

const separators: List<csv.Separator> = [',', ';', '\t', '|']

// `surplus` is whatever the row has beyond the last heading.
pub data Row { line: Int, cells: List<Text>, surplus: Text }

pub data Problem { line: Int, message: Text }

// The headings settle it, since a guess from the rows can be misled by what's in their cells.
fn find_separator(text: Str, needed: [Text]) -> csv.Separator {
  for separator in separators {
    strict = csv.repair(text, separator)
    var reader = csv.reader(strict, separator)
    names = (next_cells(edit reader) catch _ { continue }) else continue
    if needed.all(heading => names.any(name => tidy(name) == heading)) { return separator }
  }

  csv.guess_separator(text)
}

// A row has a cell for each of the `needed` headings, and then one for each of the `optional`.
pub fn read_rows(text: Str, needed: [Text], optional: [Text] = []) -> List<Row> fails Problem {
  separator = find_separator(text, needed)
  strict = csv.repair(text, separator)
  var reader = csv.reader(strict, separator)
  var names = (next_cells(edit reader) else []).map(name => tidy(name))

  // A spreadsheet pads the headings to the length of its longest row.
  while names.last() == "" { _ = names.pop() }
  if not needed.all(heading => names.has(heading)) {
    fail Problem { line: 1, message: "The first row needs these headings: {needed.join(", ")}." }
  }

  columns = (needed + optional).map(heading => names.find(heading))
  var rows = List<Row>()
  while next_cells(edit reader) is some(cells) {
    // A spreadsheet may leave off the empty cells at the end of a row.
    wanted = columns.map(column => if column is some(at) {
      unicode.trim(cells.get(at) else "")
    } else {
      ""
    })

    if wanted.all(cell => cell.is_empty()) { continue }
    surplus = unicode.trim(cells[min(names.size, cells.size)..].join(" "))
    rows.push(Row { line: reader.line, cells: wanted.map(cell => Text(cell)), surplus })
  }

  rows
}

fn next_cells(edit reader: csv.Reader) -> List<Text>? fails Problem {
  has_row = reader.next() catch error {
    fail Problem { line: error.line, message: "This isn't valid CSV. Check its quotation marks." }
  }

  if has_row { reader.row } else { none }
}

pub fn check_no_surplus(surplus: Str) fails BadEntry {
  if not surplus.is_empty() {
    fail BadEntry {
      message: "“{surplus}” has no heading. A cell with a separator in it needs quotation marks.",
    }
  }
}
