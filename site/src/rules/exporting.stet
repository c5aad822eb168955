// Writes a glossary as the file that sheet.stet describes.
import csv
import ./glossary { Glossary }
import ./sheet { all_headings, headings, hyphen_cell, write_pieces }

pub fn write_sheet(glossary: Glossary) -> Text {
  var writer = csv.Writer.for_people(',')
  has_ticks = glossary.nouns.any((_, noun) => noun.joins_with_hyphen)
  width = if has_ticks { all_headings.size } else { headings.size }
  writer.write_row(all_headings[..width])
  for _, noun in glossary.nouns {
    hyphen = hyphen_cell(noun)
    cells: List<Text> = [noun.word, noun.gender.name, noun.forms.join(" "), noun.english, hyphen]
    writer.write_row(cells[..width])
  }

  for compound in glossary.compounds {
    cells: List<Text> = [write_pieces(glossary, compound), "", "", compound.english, ""]
    writer.write_row(cells[..width])
  }

  // Without the byte order mark, Excel garbles å, ä and ö.
  "\u{feff}{writer.take_text()}"
}
