// The glossary of a made-up fantasy game, which the page has until a team brings its own.
import ./glossary { Glossary }
import ./sheet

const sample_sheet: Str = embed "sample.csv"

pub fn sample_glossary() -> Glossary { sheet.read_sheet(sample_sheet, Glossary()).glossary }

test "every row of the sample is accepted" {
  expect sheet.read_sheet(sample_sheet, Glossary()).problems == []
}

test "the sample reads back from its own export" {
  sample = sample_glossary()
  expect sheet.read_sheet(sheet.write_sheet(sample), Glossary()).glossary == sample
}
