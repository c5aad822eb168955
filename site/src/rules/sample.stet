// The glossary of a made-up fantasy game, which the page has until a team brings its own.
import ./exporting { write_sheet }
import ./glossary { Glossary }
import ./importing { read_sheet }

const sample_sheet: Str = embed "sample.csv"

pub fn sample_glossary() -> Glossary { read_sheet(sample_sheet, Glossary()).glossary }

test "every row of the sample is accepted" {
  expect read_sheet(sample_sheet, Glossary()).problems == []
}

test "the sample reads back from its own export" {
  sample = sample_glossary()
  expect read_sheet(write_sheet(sample), Glossary()).glossary == sample
}
