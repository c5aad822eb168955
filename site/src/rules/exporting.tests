import ./importing { Imported, read_sheet }
import ./noun { Noun, read_english }
import ./words { crowded_glossary, drake, egg, glossary_of, join, xp }

test "a crowded glossary reads back from its export, and importing that again adds nothing" (
  seed: Int,
) {
  glossary = crowded_glossary(seed, has_ticks: each(false, true))
  for base in [Glossary(), glossary] {
    expect read_sheet(write_sheet(glossary), base) == Imported { glossary, problems: [] }
  }
}

const awkward: List<Text> = [
  ",", ";", "\t", "\"", "'", "=", "+", "-", "@", "(", " ", "\n", "å", "1",
]

test "any English reads back, whatever it means to a spreadsheet" (picks: List<u8>) {
  typed = picks.map(pick => awkward[Int(pick) % awkward.size]).join("")
  english = read_english("{typed}x", "drake")
  glossary = glossary_of([join([Noun { ..drake, english }, egg], english: english)])
  expect read_sheet(write_sheet(glossary), Glossary()) == Imported { glossary, problems: [] }
}

test "a long English cell that has other separators doesn't hide the headings" {
  english = each(",\t\n\t\n\t\n\t\n\tx", "dragon;\nwyrm;\ndrake;\nwyvern;\nserpent;\nworm;\nkite")
  glossary = glossary_of([join([Noun { ..drake, english }, egg], english: english)])
  expect read_sheet(write_sheet(glossary), Glossary()) == Imported { glossary, problems: [] }
}

test "an export has no hyphen column unless a noun is ticked, even one that has no form" {
  var glossary = glossary_of([join([drake, egg])])
  expect write_sheet(glossary)
    == "\u{feff}swedish,article,joining forms,english\r\ndrake,en,drak,dragon\r\n"
      + "ägg,ett,ägg äggs,egg\r\n\"drak + ägg\",\"\",\"\",\"item\"\r\n"
  glossary.add_noun(Noun { ..xp, forms: [] })
  expect read_sheet(write_sheet(glossary), Glossary()) == Imported { glossary, problems: [] }
}
