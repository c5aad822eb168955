const shield = Term { spelling: "draksköld", english: "Dragon Shield", article: none }

fn problems(text: Str) -> List<Text> {
  read_terms(text).problems.map(problem => "{problem.line}: {problem.message}")
}

test "a term list needs no article, and may have any of the usual separators" {
  rows = "\u{feff}ID,English,Swedish,Notes\n101, Dragon Shield ,Drak\u{ad}sko\u{308}ld,rare\n,,,\n"
  text = rows.replace(",", each(",", ";", "\t", "|")).replace("\n", each("\n", "\r\n", "\r"))
  expect read_terms(text) == TermFile { terms: [shield], problems: [] }
}

test "an article's cell may be empty or left off" {
  rows = ["Dragon Shield, EN", "Dragon Shield,ett", "Dragon Shield,", "Dragon Shield"]
  text = "swedish,english,article" + rows.map(row => "\nDraksköld,{row}").join("")
  expect read_terms(text).terms == [
    Term { ..shield, article: Gender.en },
    Term { ..shield, article: Gender.ett },
    shield,
    shield,
  ]
}

test "other columns are ignored, even the glossary's own" {
  text = "swedish,joining forms,english\nDraksköld,r2d2,Dragon Shield\n,drak,"
  expect read_terms(text) == TermFile { terms: [shield], problems: [] }
}

test "a term's English loses the mark that keeps a spreadsheet from running it" {
  expect read_terms("swedish,english\nDraksköld,'+1 Shield").terms
    == [Term { ..shield, english: "+1 Shield" }]
}

test "each line that's left out of a term list says why" {
  text = """
    swedish,article,english
    Varg sköld,,Wolf Shield
    Guldnyckel,en,
    Guldmynt,den,Gold Coin
    ,,Ruby
    drak + ägg,,Dragon Egg
    Isyxa,,Axe, Ice
    Draksköld,,Dragon Shield
    """
  expect read_terms(text).terms == [shield]
  expect problems(text) == [
    "2: “Varg sköld” isn't a single word.",
    "3: “guldnyckel” has no English.",
    "4: “guldmynt” has the article “den”, which isn't en or ett.",
    "5: The Swedish name is missing.",
    "6: “drak + ägg” isn't a single word.",
    "7: “Ice” has no heading. A cell with a separator in it needs quotation marks.",
  ]
}

test "a file that isn't a term list says which headings it needs" {
  expect problems(each("", "swedish,article\nDraksköld,en"))
    == ["1: The first row needs these headings: swedish, english."]
}

test "no row makes the term list's reader panic" (cells: List<Text>) {
  _ = read_terms("swedish,english,article\n" + cells.join(each(",", "\n")))
}

test "a term may have single hyphens between its letters" {
  names = [
    "XP-karta",
    "HP\u{2011}xp-dryck",
    "XP-",
    "XP--karta",
    "3D-karta",
    "-karta",
    "XP- karta",
    "XP–karta",
  ]
  text = "swedish,english" + names.map(name => "\n{name},item").join("")
  expect read_terms(text).terms.map(it => it.spelling) == ["xp-karta", "hp-xp-dryck"]
  expect problems(text) == [
    "4: “XP-” isn't a single word.",
    "5: The Swedish name has two hyphens in a row.",
    "6: “3D-karta” isn't a single word.",
    "7: “-karta” isn't a single word.",
    "8: “XP- karta” isn't a single word.",
    "9: “XP–karta” isn't a single word.",
  ]
}

test "a term's English isn't cut short because the headings end in a comma" {
  text = "swedish,english,\nDraksköld,Dragon Shield,\nJärnsköld,Shield, Iron"
  expect read_terms(text).terms == [shield]
  expect problems(text)
    == ["3: “Iron” has no heading. A cell with a separator in it needs quotation marks."]
}
