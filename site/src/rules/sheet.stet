// The glossary as a CSV file, which is how a team shares it. Each row is a noun or a compound:
//
//     swedish,    article, joining forms, english
//     kung,       en,      kunga kungs,   king
//     kungs + örn,,,                      golden eagle
//
// Where a piece of a compound could be either of two nouns, it names one, as in "lag (ett lag)".
// An optional column, "hyphen", has "yes" for a noun that joins with one.
//
// This file has what importing.stet and exporting.stet must agree on.
import ./compound { Compound }
import ./glossary { Glossary }
import ./noun { Noun, tidy }

pub const headings: List<Text> = ["swedish", "article", "joining forms", "english"]
pub const all_headings: List<Text> = headings + ["hyphen"]

pub fn hyphen_cell(noun: Noun) -> Str {
  if noun.joins_with_hyphen { "yes" } else { "" }
}

// One part of a compound's row, and the noun that it names, if it does.
pub data Piece { spelling: Text, noun_name: Text? }

pub fn read_piece(typed: Str) -> Piece {
  (spelling, note) = typed.cut('(')
  Piece {
    spelling: tidy(spelling).trim_suffix("-"),
    noun_name: note.map(name => tidy(name.replace(")", ""))),
  }
}

fn nouns_where(glossary: Glossary, is_wanted: fn(Noun) -> Bool) -> List<Noun> {
  var found = List<Noun>()
  for _, noun in glossary.nouns {
    if is_wanted(noun) { found.push(noun) }
  }

  found
}

pub fn nouns_spelled(glossary: Glossary, word: Str) -> List<Noun> {
  nouns_where(glossary, noun => noun.word == word)
}

pub fn nouns_joining_as(glossary: Glossary, form: Str) -> List<Noun> {
  nouns_where(glossary, noun => noun.forms.any(listed => listed == form))
}

pub fn write_pieces(glossary: Glossary, compound: Compound) -> Text {
  var pieces = compound.links.map(
    link => write_piece(link.form, link.noun, nouns_joining_as(glossary, link.form))
  )
  last = compound.last
  pieces.push(write_piece(last.word, last, nouns_spelled(glossary, last.word)))
  pieces.join(" + ")
}

fn write_piece(spelling: Str, noun: Noun, candidates: [Noun]) -> Text {
  if candidates.size > 1 { "{spelling} ({noun.name()})" } else { spelling }
}
