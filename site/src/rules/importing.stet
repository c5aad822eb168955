// Adds a file's nouns and compounds to a glossary. sheet.stet describes the file.
import ./compound { Compound, Link }
import ./csv_file { Problem, Row, read_rows }
import ./glossary { Glossary }
import ./noun { BadEntry, Gender, Noun, NounId, read_english, read_form, read_noun, tidy }
import ./sheet { Piece, headings, hyphen_cell, nouns_joining_as, nouns_spelled, read_piece }

// What can be made out of a noun whose row was refused. It `disputes_tick` if the glossary had that
// noun before the import, and the row has something else under "hyphen".
data LeftOut { line: Int, name: Text, word: Text, forms: List<Text>, disputes_tick: Bool }

// `glossary` has every row that isn't among the `problems`.
pub data Imported { glossary: Glossary, problems: List<Problem> }

pub spec fn keeps(was: Glossary, now: Glossary) -> Bool {
  was.compounds.is_prefix_of(now.compounds)
    and every id, noun in was.nouns { now.nouns.get(id) == noun }
}

// Adds the sheet's rows to `base`. A row that's already there isn't a problem.
pub fn read_sheet(text: Str, base: Glossary) -> Imported {
  // Whatever the file says, no entry of `base` is lost or changed.
  claim keeps(base, result.glossary)

  var rows = read_rows(text, headings, optional: ["hyphen"]) catch problem {
    return Imported { glossary: base, problems: [problem] }
  }

  var glossary = base, problems = List<Problem>(), left_out = List<LeftOut>()

  // Nouns go first, since a compound may be listed before its parts.
  rows.sort_by(row => is_compound(row))
  for row in rows {
    add_row(edit glossary, row, left_out) catch bad {
      if not is_compound(row) { left_out.push(left_out_of(row, base)) }
      problems.push(Problem { line: row.line, message: bad.message })
    }
  }

  Imported { glossary, problems: problems.sorted_by(problem => problem.line) }
}

fn is_compound(row: Row) -> Bool { row.swedish.has('+') }

fn left_out_of(row: Row, base: Glossary) -> LeftOut {
  word = tidy(row.swedish)
  forms = row.forms.filter_map(typed => read_form(typed)).map(form => Text(form))
  disputes_tick = Gender.from_name(row.article) is some(gender)
    and base.nouns.get(NounId { gender, word }) is some(known)
    and row.hyphen != hyphen_cell(known)
  LeftOut { line: row.line, name: "{row.article} {word}", word, forms, disputes_tick }
}

fn add_row(edit glossary: Glossary, row: Row, left_out: [LeftOut]) fails BadEntry {
  claim keeps(old glossary, glossary)

  row.check_length()
  if is_compound(row) {
    compound = compound_of(row, glossary, left_out)
    if glossary.compounds.has(compound) { return }
    glossary.approve(compound) catch refusal { fail BadEntry { message: refusal.message() } }
  } else {
    noun = noun_of(row)
    if glossary.nouns.get(noun.id()) == noun { return }
    if glossary.nouns.get(noun.id()) is some(known) { check_same_tick(known, noun) }
    glossary.add_noun(noun) catch refusal { fail BadEntry { message: refusal.message() } }
  }
}

fn check_same_tick(known: Noun, noun: Noun) fails BadEntry {
  if known.joins_with_hyphen == noun.joins_with_hyphen { return }
  (there, here) = if known.joins_with_hyphen { ("with", "without") } else { ("without", "with") }
  fail BadEntry {
    message: "The glossary already has “{noun.name()}”. It joins {there} a hyphen there, but {here} one on this line.",
  }
}

fn noun_of(row: Row) -> Noun fails BadEntry {
  noun = read_noun(row.swedish, Gender.from_name(row.article), row.forms, row.english)
  if row.hyphen is not "yes" | "" {
    fail BadEntry {
      message: "“{noun.word}” has “{row.hyphen}” under hyphen. Write yes, or nothing.",
    }
  }

  Noun { ..noun, joins_with_hyphen: row.hyphen == "yes" }
}

fn compound_of(row: Row, glossary: Glossary, left_out: [LeftOut]) -> Compound fails BadEntry {
  if not row.hyphen.is_empty() {
    fail BadEntry {
      message: "“{row.swedish}” has “{row.hyphen}” under hyphen, which is only for nouns.",
    }
  }

  var pieces = row.swedish.split('+').list().map(read_piece)
  ending = pieces.pop() else panic("a split has at least one part")
  last = choose(ending, nouns_spelled(glossary, ending.spelling), "is spelled")
  rule_out(ending, left_out.filter(it => it.word == ending.spelling), last)
  if not row.article.is_empty() and row.article != last.gender.name {
    fail BadEntry {
      message: "“{row.swedish}” ends in “{last.name()}”, so it can't take “{row.article}”.",
    }
  }

  links = pieces.map(piece => {
    noun = choose(piece, nouns_joining_as(glossary, piece.spelling), "joins as")
    rule_out(piece, left_out.filter(it => it.forms.has(piece.spelling)), noun)
    if left_out.first_where(it => it.disputes_tick and it.name == noun.name()) is some(other) {
      fail BadEntry {
        message: "Its spelling depends on whether “{noun.name()}” joins with a hyphen, and line {other.line} doesn't agree with the glossary.",
      }
    }

    Link { noun, form: piece.spelling }
  })

  Compound { links, last, english: read_english(row.english, row.swedish) }
}

fn choose(piece: Piece, nouns: [Noun], verb: Str) -> Noun fails BadEntry {
  match nouns.filter(noun => piece.noun_name is none or piece.noun_name == noun.name()) {
    [] => fail BadEntry { message: "No noun {verb} “{piece.spelling}”." }
    [noun] => noun
    [first, ..] => fail BadEntry {
      message: "More than one noun {verb} “{piece.spelling}”. Say which, as in “{piece.spelling} ({first.name()})”.",
    }
  }
}

// Fails if the piece could as well have meant one of the `rivals`.
fn rule_out(piece: Piece, rivals: [LeftOut], chosen: Noun) fails BadEntry {
  if piece.noun_name is not none { return }
  rival = rivals.first_where(it => it.name != chosen.name()) else return
  fail BadEntry {
    message: "“{piece.spelling}” may be the noun on line {rival.line}, which was left out.",
  }
}
