// Adds a file's nouns and compounds to a glossary. sheet.stet describes the file.
import csv
import unicode
import ./compound { Compound, Link }
import ./csv_file { Problem, Row, check_no_surplus, read_rows }
import ./glossary { Glossary }
import ./noun { BadEntry, Gender, Noun, NounId, read_english, read_form, read_noun, tidy }
import ./sheet { Piece, headings, hyphen_cell, nouns_joining_as, nouns_spelled, read_piece }

// `glossary` has every row that isn't among the `problems`.
pub data Imported { glossary: Glossary, problems: List<Problem> }

pub spec fn keeps(was: Glossary, now: Glossary) -> Bool {
  was.compounds.is_prefix_of(now.compounds)
    and every id, noun in was.nouns { now.nouns.get(id) == noun }
}

// Adds the sheet's rows to `base`. A row that's already there isn't a problem.
pub fn read_sheet(text: Str, base: Glossary) -> Imported {
  // Whatever the file says, no entry of `base` is lost or changed.
  claim keeps(base, result.glossary)

  rows = read_rows(text, headings, optional: ["hyphen"]) catch problem {
    return Imported { glossary: base, problems: [problem] }
  }

  var glossary = base, problems = List<Problem>(), left_out = List<LeftOut>()

  // Nouns go first, since a compound may be listed before its parts.
  for entry in rows.map(read_entry).sorted_by(it => it.is_compound()) {
    add_entry(edit glossary, entry, left_out) catch bad {
      if not entry.is_compound() { left_out.push(entry.left_out(base)) }
      problems.push(Problem { line: entry.line, message: bad.message })
    }
  }

  Imported { glossary, problems: problems.sorted_by(problem => problem.line) }
}

// A row of a glossary file, which is a noun or a compound.
data Entry {
  line: Int,
  swedish: Text,
  article: Text,
  forms: List<Text>,
  english: Text,
  hyphen: Text,
  surplus: Text,
}

fn read_entry(row: Row) -> Entry {
  [swedish, article, forms, english, hyphen] = row.cells else panic("five columns were asked for")
  Entry {
    line: row.line,
    swedish,
    article: tidy(article),
    forms: unicode.words(forms.replace(",", " ").replace("/", " ")).map(form => Text(form)),
    english: csv.unescape_formula(english),
    hyphen: tidy(hyphen),
    surplus: row.surplus,
  }
}

fn Entry.is_compound(self) -> Bool { @swedish.has('+') }

// It's none unless the row's article is en or ett.
fn Entry.noun_id(self) -> NounId? {
  NounId { gender: try Gender.from_name(@article), word: tidy(@swedish) }
}

// The glossary's own noun for this row, if the row has something else under "hyphen".
fn Entry.disputed_noun(self, glossary: Glossary) -> read Noun? {
  known = try glossary.nouns.get(try @noun_id())
  if @hyphen != hyphen_cell(known) { known } else { none }
}

// What can be made out of a noun whose row was refused.
data LeftOut { line: Int, id: NounId?, word: Text, forms: List<Text>, disputes_tick: Bool }

// Only a noun of `base` can be disputed, since a file that has a noun twice goes by its first row.
fn Entry.left_out(self, base: Glossary) -> LeftOut {
  LeftOut {
    line: @line,
    id: @noun_id(),
    word: tidy(@swedish),
    forms: @forms.filter_map(typed => read_form(typed)).map(form => Text(form)),
    disputes_tick: @disputed_noun(base) is not none,
  }
}

fn add_entry(edit glossary: Glossary, entry: Entry, left_out: [LeftOut]) fails BadEntry {
  claim keeps(old glossary, glossary)

  check_no_surplus(entry.surplus)
  if entry.is_compound() {
    compound = entry.compound(glossary, left_out)
    if glossary.compounds.has(compound) { return }
    glossary.approve(compound) catch refusal { fail BadEntry { message: refusal.message() } }
  } else {
    noun = entry.noun()
    if glossary.nouns.get(noun.id()) == noun { return }
    if entry.disputed_noun(glossary) is some(known) { fail other_tick(known) }
    glossary.add_noun(noun) catch refusal { fail BadEntry { message: refusal.message() } }
  }
}

fn other_tick(known: Noun) -> BadEntry {
  (there, here) = if known.joins_with_hyphen { ("with", "without") } else { ("without", "with") }
  BadEntry {
    message: "The glossary already has “{known.name()}”. It joins {there} a hyphen there, but {here} one on this line.",
  }
}

fn Entry.noun(self) -> Noun fails BadEntry {
  noun = read_noun(@swedish, Gender.from_name(@article), @forms, @english)
  if @hyphen is not "yes" | "" {
    fail BadEntry { message: "“{noun.word}” has “{@hyphen}” under hyphen. Write yes, or nothing." }
  }

  Noun { ..noun, joins_with_hyphen: @hyphen == "yes" }
}

fn Entry.compound(self, glossary: Glossary, left_out: [LeftOut]) -> Compound fails BadEntry {
  @check_no_hyphen()
  var pieces = @swedish.split('+').list().map(read_piece)
  ending = pieces.pop() else panic("a split has at least one part")
  last = find_last(ending, glossary, left_out)
  @check_article(last)
  links = pieces.map(piece => find_link(piece, glossary, left_out))
  Compound { links, last, english: read_english(@english, @swedish) }
}

fn Entry.check_no_hyphen(self) fails BadEntry {
  if @hyphen.is_empty() { return }
  fail BadEntry { message: "“{@swedish}” has “{@hyphen}” under hyphen, which is only for nouns." }
}

fn Entry.check_article(self, last: Noun) fails BadEntry {
  if @article.is_empty() or @article == last.gender.name { return }
  fail BadEntry { message: "“{@swedish}” ends in “{last.name()}”, so it can't take “{@article}”." }
}

fn find_last(piece: Piece, glossary: Glossary, left_out: [LeftOut]) -> Noun fails BadEntry {
  noun = choose(piece, nouns_spelled(glossary, piece.spelling), "is spelled")
  check_no_rival(piece, noun, left_out.filter(it => it.word == piece.spelling))
  noun
}

fn find_link(piece: Piece, glossary: Glossary, left_out: [LeftOut]) -> Link fails BadEntry {
  noun = choose(piece, nouns_joining_as(glossary, piece.spelling), "joins as")
  check_no_rival(piece, noun, left_out.filter(it => it.forms.has(piece.spelling)))
  check_tick_undisputed(noun, left_out)
  Link { noun, form: piece.spelling }
}

fn choose(piece: Piece, nouns: [Noun], verb: Str) -> Noun fails BadEntry {
  match nouns.filter(noun => piece.noun_name is none or piece.noun_name == noun.name()) {
    [] => fail BadEntry { message: "No noun {verb} “{piece.spelling}”." }
    [noun] => noun
    [first, ..] => fail BadEntry {
      message: "More than one noun {verb} “{piece.spelling}”. Say which, as in “{piece.spelling} ({first.name()})”.",
    }
  }
}

// Fails if the piece could as well have meant one of the `rivals`.
fn check_no_rival(piece: Piece, chosen: Noun, rivals: [LeftOut]) fails BadEntry {
  if piece.noun_name is not none { return }
  rival = rivals.first_where(it => it.id != chosen.id()) else return
  fail BadEntry {
    message: "“{piece.spelling}” may be the noun on line {rival.line}, which was left out.",
  }
}

fn check_tick_undisputed(noun: Noun, left_out: [LeftOut]) fails BadEntry {
  row = left_out.first_where(it => it.disputes_tick and it.id == noun.id()) else return
  fail BadEntry {
    message: "Its spelling depends on whether “{noun.name()}” joins with a hyphen, and line {row.line} doesn't agree with the glossary.",
  }
}
