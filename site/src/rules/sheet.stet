// The glossary as a CSV file, which is how a team shares it. Each row is a noun or a compound:
//
//     swedish,    article, joining forms, english
//     kung,       en,      kunga kungs,   king
//     kungs + örn,,,                      golden eagle
//
// Where a piece of a compound could be either of two nouns, it names one, as in "lag (ett lag)".
// An optional column, "hyphen", has "yes" for a noun that joins with one.
import csv
import unicode
import ./compound { Compound, Link }
import ./glossary { Glossary }
import ./noun { BadEntry, Gender, Noun, NounId, read_english, read_form, read_noun, tidy }

const headings: List<Text> = ["swedish", "article", "joining forms", "english"]
const all_headings: List<Text> = headings + ["hyphen"]
const separators: List<csv.Separator> = [',', ';', '\t', '|']

// `surplus` is whatever the row has beyond the last heading.
pub data Row {
  line: Int,
  swedish: Text,
  article: Text,
  forms: List<Text>,
  english: Text,
  hyphen: Text,
  surplus: Text,
}

// What can be made out of a noun whose row was refused. It `disputes_tick` if the glossary had that
// noun before the import, and the row has something else under "hyphen".
data LeftOut { line: Int, name: Text, word: Text, forms: List<Text>, disputes_tick: Bool }

pub data Problem { line: Int, message: Text }

// `glossary` has every row that isn't among the `problems`.
pub data Imported { glossary: Glossary, problems: List<Problem> }

pub spec fn keeps(was: Glossary, now: Glossary) -> Bool {
  was.compounds.is_prefix_of(now.compounds)
    and every id, noun in was.nouns { now.nouns.get(id) == noun }
}

// Adds the sheet's rows to `base`. A row that's already there isn't a problem.
pub fn read_sheet(text: Str, base: Glossary) -> Imported {
  // Whatever the file says, no entry of `base` is lost or changed.
  claim keeps(base, result.glossary)

  var rows = read_rows(text, headings, optional: ["hyphen"]) catch problem {
    return Imported { glossary: base, problems: [problem] }
  }

  var glossary = base, problems = List<Problem>(), left_out = List<LeftOut>()

  // Nouns go first, since a compound may be listed before its parts.
  rows.sort_by(row => row.is_compound())
  for row in rows {
    add_row(edit glossary, row, left_out) catch bad {
      if not row.is_compound() { left_out.push(row.left_out(base)) }
      problems.push(Problem { line: row.line, message: bad.message })
    }
  }

  Imported { glossary, problems: problems.sorted_by(problem => problem.line) }
}

// The headings settle it, since a guess from the rows can be misled by what's in their cells.
fn find_separator(text: Str, needed: [Text]) -> csv.Separator {
  for separator in separators {
    strict = csv.repair(text, separator)
    var reader = csv.reader(strict, separator)
    names = (next_cells(edit reader) catch _ { continue }) else continue
    if needed.all(heading => names.any(name => tidy(name) == heading)) { return separator }
  }

  csv.guess_separator(text)
}

// Only the `needed` and `optional` columns are read, and a row's other fields are empty.
pub fn read_rows(text: Str, needed: [Text], optional: [Text] = []) -> List<Row> fails Problem {
  separator = find_separator(text, needed)
  strict = csv.repair(text, separator)
  var reader = csv.reader(strict, separator)
  var names = (next_cells(edit reader) else []).map(name => tidy(name))

  // A spreadsheet pads the headings to the length of its longest row.
  while names.last() == "" { _ = names.pop() }
  if not needed.all(heading => names.has(heading)) {
    fail Problem { line: 1, message: "The first row needs these headings: {needed.join(", ")}." }
  }

  columns = all_headings.map(heading => {
    if needed.has(heading) or optional.has(heading) { names.find(heading) } else { none }
  })

  var rows = List<Row>()
  while next_cells(edit reader) is some(cells) {
    // A spreadsheet may leave off the empty cells at the end of a row.
    wanted = columns.map(column => if column is some(at) {
      unicode.trim(cells.get(at) else "")
    } else {
      ""
    })

    if wanted.all(cell => cell.is_empty()) { continue }
    [swedish, article, forms, english, hyphen] = wanted else panic("there are five headings")
    rows.push(Row {
      line: reader.line,
      swedish,
      article: tidy(article),
      forms: unicode.words(forms.replace(",", " ").replace("/", " ")).map(form => Text(form)),
      english: csv.unescape_formula(english),
      hyphen: tidy(hyphen),
      surplus: unicode.trim(cells[min(names.size, cells.size)..].join(" ")),
    })
  }

  rows
}

fn next_cells(edit reader: csv.Reader) -> List<Text>? fails Problem {
  has_row = reader.next() catch error {
    fail Problem { line: error.line, message: "This isn't valid CSV. Check its quotation marks." }
  }

  if has_row { reader.row } else { none }
}

pub fn Row.check_length(self) fails BadEntry {
  if not @surplus.is_empty() {
    fail BadEntry {
      message: "“{@surplus}” has no heading. A cell with a separator in it needs quotation marks.",
    }
  }
}

fn Row.is_compound(self) -> Bool { @swedish.has('+') }

fn Row.left_out(self, base: Glossary) -> LeftOut {
  word = tidy(@swedish)
  forms = @forms.filter_map(typed => read_form(typed)).map(form => Text(form))
  disputes_tick = Gender.from_name(@article) is some(gender)
    and base.nouns.get(NounId { gender, word }) is some(known)
    and @hyphen != hyphen_cell(known)
  LeftOut { line: @line, name: "{@article} {word}", word, forms, disputes_tick }
}

fn hyphen_cell(noun: Noun) -> Str {
  if noun.joins_with_hyphen { "yes" } else { "" }
}

fn add_row(edit glossary: Glossary, row: Row, left_out: [LeftOut]) fails BadEntry {
  claim keeps(old glossary, glossary)

  row.check_length()
  if row.is_compound() {
    compound = row.compound(glossary, left_out)
    if glossary.compounds.has(compound) { return }
    glossary.approve(compound) catch refusal { fail BadEntry { message: refusal.message() } }
  } else {
    noun = row.noun()
    if glossary.nouns.get(noun.id()) == noun { return }
    if glossary.nouns.get(noun.id()) is some(known) { check_same_tick(known, noun) }
    glossary.add_noun(noun) catch refusal { fail BadEntry { message: refusal.message() } }
  }
}

fn check_same_tick(known: Noun, noun: Noun) fails BadEntry {
  if known.joins_with_hyphen == noun.joins_with_hyphen { return }
  (there, here) = if known.joins_with_hyphen { ("with", "without") } else { ("without", "with") }
  fail BadEntry {
    message: "The glossary already has “{noun.name()}”. It joins {there} a hyphen there, but {here} one on this line.",
  }
}

fn Row.noun(self) -> Noun fails BadEntry {
  noun = read_noun(@swedish, Gender.from_name(@article), @forms, @english)
  if @hyphen is not "yes" | "" {
    fail BadEntry { message: "“{noun.word}” has “{@hyphen}” under hyphen. Write yes, or nothing." }
  }

  Noun { ..noun, joins_with_hyphen: @hyphen == "yes" }
}

fn Row.compound(self, glossary: Glossary, left_out: [LeftOut]) -> Compound fails BadEntry {
  if not @hyphen.is_empty() {
    fail BadEntry { message: "“{@swedish}” has “{@hyphen}” under hyphen, which is only for nouns." }
  }

  var pieces = @swedish.split('+').list().map(read_piece)
  ending = pieces.pop() else panic("a split has at least one part")
  last = ending.choose(nouns_spelled(glossary, ending.spelling), "is spelled")
  ending.rule_out(left_out.filter(it => it.word == ending.spelling), last)
  if not @article.is_empty() and @article != last.gender.name {
    fail BadEntry {
      message: "“{@swedish}” ends in “{last.name()}”, so it can't take “{@article}”.",
    }
  }

  links = pieces.map(piece => {
    noun = piece.choose(nouns_joining_as(glossary, piece.spelling), "joins as")
    piece.rule_out(left_out.filter(it => it.forms.has(piece.spelling)), noun)
    if left_out.first_where(it => it.disputes_tick and it.name == noun.name()) is some(row) {
      fail BadEntry {
        message: "Its spelling depends on whether “{noun.name()}” joins with a hyphen, and line {row.line} doesn't agree with the glossary.",
      }
    }

    Link { noun, form: piece.spelling }
  })

  Compound { links, last, english: read_english(@english, @swedish) }
}

data Piece { spelling: Text, noun_name: Text? }

fn read_piece(typed: Str) -> Piece {
  (spelling, note) = typed.cut('(')
  Piece {
    spelling: tidy(spelling).trim_suffix("-"),
    noun_name: note.map(name => tidy(name.replace(")", ""))),
  }
}

fn Piece.choose(self, nouns: [Noun], verb: Str) -> Noun fails BadEntry {
  match nouns.filter(noun => @noun_name is none or @noun_name == noun.name()) {
    [] => fail BadEntry { message: "No noun {verb} “{@spelling}”." }
    [noun] => noun
    [first, ..] => fail BadEntry {
      message: "More than one noun {verb} “{@spelling}”. Say which, as in “{@spelling} ({first.name()})”.",
    }
  }
}

// Fails if the piece could as well have meant one of the `rivals`.
fn Piece.rule_out(self, rivals: [LeftOut], chosen: Noun) fails BadEntry {
  if @noun_name is not none { return }
  rival = rivals.first_where(it => it.name != chosen.name()) else return
  fail BadEntry {
    message: "“{@spelling}” may be the noun on line {rival.line}, which was left out.",
  }
}

fn nouns_where(glossary: Glossary, is_wanted: fn(Noun) -> Bool) -> List<Noun> {
  var found = List<Noun>()
  for _, noun in glossary.nouns {
    if is_wanted(noun) { found.push(noun) }
  }

  found
}

fn nouns_spelled(glossary: Glossary, word: Str) -> List<Noun> {
  nouns_where(glossary, noun => noun.word == word)
}

fn nouns_joining_as(glossary: Glossary, form: Str) -> List<Noun> {
  nouns_where(glossary, noun => noun.forms.any(listed => listed == form))
}

pub fn write_sheet(glossary: Glossary) -> Text {
  var writer = csv.Writer.for_people(',')
  has_ticks = glossary.nouns.any((_, noun) => noun.joins_with_hyphen)
  width = if has_ticks { all_headings.size } else { headings.size }
  writer.write_row(all_headings[..width])
  for _, noun in glossary.nouns {
    hyphen = hyphen_cell(noun)
    cells: List<Text> = [noun.word, noun.gender.name, noun.forms.join(" "), noun.english, hyphen]
    writer.write_row(cells[..width])
  }

  for compound in glossary.compounds {
    cells: List<Text> = [write_pieces(glossary, compound), "", "", compound.english, ""]
    writer.write_row(cells[..width])
  }

  // Without the byte order mark, Excel garbles å, ä and ö.
  "\u{feff}{writer.take_text()}"
}

fn write_pieces(glossary: Glossary, compound: Compound) -> Text {
  var pieces = compound.links.map(
    link => write_piece(link.form, link.noun, nouns_joining_as(glossary, link.form))
  )
  last = compound.last
  pieces.push(write_piece(last.word, last, nouns_spelled(glossary, last.word)))
  pieces.join(" + ")
}

fn write_piece(spelling: Str, noun: Noun, candidates: [Noun]) -> Text {
  if candidates.size > 1 { "{spelling} ({noun.name()})" } else { spelling }
}
