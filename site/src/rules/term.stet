// An item's name from the game's term list, which is a whole word with no parts marked.
import csv
import json { Json }
import unicode
import ./csv_file { Problem, Row, check_no_surplus, read_rows }
import ./noun { BadEntry, Gender, Spelling, read_english, tidy }

pub data Term { spelling: Spelling, english: Text, article: Gender? }
pub Term is Json

// `terms` has every row that isn't among the `problems`, in the file's order.
pub data TermFile { terms: List<Term>, problems: List<Problem> }

pub fn read_terms(text: Str) -> TermFile {
  rows = read_rows(text, ["swedish", "english"], optional: ["article"]) catch problem {
    return TermFile { terms: [], problems: [problem] }
  }

  var terms = List<Term>(), problems = List<Problem>()
  for row in rows {
    terms.push(read_term(row)) catch bad {
      problems.push(Problem { line: row.line, message: bad.message })
    }
  }

  TermFile { terms, problems }
}

fn read_term(row: Row) -> Term fails BadEntry {
  check_no_surplus(row.surplus)
  [swedish, english, typed_article] = row.cells else panic("three columns were asked for")
  spelling = read_name(swedish)
  article = read_article(tidy(typed_article), spelling)
  Term { spelling, english: read_english(csv.unescape_formula(english), spelling), article }
}

fn read_article(name: Str, spelling: Str) -> Gender? fails BadEntry {
  article = Gender.from_name(name)
  if article is none and not name.is_empty() {
    fail BadEntry { message: "“{spelling}” has the article “{name}”, which isn't en or ett." }
  }

  article
}

// A name is letters, which may have single hyphens between them.
fn read_name(typed: Str) -> Spelling fails BadEntry {
  name = Spelling.of(tidy(typed)) else fail BadEntry { message: "The Swedish name is missing." }
  if name.contains("--") {
    fail BadEntry { message: "The Swedish name has two hyphens in a row." }
  }

  for part in name.split('-') {
    if part.is_empty() or not part.char_list().all(unicode.is_letter) {
      fail BadEntry { message: "“{typed}” isn't a single word." }
    }
  }

  name
}
