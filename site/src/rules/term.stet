// An item's name from the game's term list, which is a whole word with no parts marked.
import json { Json }
import unicode
import ./csv_file { Problem, Row, read_rows }
import ./noun { BadEntry, Gender, Spelling, read_english, tidy }

pub data Term { spelling: Spelling, english: Text, article: Gender? }
pub Term is Json

// `terms` has every row that isn't among the `problems`, in the file's order.
pub data TermFile { terms: List<Term>, problems: List<Problem> }

pub fn read_terms(text: Str) -> TermFile {
  rows = read_rows(text, ["swedish", "english"], optional: ["article"]) catch problem {
    return TermFile { terms: [], problems: [problem] }
  }

  var terms = List<Term>(), problems = List<Problem>()
  for row in rows {
    terms.push(read_term(row)) catch bad {
      problems.push(Problem { line: row.line, message: bad.message })
    }
  }

  TermFile { terms, problems }
}

fn read_term(row: Row) -> Term fails BadEntry {
  row.check_length()
  spelling = read_name(row.swedish)
  article = Gender.from_name(row.article)
  if article is none and not row.article.is_empty() {
    fail BadEntry {
      message: "“{spelling}” has the article “{row.article}”, which isn't en or ett.",
    }
  }

  Term { spelling, english: read_english(row.english, spelling), article }
}

// A name is letters, which may have single hyphens between them.
fn read_name(typed: Str) -> Spelling fails BadEntry {
  name = Spelling.of(tidy(typed)) else fail BadEntry { message: "The Swedish name is missing." }
  if name.contains("--") {
    fail BadEntry { message: "The Swedish name has two hyphens in a row." }
  }

  for part in name.split('-') {
    if part.is_empty() or not part.char_list().all(unicode.is_letter) {
      fail BadEntry { message: "“{typed}” isn't a single word." }
    }
  }

  name
}
