// An item's name from the game's term list, which is a whole word with no parts marked.
import json { Json }
import ./noun { BadEntry, Gender, Spelling, read_english, read_word, tidy }
import ./sheet { Problem, Row, read_rows }

pub data Term { spelling: Spelling, english: Text, article: Gender? }
pub Term is Json

// `terms` has every row that isn't among the `problems`, in the file's order.
pub data TermFile { terms: List<Term>, problems: List<Problem> }

pub fn read_terms(text: Str) -> TermFile {
  rows = read_rows(text, ["swedish", "english"], optional: ["article"]) catch problem {
    return TermFile { terms: [], problems: [problem] }
  }

  var terms = List<Term>(), problems = List<Problem>()
  for row in rows {
    terms.push(read_term(row)) catch bad {
      problems.push(Problem { line: row.line, message: bad.message })
    }
  }

  TermFile { terms, problems }
}

fn read_term(row: Row) -> Term fails BadEntry {
  row.check_length()
  if tidy(row.swedish).is_empty() { fail BadEntry { message: "The Swedish name is missing." } }
  spelling = read_word(row.swedish)
    else fail BadEntry { message: "“{row.swedish}” isn't a single word." }
  article = Gender.from_name(row.article)
  if article is none and not row.article.is_empty() {
    fail BadEntry {
      message: "“{spelling}” has the article “{row.article}”, which isn't en or ett.",
    }
  }

  Term { spelling, english: read_english(row.english, spelling), article }
}
