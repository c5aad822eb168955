import unicode
import ./noun { Noun }
import ./progress { Progress }
import ./question { Exercise }
import ./sample { sample_glossary }
import ./words { drake, egg, glossary_of, join, plain, right_answer }

test "an article that's typed before the word is chosen" {
  var draft = Draft {}
  draft.write("ett", join([drake, egg]))
  expect draft == Draft { typed: "ett" }
  draft.write(" Ett drak ägg", join([drake, egg]))
  expect draft == Draft { typed: "drak ägg", article: :ett }
}

test "a first part that's spelled like an article isn't taken for one" {
  var draft = Draft {}
  draft.write("en ägg", join([plain("en", "en"), egg]))
  expect draft == Draft { typed: "en ägg" }
}

test "a cut word isn't marked until it has a cut, a change for each piece and an article" {
  question = Question { exercise: :cut, compound: join([drake, egg]) }
  glossary = glossary_of([question.compound])
  var draft = Draft {}
  expect draft.mark(glossary, question) fails Unfinished { .. }
  draft.toggle_cut(3)
  draft.changes["dra"] = :stays
  expect draft.mark(glossary, question) fails Unfinished { hint: "Choose en or ett." }
  draft.article = :ett
  draft.toggle_cut(3)
  draft.toggle_cut(4)
  expect draft.mark(glossary, question) fails Unfinished {
    hint: "Say how the noun changed to become “drak-”.",
  }

  draft.changes["drak"] = :loses_vowel
  expect draft.mark(glossary, question).is_right()
}

test "the article given for krigs|lag doesn't decide whose split record moves" {
  (law, team) = (plain("lag", "lag"), Noun { ..plain("lag", "lag"), gender: :ett })
  (asked, other) = each((law, team), (team, law))
  question = Question { exercise: :cut, compound: join([plain("krig", "krigs"), asked]) }
  glossary = glossary_of([join([other, egg]), question.compound])
  named = each(law, team)
  var draft = Draft { cuts: [5], article: named.gender }, progress = Progress()
  draft.changes["krigs"] = :adds_s
  progress.add(draft.mark(glossary, question))
  expect progress.due() == []
  expect progress.record(:part(named.id(), :gender)).right == 1
  expect progress.record(:part(asked.id(), :split)).right == 1
  expect not progress.records.has(:part(other.id(), :split))
}

test "each word of the sample passes as the glossary has it, built in capitals or cut at its joins" {
  glossary = sample_glossary()
  for compound in glossary.compounds {
    draft = Draft { ..right_answer(compound), typed: " {unicode.upper(compound.spelling())} " }
    for exercise in Exercise.all {
      verdict = draft.mark(glossary, Question { exercise, compound })
      expect verdict.is_right() and verdict.reading == compound
    }
  }
}
