import ./words { drake, egg, glossary_of, join, plain }

test "an article that's typed before the word is chosen" {
  var draft = Draft {}
  draft.write("ett", join([drake, egg]))
  expect draft == Draft { typed: "ett" }
  draft.write(" Ett drak ägg", join([drake, egg]))
  expect draft == Draft { typed: "drak ägg", article: :ett }
}

test "a first part that's spelled like an article isn't taken for one" {
  var draft = Draft {}
  draft.write("en ägg", join([plain("en", "en"), egg]))
  expect draft == Draft { typed: "en ägg" }
}

test "a cut word isn't marked until it has a cut, a change for each piece and an article" {
  question = Question { exercise: :cut, compound: join([drake, egg]) }
  glossary = glossary_of([question.compound])
  var draft = Draft {}
  expect draft.mark(glossary, question) fails Unfinished { .. }
  draft.toggle_cut(3)
  draft.changes["dra"] = :stays
  expect draft.mark(glossary, question) fails Unfinished { hint: "Choose en or ett." }
  draft.article = :ett
  draft.toggle_cut(3)
  draft.toggle_cut(4)
  expect draft.mark(glossary, question) fails Unfinished {
    hint: "Say how the noun changed to become “drak-”.",
  }

  draft.changes["drak"] = :loses_vowel
  expect draft.mark(glossary, question).is_right()
}
