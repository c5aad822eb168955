import unicode
import ./noun { Noun }
import ./progress { Progress }
import ./question { Exercise }
import ./sample { sample_glossary }
import ./words { crowded_glossary, drake, egg, glossary_of, join, leading, plain, right_answer }

test "an article that's typed before the word is chosen" {
  var draft = Draft {}
  draft.write("ett", join([drake, egg]))
  expect draft == Draft { typed: "ett" }
  draft.write(" Ett drak ägg", join([drake, egg]))
  expect draft == Draft { typed: "drak ägg", article: :ett }
}

test "a first part that's spelled like an article isn't taken for one" {
  var draft = Draft {}
  draft.write("en ägg", join([plain("en", "en"), egg]))
  expect draft == Draft { typed: "en ägg" }
}

test "an article can be typed before a word that begins with the same letters" {
  var draft = Draft {}
  draft.write("en enbuske", join([plain("en", "en"), plain("buske", "busk")]))
  expect draft == Draft { typed: "enbuske", article: :en }
}

test "a typed article is taken off, and no part is, however the word begins" {
  first = each(drake, plain("en", "en"), plain("en", "ene"), plain("etta", "ett"))
  asked = join([first, each(egg, plain("energi", "energi"))])
  word = each(asked.spelling(), asked.pieces().join(" "), "{first.word} {asked.last.word}")
  start = each("", "en ", "Ett ", "ett\u{a0}")
  var pasted = Draft {}, keyed = Draft {}
  pasted.write(start + word, asked)
  for letter in (start + word).char_list() { keyed.write("{keyed.typed}{letter}", asked) }
  wanted = Draft { typed: word, article: Gender.from_name(tidy(start)) }
  expect pasted == wanted and keyed == wanted
}

test "a cut word isn't marked until it has a cut, a change for each piece and an article" {
  question = Question { exercise: :cut, compound: join([drake, egg]) }
  glossary = glossary_of([question.compound])
  var draft = Draft {}
  expect draft.mark(glossary, question) fails Unfinished { .. }
  draft.toggle_cut(3)
  draft.changes["dra"] = :stays
  expect draft.mark(glossary, question) fails Unfinished { hint: "Choose en or ett." }
  draft.article = :ett
  draft.toggle_cut(3)
  draft.toggle_cut(4)
  expect draft.mark(glossary, question) fails Unfinished {
    hint: "Say how the noun changed to become “drak-”.",
  }

  draft.changes["drak"] = :loses_vowel
  expect draft.mark(glossary, question).is_right()
}

test "the article given for krigs|lag doesn't decide whose split record moves" {
  (law, team) = (plain("lag", "lag"), Noun { ..plain("lag", "lag"), gender: :ett })
  (asked, other) = each((law, team), (team, law))
  question = Question { exercise: :cut, compound: join([plain("krig", "krigs"), asked]) }
  glossary = glossary_of([join([other, egg]), question.compound])
  named = each(law, team)
  var draft = Draft { cuts: [5], article: named.gender }, progress = Progress()
  draft.changes["krigs"] = :adds_s
  progress.add(draft.mark(glossary, question))
  expect progress.due() == []
  expect progress.record(:part(named.id(), :gender)).right == 1
  expect progress.record(:part(asked.id(), :split)).right == 1
  expect not progress.records.has(:part(other.id(), :split))
}

test "each word of the sample passes as the glossary has it, built in capitals or cut at its joins" {
  glossary = sample_glossary()
  for compound in glossary.compounds {
    draft = Draft { ..right_answer(compound), typed: " {unicode.upper(compound.spelling())} " }
    for exercise in Exercise.all {
      verdict = draft.mark(glossary, Question { exercise, compound })
      expect verdict.is_right() and verdict.reading == compound
    }
  }
}

// A noun or an approved compound, as a plain model of the glossary sees it.
data Entry { word: Text, gender: Gender, forms: List<Text> }

fn entries_of(glossary: Glossary) -> List<Entry> {
  nouns = glossary.nouns.values().map(noun => (Text(""), noun))
  compounds = glossary.compounds.map(
    it => (it.links.map(link => leading(link.noun, link.form)).join(""), it.last)
  )
  (nouns + compounds).map(((front, noun)) => Entry {
    word: front + noun.word,
    gender: noun.gender,
    forms: noun.forms.map(form => front + leading(noun, form)),
  })
}

// Every way to make one, two or three cuts in a word of this many letters.
fn ways_to_cut(letters: Int) -> List<List<Int>> {
  var ways: List<List<Int>> = [[]]
  for cut in 1..letters {
    ways += ways.filter(way => way.size < 3).map(way => way + [cut])
  }

  ways[1..]
}

test "in a crowded glossary, cuts are marked as a plain model marks them" (seed: Int) {
  set_time_limit(120s)
  glossary = crowded_glossary(seed, has_ticks: each(false, true))
  entries = entries_of(glossary)
  for compound in glossary.compounds {
    for cuts in ways_to_cut(compound.spelling().char_count()) {
      article = Gender.all[seed.floor_mod(2)]
      var draft = Draft { cuts, article }
      pieces = draft.pieces(glossary, compound)
      for piece in pieces { draft.changes[piece] = :stays }
      verdict = draft.mark(glossary, Question { exercise: :cut, compound })

      lasts = entries.filter(entry => entry.word == pieces[pieces.size - 1])
      is_supported = not lasts.is_empty()
        and pieces[..pieces.size - 1].all(piece => entries.any(entry => entry.forms.has(piece)))
      genders: List<Gender> = if is_supported {
        lasts.map(entry => entry.gender)
      } else {
        [compound.last.gender]
      }

      expect (verdict.mark(:split) == :right) == is_supported
      expect (verdict.mark(:gender) == :right) == genders.has(article)

      // Only the glossary's nouns are shown, and only those that are shown are blamed.
      expect verdict.reading.nouns().all(noun => glossary.nouns.get(noun.id()) == noun)
      for topic in verdict.missed_topics() {
        if topic is :part(id, _) { expect verdict.reading.has_noun(id) }
      }
    }
  }
}

// A part's form adds `length` letters to its noun. If there are several, they may be a noun too.
data DrawnPart { length: u8, letters: u8, is_noun: Bool, is_cut_out: Bool }

fn DrawnPart.added(self) -> Text {
  List.filled_by(@length % 5, i => ["s", "e", "n", "å"][(Int(@letters) >> (2 * i)) % 4]).join("")
}

test "cutting out what a form adds to its noun makes no difference" (parts: [DrawnPart; 3]) {
  words = ["dryck", "örn", "trä"]
  nouns = List.filled_by(3, i => plain(words[i], words[i] + parts[i].added()))
  question = Question { exercise: :cut, compound: join(nouns + [egg]) }
  if question.compound.has_triple_consonant() { return }  // The glossary refuses it.
  right = right_answer(question.compound)
  var glossary = glossary_of([question.compound]), draft = copy right
  for i, part in parts {
    length = part.added().char_count()
    if part.is_cut_out and length > 0 { draft.toggle_cut(right.cuts[i] - length) }
    if part.is_noun and length > 1 {
      noun = plain(part.added(), part.added())
      if not glossary.nouns.has(noun.id()) { glossary.add_noun(noun) }
    }
  }

  expect draft.pieces(glossary, question.compound) == question.compound.pieces()
  expect draft.mark(glossary, question) == right.mark(glossary, question)
}

// The verdicts for these cuts, with either article and every choice of changes that's marked.
fn verdicts_for(glossary: Glossary, compound: Compound, cuts: [Int]) -> List<Verdict> {
  question = Question { exercise: :cut, compound }
  var first = Draft { cuts, article: :en }
  pieces = first.pieces(glossary, compound)
  for piece in pieces[..pieces.size - 1] { first.changes[piece] = :stays }
  var drafts = Gender.all.map(article => Draft { ..first, article })
  if first.mark(glossary, question).mark(:split) == :right {
    for piece, _ in first.changes {
      drafts = drafts.flat_map(draft => Change.all.map(change => {
        var changed = copy draft
        changed.changes[piece] = change
        changed
      }))
    }
  }

  drafts.map(draft => draft.mark(glossary, question))
}

// What some cut of the word is blamed for, and no right one counts for.
fn never_cleared(glossary: Glossary, compound: Compound) -> List<Topic> {
  var blamed = Set<Topic>(), credited = Progress()
  for cuts in ways_to_cut(compound.spelling().char_count()) {
    for verdict in verdicts_for(glossary, compound, cuts) {
      if verdict.is_right() { credited.add(verdict) }
      for topic in verdict.missed_topics() { blamed.add(topic) }
    }
  }

  blamed.keys().filter(topic => credited.record(topic).right == 0)
}

test "whatever a cut of an unusual join is blamed for, a right cut can clear" {
  noun = each(plain("timme", "tim"), plain("dryck", "dryckes"), plain("arbete", "arbets"))
  compound = join([noun, egg])
  expect never_cleared(glossary_of([compound]), compound) == []
}

test "in a crowded glossary, a right cut can clear whatever a cut is blamed for" (seed: Int) {
  set_time_limit(120s)
  glossary = crowded_glossary(seed, has_ticks: each(false, true))
  for compound in glossary.compounds { expect never_cleared(glossary, compound) == [] }
}
