import ./compound { Change }
import ./draft { Draft }
import ./noun { Gender }
import ./sample { sample_glossary }
import ./words {
  built, crowded_glossary, drake, egg, glossary_of, join, plain, right_answer, skaft, strid, yxa,
}

data Learner {
  glossary: Glossary,
  round: Round = Round { mode: :mixed },
  progress: Progress = Progress(),
}

fn Learner.next(self, seed: Int = 0) -> Question {
  @round.next(@glossary, @progress, seed) else panic("the round is over")
}

fn Learner.answer(edit self, question: Question, written: Str, article: Gender) {
  verdict = built(question.compound, written, article)
  @progress.add(verdict)
  @round.turns.push(Turn { question, verdict })
}

// Each noun is also in a compound where it's on the wrong side to be practiced.
fn after_first_answer(written: Str, article: Gender) -> Learner {
  compounds = [
    join([drake, egg]),
    join([egg, drake]),
    join([drake, yxa]),
    join([strid, egg]),
    join([yxa, skaft]),
  ]
  var learner = Learner { glossary: glossary_of(compounds) }
  learner.answer(learner.next(), written, article)
  learner
}

test "a missed joining form comes back at the front of another compound" (seed: Int) {
  expect after_first_answer("drakeägg", :ett).next(seed) == Question {
    exercise: :build,
    compound: join([drake, yxa]),
    follows: :part(drake.id(), :link),
  }
}

test "a missed gender comes back at the end of another compound" (seed: Int) {
  expect after_first_answer("drakägg", :en).next(seed) == Question {
    exercise: :article,
    compound: join([strid, egg]),
    follows: :part(egg.id(), :gender),
  }
}

test "a habit comes back, and is cleared, in words that join as the missed one does" {
  work = plain("arbete", "arbets")
  var learner = Learner { glossary: glossary_of([join([work, yxa]), join([work, skaft])]) }
  learner.answer(learner.next(), each("arbetyxa", "arbeteyxa"), :en)
  expect learner.progress.due().size == 2
  learner.play_round(0, is_careful: true)
  expect learner.progress.due() == []
}

test "a follow-up keeps to the exercise that was chosen" {
  var learner = after_first_answer("drakeägg", :ett)
  learner.round.mode = :cut
  expect learner.next().exercise == :cut and learner.next().follows is not none
  learner.round.mode = :article
  expect learner.next().exercise == :article and learner.next().follows is none
}

test "a part that's in no other compound comes back in the next round" {
  var learner = Learner { glossary: glossary_of([join([drake, egg]), join([strid, yxa])]) }
  learner.answer(learner.next(), "drakägg", :en)
  expect learner.next().follows is none
  learner.round = Round { mode: :mixed }
  expect learner.next().compound == join([drake, egg])
}

test "a round has ten different words, and some are new however badly it goes" {
  seed = each(0..10)
  var learner = Learner { glossary: sample_glossary() }
  while learner.round.next(learner.glossary, learner.progress, seed) is some(question) {
    learner.answer(question, "x y", :en)
  }

  questions = learner.round.turns.map(turn => turn.question)
  expect Set.of(questions.map(it => it.compound.spelling())).size == 10
  expect questions.map(it => if it.follows is none { "n" } else { "f" }).join("") == "nffnffnffn"
}

test "a learner meets every word before any comes again" {
  var learner = Learner { glossary: sample_glossary() }
  for seed in 0..learner.glossary.compounds.size {
    learner.round = Round { mode: :build }
    question = learner.next(seed)
    learner.answer(question, question.compound.spelling(), question.compound.gender())
  }

  expect learner.progress.times_asked.size == learner.glossary.compounds.size
}

test "a round is no longer than its glossary" {
  round = Round { mode: :mixed }
  expect round.next(Glossary(), Progress(), 0) is none
  expect round.length(glossary_of([join([drake, egg])])) == 1
}

test "a mixed round takes the exercises in turn, and cuts a long word" {
  var learner = after_first_answer("drakägg", :ett)
  expect learner.next(each(0..10)) == Question { exercise: :cut, compound: join([strid, egg]) }
  for exercise in [Exercise.cut, :build, :article, :cut] {
    question = learner.next()
    expect question.exercise == exercise
    learner.answer(question, question.compound.spelling(), question.compound.gender())
  }
}

test "in a later round, a miss comes back in another word, even one that's been asked more often" {
  var learner = Learner { glossary: glossary_of([join([drake, egg]), join([strid, egg])]) }
  familiar = Question { exercise: :build, compound: join([strid, egg]) }
  for _ in 0..2 { learner.answer(familiar, "stridsägg", :ett) }
  learner.answer(Question { ..familiar, compound: join([drake, egg]) }, "drakägg", :en)
  learner.round = Round { mode: :mixed }
  expect learner.next().compound == familiar.compound
}

// An answer that's wrong in any exercise: the nouns as they are, with a cut one letter too early.
fn wrong_answer(glossary: Glossary, compound: Compound) -> Draft {
  var draft = Draft {
    typed: compound.nouns().map(noun => Text(noun.word)).join(" "),
    cuts: [compound.links[0].form.char_count() - 1],
    article: if compound.gender() == :en { :ett } else { :en },
  }

  for piece in draft.pieces(glossary, compound) { draft.changes[piece] = Change.other }
  draft
}

fn Learner.play_round(edit self, seed: Int, is_careful: Bool) {
  @round = Round { mode: :mixed }
  while @round.next(@glossary, @progress, seed) is some(question) {
    draft = if is_careful {
      right_answer(question.compound)
    } else {
      wrong_answer(@glossary, question.compound)
    }

    verdict = draft.mark(@glossary, question)
    expect verdict.is_right() == is_careful
    @progress.add(verdict)
    @round.turns.push(Turn { question, verdict })
  }
}

test "after a round of misses, each round of right answers pays off some, until nothing is due" {
  seed = each(0..4)
  var learner = Learner { glossary: sample_glossary() }
  learner.play_round(seed, is_careful: false)
  var owed = learner.progress.records.values().sum(record => record.owed)
  expect owed > 0
  while owed > 0 {
    learner.play_round(seed, is_careful: true)
    left = learner.progress.records.values().sum(record => record.owed)
    follow_ups = learner.round.turns.count(turn => turn.question.follows is not none)
    expect follow_ups >= 1 and left <= owed - follow_ups
    owed = left
  }

  expect learner.progress.due() == []
}

test "a round is as long as it said it would be, even if compounds are spelled alike" {
  for glossary in List.filled_by(100, seed => crowded_glossary(seed)) + [sample_glossary()] {
    var learner = Learner { glossary }
    promised = learner.round.length(glossary)
    while learner.round.next(glossary, learner.progress, 0) is some(question) {
      learner.answer(question, "x y", :en)
    }

    expect learner.round.turns.size == promised and learner.round.length(glossary) == promised
  }
}
