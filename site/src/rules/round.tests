import ./building { mark_building }
import ./noun { Gender }
import ./sample { sample_glossary }
import ./words { drake, egg, glossary_of, join, skaft, strid, yxa }

data Learner {
  glossary: Glossary,
  round: Round = Round { mode: :mixed },
  progress: Progress = Progress(),
}

fn Learner.next(self, seed: Int = 0) -> Question {
  @round.next(@glossary, @progress, seed) else panic("the round is over")
}

fn Learner.answer(edit self, question: Question, written: Str, article: Gender) {
  reading = question.compound
  verdict = Verdict { reading, findings: mark_building(reading, written), article }
  @progress.add(verdict)
  @round.turns.push(Turn { question, verdict })
}

// Each noun is also in a compound where it's on the wrong side to be practiced.
fn after_first_answer(written: Str, article: Gender) -> Learner {
  compounds = [
    join([drake, egg]),
    join([egg, drake]),
    join([drake, yxa]),
    join([strid, egg]),
    join([yxa, skaft]),
  ]
  var learner = Learner { glossary: glossary_of(compounds) }
  learner.answer(learner.next(), written, article)
  learner
}

test "a missed joining form comes back at the front of another compound" (seed: Int) {
  expect after_first_answer("drakeägg", :ett).next(seed) == Question {
    exercise: :build,
    compound: join([drake, yxa]),
    follows: :part(drake.id(), :link),
  }
}

test "a missed gender comes back at the end of another compound" (seed: Int) {
  expect after_first_answer("drakägg", :en).next(seed) == Question {
    exercise: :article,
    compound: join([strid, egg]),
    follows: :part(egg.id(), :gender),
  }
}

test "a follow-up keeps to the exercise that was chosen" {
  var learner = after_first_answer("drakeägg", :ett)
  learner.round.mode = :cut
  expect learner.next().exercise == :cut and learner.next().follows is not none
  learner.round.mode = :article
  expect learner.next().exercise == :article and learner.next().follows is none
}

test "a part that's in no other compound comes back in the next round" {
  var learner = Learner { glossary: glossary_of([join([drake, egg]), join([strid, yxa])]) }
  learner.answer(learner.next(), "drakägg", :en)
  expect learner.next().follows is none
  learner.round = Round { mode: :mixed }
  expect learner.next().compound == join([drake, egg])
}

test "a round has ten different words, and some are new however badly it goes" {
  seed = each(0..10)
  var learner = Learner { glossary: sample_glossary() }
  while learner.round.next(learner.glossary, learner.progress, seed) is some(question) {
    learner.answer(question, "x y", :en)
  }

  questions = learner.round.turns.map(turn => turn.question)
  expect Set.of(questions.map(it => it.compound.spelling())).size == 10
  expect questions.map(it => if it.follows is none { "n" } else { "f" }).join("") == "nffnffnffn"
}

test "a learner meets every word before any comes again" {
  var learner = Learner { glossary: sample_glossary() }
  for seed in 0..learner.glossary.compounds.size {
    learner.round = Round { mode: :build }
    question = learner.next(seed)
    learner.answer(question, question.compound.spelling(), question.compound.gender())
  }

  expect learner.progress.times_asked.size == learner.glossary.compounds.size
}

test "a round is no longer than its glossary" {
  round = Round { mode: :mixed }
  expect round.next(Glossary(), Progress(), 0) is none
  expect round.length(glossary_of([join([drake, egg])])) == 1
}

test "a mixed round takes the exercises in turn, and cuts a long word" {
  var learner = after_first_answer("drakägg", :ett)
  expect learner.next(each(0..10)) == Question { exercise: :cut, compound: join([strid, egg]) }
  for exercise in [Exercise.cut, :build, :article, :cut] {
    question = learner.next()
    expect question.exercise == exercise
    learner.answer(question, question.compound.spelling(), question.compound.gender())
  }
}
