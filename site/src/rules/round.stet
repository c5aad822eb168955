// A round of questions, none of which repeats a word.
import random
import ./compound { Compound }
import ./glossary { Glossary }
import ./progress { Progress }
import ./question { Exercise, Question, follow_up, fresh_question, is_wanted, practices }
import ./topic { Skill, Topic }
import ./verdict { Verdict }

const round_length = 10

// Without a limit, someone who's struggling would never get a new word.
const follow_ups_in_a_row = 2

pub type Mode = mixed | build | cut | article

fn Mode.exercises(self) -> List<Exercise> {
  claim every exercise: Exercise {
    result.has(exercise) == (self == :mixed or @name == exercise.name)
  }

  match self {
    :mixed => [:build, :cut, :build, :article, :cut]
    :build => [:build]
    :cut => [:cut]
    :article => [:article]
  }
}

pub data Turn { question: Question, verdict: Verdict }
pub data Round { mode: Mode, turns: List<Turn> = [] }

pub spec fn Round.has_asked(self, compound: Compound) -> Bool {
  any turn in @turns { turn.question.compound.letters() == compound.letters() }
}

pub spec fn Round.ends_in_two_follow_ups(self) -> Bool {
  @turns is [.., earlier, latest]
    and earlier.question.follows is not none
    and latest.question.follows is not none
}

fn Round.unasked(self, glossary: Glossary) -> List<Compound> {
  claim every compound in result {
    glossary.compounds.has(compound) and not @has_asked(compound)
  }

  claim every compound in glossary.compounds { @has_asked(compound) or result.has(compound) }

  asked = @turns.map(turn => turn.question.compound.spelling())
  glossary.compounds.filter(compound => not asked.has(compound.spelling()))
}

// A small glossary makes for a short round.
pub fn Round.length(self, glossary: Glossary) -> Int {
  words_left = Set.of(@unasked(glossary).map(compound => compound.spelling())).size
  min(round_length, @turns.size + words_left)
}

// Returns none when the round is over.
pub fn Round.next(self, glossary: Glossary, progress: Progress, seed: Int) -> Question? {
  // Nobody is asked about a word that the team hasn't approved.
  claim if result is some(question) { glossary.compounds.has(question.compound) }

  // A round goes on for ten words, or until it has had them all, and never repeats one.
  claim (result is none)
    == (@turns.size >= 10 or every compound in glossary.compounds { @has_asked(compound) })
  claim if result is some(question) {
    not @has_asked(question.compound) and @mode.exercises().has(question.exercise)
  }

  // A miss is followed up whenever a word that's left would practice it, but not three times
  // running.
  claim if result is some(question) {
    if @ends_in_two_follow_ups() {
      question.follows is none
    } else {
      every topic: Topic {
        if is_wanted(topic, progress, @mode.exercises()) and any compound in glossary.compounds {
          not @has_asked(compound) and practices(compound, topic)
        } {
          question.follows is some(followed)
            and progress.record(followed).owed >= progress.record(topic).owed
        }
      }
    }
  }

  // A follow-up is about a topic that's due, and isn't the word that was missed if another is left.
  claim if result is some(question) and question.follows is some(topic) {
    progress.record(topic).owed > 0
      and question.exercise.marks(topic)
      and practices(question.compound, topic)
      and if question.compound.spelling() == progress.record(topic).missed_in {
        every other in glossary.compounds {
          if not @has_asked(other) and practices(other, topic) {
            other.spelling() == progress.record(topic).missed_in
          }
        }
      }
  }

  if @turns.size >= round_length { return none }
  pool = least_asked_first(@unasked(glossary), progress, seed)
  exercises = @mode.exercises()
  if not @needs_fresh_word() and follow_up(pool, progress, exercises) is some(question) {
    return question
  }

  fresh_so_far = @turns.count(turn => turn.question.follows is none)
  fresh_question(pool, exercises[fresh_so_far % exercises.size])
}

fn Round.needs_fresh_word(self) -> Bool {
  @turns.size >= follow_ups_in_a_row
    and @turns[@turns.size - follow_ups_in_a_row..].all(turn => turn.question.follows is not none)
}

// A newcomer starts with the glossary's first compound, so a team can choose an easy one.
fn least_asked_first(take pool: List<Compound>, progress: Progress, seed: Int) -> List<Compound> {
  claim is_permutation(result, old pool)

  var rng = random.new(seed)
  if not progress.times_asked.is_empty() { rng.shuffle(edit pool) }
  pool.sort_by(compound => progress.times_asked.get(compound.spelling()) else 0)
  pool
}

// How many of the round's answers were right in a skill, and how many were marked in it.
pub fn Round.score(self, skill: Skill) -> (Int, Int) {
  marks = @turns.map(turn => turn.verdict.mark(skill))
  (marks.count(mark => mark == :right), marks.count(mark => mark != :unmarked))
}
