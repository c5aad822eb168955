// Chooses what to ask next.
import ./compound { Compound }
import ./progress { Progress }
import ./topic { Topic }
import ./verdict { tempting_habits }

pub type Exercise = build | cut | article

// A question that `follows` a topic was chosen because the learner missed that.
pub data Question { exercise: Exercise, compound: Compound, follows: Topic? = none }

// A word is worth cutting if it has this many letters.
const long_word = 9

fn is_long(compound: Compound) -> Bool { compound.spelling().char_count() >= long_word }

// Whether this exercise has a mark for the topic.
pub spec fn Exercise.marks(self, topic: Topic) -> Bool {
  match self {
    :article => topic is :part(_, :gender)
    :cut => topic is :part(_, :gender | :link | :split) | :habit(:stray_s)
    :build => topic is not :part(_, :split) | :habit(:stray_s)
  }
}

// The exercises that mark a topic, with the most direct one first.
fn exercises_for(topic: Topic) -> List<Exercise> {
  claim every exercise: Exercise { result.has(exercise) == exercise.marks(topic) }

  match topic {
    :part(_, :gender) => [:article, :build, :cut]
    :part(_, :link) => [:build, :cut]
    :part(_, :split) | :habit(:stray_s) => [:cut]
    :part(_, :spelling) | :habit(_) => [:build]
  }
}

// A noun's gender only shows when it's last, and its joining form only when it isn't.
pub fn practices(compound: Compound, topic: Topic) -> Bool {
  claim if topic is :part(id, skill) {
    result
      == ((skill != :link and compound.last.id() == id)
        or (skill != :gender and any link in compound.links { link.noun.id() == id }))
  }

  match topic {
    :part(id, :gender) => compound.last.id() == id
    :part(id, :link) => compound.links.any(link => link.noun.id() == id)
    :part(id, _) => compound.has_noun(id)
    :habit(:spaces | :wrong_order) => true
    :habit(:hyphens) => compound.has_closed_join()
    :habit(:stray_s) => compound.links.any(link => link.counts_for_habits_as(:adds_s))
    :habit(habit) => compound.links.any(link => tempting_habits(link).has(habit))
  }
}

// Returns a compound in which to try a missed topic again.
pub fn reuse(pool: [Compound], topic: Topic, missed_in: Str) -> Compound? {
  claim (result is none) == not any compound in pool { practices(compound, topic) }
  claim if result is some(chosen) { pool.has(chosen) and practices(chosen, topic) }

  // The word that was missed is only asked again if there's no other.
  claim if result is some(chosen) and chosen.spelling() == missed_in {
    every other in pool {
      if practices(other, topic) { other.spelling() == missed_in }
    }
  }

  var same: Compound? = none
  for compound in pool {
    if not practices(compound, topic) { continue }
    if compound.spelling() != missed_in { return compound }
    same = compound
  }

  same
}

// Whether a topic is due, and one of these exercises marks it.
pub spec fn is_wanted(topic: Topic, progress: Progress, allowed: [Exercise]) -> Bool {
  progress.record(topic).owed > 0 and any exercise in allowed { exercise.marks(topic) }
}

// Returns none if no miss can be followed up with these compounds and exercises.
pub fn follow_up(pool: [Compound], progress: Progress, allowed: [Exercise]) -> Question? {
  claim if result is some(question) { pool.has(question.compound) }

  // If any miss can be followed up, then one is, and none that's owed more is passed over.
  claim every topic: Topic {
    if is_wanted(topic, progress, allowed) and any compound in pool { practices(compound, topic) } {
      result is some(question)
        and question.follows is some(followed)
        and progress.record(followed).owed >= progress.record(topic).owed
    }
  }

  // The question is about that miss, and in another word unless there's none.
  claim if result is some(question) {
    question.follows is some(topic)
      and progress.record(topic).owed > 0
      and allowed.has(question.exercise)
      and question.exercise.marks(topic)
      and practices(question.compound, topic)
      and if question.compound.spelling() == progress.record(topic).missed_in {
        every other in pool {
          if practices(other, topic) { other.spelling() == progress.record(topic).missed_in }
        }
      }
  }

  due = progress.due()
  for i, topic in due {
    invariant every passed in due[..i] {
      not (is_wanted(passed, progress, allowed) and any other in pool { practices(other, passed) })
    }

    exercise = exercises_for(topic).first_where(it => allowed.has(it)) else continue
    compound = reuse(pool, topic, progress.record(topic).missed_in) else continue
    return Question { exercise, compound, follows: topic }
  }

  none
}

pub fn fresh_question(pool: [Compound], exercise: Exercise) -> Question? {
  claim if result is some(question) { pool.has(question.compound) } else { pool.is_empty() }
  claim if result is some(question) { question.exercise == exercise and question.follows is none }

  if exercise == :cut and pool.first_where(is_long) is some(compound) {
    return Question { exercise, compound }
  }

  Question { exercise, compound: try pool.first() }
}
