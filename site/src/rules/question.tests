import ./draft { Draft }
import ./topic { Habit, Skill }
import ./words {
  crowded_glossary, drake, egg, glossary_of, join, plain, right_answer, skaft, strid, ticked, xp,
  yxa,
}

// Otherwise a miss could be followed up for ever, in words that can't clear it.
test "a word and an exercise are offered for a topic just when a right answer counts for it" {
  glossary = glossary_of([
    join([drake, egg]),
    join([egg, drake]),
    join([strid, yxa, skaft]),
    join([plain("arbete", "arbets"), yxa]),
    join([plain("gata", "gatu"), strid]),
    join([xp, egg]),
    join([drake, xp, egg]),
    join([ticked(plain("rike", "riks")), xp]),
  ])
  var topics = Habit.all.map(habit => Topic.habit(habit))
  for id, _ in glossary.nouns { topics += Skill.all.map(skill => Topic.part(id, skill)) }
  for compound in glossary.compounds {
    for exercise in Exercise.all {
      var progress = Progress()
      progress.add(right_answer(compound).mark(glossary, Question { exercise, compound }))
      offered =
        topics.filter(topic => practices(compound, topic) and exercises_for(topic).has(exercise))
      expect offered == topics.filter(topic => progress.record(topic).right == 1)
    }
  }
}

test "whatever a word can be blamed for, that word can bring back and clear" (seed: Int) {
  set_time_limit(120s)
  glossary = crowded_glossary(seed, has_ticks: each(false, true))
  for compound in glossary.compounds {
    (question, right) = (Question { exercise: :build, compound }, right_answer(compound))
    link = compound.links[0]
    rest = compound.pieces()[1..].join("")
    for start in [link.noun.word[..], link.form[..], link.stem()] {
      for between in ["", "s", "a", " ", "-"] {
        for typed in ["{start}{between}{rest}", "{rest}{between}{start}"] {
          var progress = Progress()
          progress.add(Draft { ..right, typed }.mark(glossary, question))
          expect progress.due().filter(topic => not practices(compound, topic)) == []
          for _ in 0..2 { progress.add(right.mark(glossary, question)) }
          expect progress.due() == []
        }
      }
    }
  }
}

test "the wrong order is cleared by right builds, and not by right cuts or articles" {
  (missed, other) = (join([drake, egg]), join([strid, yxa]))
  (glossary, exercise) = (glossary_of([missed, other]), each(Exercise.all))
  wrong = Draft { ..right_answer(missed), typed: "äggdrake" }
  var progress = Progress()
  progress.add(wrong.mark(glossary, Question { exercise: :build, compound: missed }))
  expect progress.due() == [:habit(:wrong_order)]
  for _ in 0..2 {
    progress.add(right_answer(other).mark(glossary, Question { exercise, compound: other }))
  }

  expect progress.due().is_empty() == (exercise == :build)
}

test "the habit of joining with a hyphen only comes back in a word that has a join without one" {
  expect not practices(join([xp, egg]), :habit(:hyphens))
  expect practices(each(join([strid, xp]), join([xp, drake, egg])), :habit(:hyphens))
}
