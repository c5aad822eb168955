import ./topic { Habit, Skill }
import ./words { drake, egg, glossary_of, join, plain, right_answer, skaft, strid, yxa }

// Otherwise a miss could be followed up for ever, in words that can't clear it.
test "a word and an exercise are offered for a topic just when a right answer counts for it" {
  glossary = glossary_of([
    join([drake, egg]),
    join([egg, drake]),
    join([strid, yxa, skaft]),
    join([plain("arbete", "arbets"), yxa]),
    join([plain("gata", "gatu"), strid]),
  ])
  var topics = Habit.all.map(habit => Topic.habit(habit))
  for id, _ in glossary.nouns { topics += Skill.all.map(skill => Topic.part(id, skill)) }
  for compound in glossary.compounds {
    for exercise in Exercise.all {
      var progress = Progress()
      progress.add(right_answer(compound).mark(glossary, Question { exercise, compound }))
      offered =
        topics.filter(topic => practices(compound, topic) and exercises_for(topic).has(exercise))
      expect offered == topics.filter(topic => progress.record(topic).right == 1)
    }
  }
}
