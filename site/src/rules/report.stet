// What a learner is shown of their records. Nouns that have left the glossary are left out, but
// their records are kept in case they come back.
import ./glossary { Glossary }
import ./noun { Noun }
import ./progress { Progress, Record }
import ./question { practices }
import ./topic { Habit, Skill, Topic }

// `words` are the approved compounds that can bring the topic back.
pub data WeakSpot { topic: Topic, record: Record, words: List<Text> }

pub fn weak_spots(glossary: Glossary, progress: Progress) -> List<WeakSpot> {
  // All that's due is listed with its own record, unless its noun has left the glossary.
  claim every spot in result {
    spot.record == progress.record(spot.topic) and spot.record.owed > 0
  }

  claim every topic: Topic {
    if progress.record(topic).owed > 0
        and not (topic is :part(id, _) and not glossary.nouns.has(id)) {
      any spot in result { spot.topic == topic }
    }
  }

  var spots = List<WeakSpot>()
  for topic in progress.due() {
    if topic is :part(id, _) and not glossary.nouns.has(id) { continue }
    words = glossary.compounds.filter(it => practices(it, topic)).map(it => it.spelling())
    spots.push(WeakSpot { topic, record: progress.record(topic), words })
  }

  spots
}

// The most frequent comes first.
pub fn habits_shown(progress: Progress) -> List<Habit> {
  shown = Habit.all.filter(habit => progress.record(:habit(habit)).missed > 0)
  shown.sorted_by(habit => -progress.record(:habit(habit)).missed)
}

pub fn nouns_met(glossary: Glossary, progress: Progress) -> List<Noun> {
  glossary.nouns.values()
    .filter(noun => Skill.all.any(skill => progress.records.has(:part(noun.id(), skill))))
}

pub fn misses_of(noun: Noun, progress: Progress) -> Int {
  Skill.all.sum(skill => progress.record(:part(noun.id(), skill)).missed)
}
