// Tells whether a learner wrote the right nouns in the wrong order, as English often has them.
import ./noun { Noun, is_hyphen }

// Whether `written` is just these nouns, each whole or in one of its forms, but not in this order.
pub fn is_out_of_order(nouns: [Noun], written: Str) -> Bool {
  answer = without_gaps(written)
  answer.reads_as(nouns, in_any_order: true) and not answer.reads_as(nouns, in_any_order: false)
}

// `av_starts` are the places in `letters` where "av" (of) was written as a word of its own.
data Answer { letters: Text = "", av_starts: List<Int> = [] }

fn without_gaps(written: Str) -> Answer {
  var answer = Answer {}
  for word in written.char_list().split_where(letter => letter.is_space() or is_hyphen(letter)) {
    if word is ['a', 'v'] { answer.av_starts.push(answer.letters.size) }
    for letter in word { answer.letters.push_char(letter) }
  }

  answer
}

// A way to read the letters before `at`, which leaves the nouns that are `unused`.
data Attempt { at: Int, unused: List<Noun> }

fn Answer.reads_as(self, nouns: [Noun], in_any_order: Bool) -> Bool {
  // Attempts that end alike are kept once, or a word that repeats a noun would multiply them.
  var attempts = Set.of([Attempt { at: 0, unused: nouns }])
  for _ in nouns {
    var longer = Set<Attempt>()
    for attempt in attempts {
      for i, noun in attempt.unused {
        if (i > 0 and not in_any_order) or attempt.unused[..i].has(noun) { continue }
        for at in @ends_of(noun, attempt.at) {
          longer.add(Attempt { at, unused: attempt.unused[..i] + attempt.unused[i + 1..] })
        }
      }
    }

    attempts = longer
  }

  attempts.any(attempt => attempt.at == @letters.size)
}

// Where the noun may end, if it's the next one from `at`. Any but the first may have "av" before
// it.
fn Answer.ends_of(self, noun: Noun, at: Int) -> List<Int> {
  starts: List<Int> = if at > 0 and @av_starts.has(at) { [at, at + "av".size] } else { [at] }
  shapes = [noun.word] + noun.forms
  var ends = List<Int>()
  for start in starts {
    for shape in shapes {
      if @letters.bytes[start..].starts_with(shape) { ends.push(start + shape.size) }
    }
  }

  ends
}
