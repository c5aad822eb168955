// What the glossary may lack, for a term that has no reading.
import extra/text_order
import ./noun { Spelling, shown_leading, swedish_order }
import ./readings { Lexicon }
import ./term { Term }

pub table Lack    | label: Str {
  noun            | "Noun"
  form            | "Joining form"
  hyphenated_form | "Hyphenated joining form"
}

// The hyphen of a hyphenated form isn't among its `letters`.
pub data Leftover { lack: Lack, letters: Spelling }

// A form has a hyphen at its end, as it does everywhere on the page.
pub fn Leftover.name(self) -> Text {
  if @lack == :noun { @letters } else { shown_leading(@letters) }
}

pub fn leftovers_of(term: Term, lexicon: Lexicon) -> List<Leftover> {
  if lexicon.shortest_reading(term) is not none { return [] }
  word = term.spelling
  var found = List<Leftover>()
  if lexicon.end_of_longest_beginning(word.bytes) is some(end) {
    found.push(Leftover { lack: :noun, letters: word.last_bytes(word.size - end) })
  }

  if lexicon.start_of_longest_ending(word.bytes) is some(start) {
    front = word.first_bytes(start)
    lack: Lack = if front.ends_with("-") { :hyphenated_form } else { :form }
    found.push(Leftover { lack, letters: front.trim_suffix("-") })
  }

  // Nouns and their forms are letters only.
  found.filter(leftover => not leftover.letters.has('-'))
}

pub data CountedLeftover { leftover: Leftover, terms: Int }

// Those that the most terms have come first, and ties are in Swedish order.
pub fn count_leftovers(terms: [Term], lexicon: Lexicon) -> List<CountedLeftover> {
  var counts = Map<Leftover, Int>()
  for term in terms {
    for leftover in leftovers_of(term, lexicon) { counts.get_or_insert(leftover, 0) += 1 }
  }

  counts
    .map((leftover, count) => CountedLeftover { leftover, terms: count })
    .sorted_by(it => (-it.terms, text_order.sort_key(swedish_order(it.leftover.name()))))
}
