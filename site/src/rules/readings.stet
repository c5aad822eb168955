// The ways that the glossary's nouns spell a whole word. Unlike a learner's split, a reading is
// made of nouns alone, so approving a compound never gives another word more of them.
import ./compound { Compound, Link }
import ./glossary { Glossary }
import ./noun { Noun }
import ./term { Term }

// A glossary's forms and nouns by their letters, so that thousands of terms can be read at once.
pub type Lexicon {
  links: Map<List<u8>, List<Link>> = Map(),
  nouns: Map<List<u8>, List<Noun>> = Map(),
  longest_form: Int = 0,
}

pub fn Lexicon.new(glossary: Glossary) -> Lexicon {
  var lexicon = Lexicon {}
  for _, noun in glossary.nouns { lexicon.add(noun) }
  lexicon
}

fn Lexicon.add(edit self, noun: Noun) {
  @nouns.get_or_insert(noun.word.bytes, []).push(noun)
  for form in noun.forms {
    @longest_form = max(@longest_form, form.size)
    @links.get_or_insert(form.bytes, []).push(Link { noun, form })
  }
}

pub fn Lexicon.has_word(self, word: [u8]) -> Bool { @nouns.has(word) }

// The term's readings that its article leaves, with the fewest parts first. There can be millions,
// so only the first `limit` are found.
pub fn Lexicon.readings(self, term: Term, limit: Size) -> List<Compound> {
  word = term.spelling.bytes
  fronts = @fronts(word, limit)
  var found = List<Compound>()
  for start in reverse 1..word.size {
    nouns = @nouns.get(word[start..]) else continue
    for last in nouns {
      if term.article is some(article) and article != last.gender { continue }
      for links in fronts[start] { found.push(Compound { links, last, english: term.english }) }
    }
  }

  found.sort_by(reading => reading.links.size)
  found.truncate(limit)
  found
}

// This one may be a reading that the term's article rules out.
pub fn Lexicon.shortest_reading(self, term: Term) -> Compound? {
  @readings(Term { ..term, article: none }, 1).first()
}

// The joining forms that spell a beginning of a word.
type Front = List<Link>

// For each beginning of the word, by its size, the `limit` fronts that have the fewest parts.
fn Lexicon.fronts(self, word: [u8], limit: Size) -> List<List<Front>> {
  var fronts: List<List<Front>> = [[[]]]
  for end in 1..word.size { fronts.push(@next_fronts(word[..end], fronts, limit)) }
  fronts
}

fn Lexicon.next_fronts(self, beginning: [u8], shorter: [List<Front>], limit: Size) -> List<Front> {
  var found = List<Front>()
  for start in max(0, beginning.size - @longest_form)..beginning.size {
    if shorter[start].is_empty() { continue }
    links = @links.get(beginning[start..]) else continue
    for link in links {
      for front in shorter[start] { found.push(front + [link]) }
    }
  }

  found.sort_by(front => front.size)
  found.truncate(limit)
  found
}

// Of the beginnings that joining forms spell. It's neither empty nor the whole word.
pub fn Lexicon.end_of_longest_beginning(self, word: [u8]) -> Int? {
  fronts = @fronts(word, 1)
  for end in reverse 1..word.size {
    if not fronts[end].is_empty() { return end }
  }

  none
}

// Of the endings that a noun spells, alone or after joining forms. It isn't the whole word.
pub fn Lexicon.start_of_longest_ending(self, word: [u8]) -> Int? {
  var starts = List<Int>()
  for start in reverse 1..word.size {
    leads_to_ending =
      starts.any(next => next - start <= @longest_form and @links.has(word[start..next]))
    if leads_to_ending or @has_word(word[start..]) { starts.push(start) }
  }

  starts.last()
}
