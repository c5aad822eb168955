// The ways that the glossary's nouns spell a whole word. Unlike a learner's split, a reading is
// made of nouns alone, so approving a compound never gives another word more of them.
import ./compound { Compound, Link }
import ./glossary { Glossary }
import ./noun { Noun, NounId }
import ./term { Term }

spec fn is_listed(nouns: Map<NounId, Noun>, noun: Noun) -> Bool { nouns.get(noun.id()) == noun }

// Whether the links are forms of these nouns, and spell just these letters.
spec fn is_front(nouns: Map<NounId, Noun>, links: [Link], letters: [u8]) -> Bool {
  links.flat_map(link => link.letters()) == letters
    and every link in links { is_listed(nouns, link.noun) }
}

// Whether the compound is a reading of the term that its article leaves.
pub spec fn is_reading(nouns: Map<NounId, Noun>, term: Term, reading: Compound) -> Bool {
  reading.letters() == term.spelling.bytes
    and reading.english == term.english
    and (term.article is none or term.article == reading.last.gender)
    and is_listed(nouns, reading.last)
    and every link in reading.links { is_listed(nouns, link.noun) }
}

pub spec fn is_only_reading(nouns: Map<NounId, Noun>, term: Term, reading: Compound) -> Bool {
  is_reading(nouns, term, reading)
    and every other: Compound { other == reading or not is_reading(nouns, term, other) }
}

// A glossary's forms and nouns by their letters, so that thousands of terms can be read at once.
// A ticked noun's forms go by their hyphen too.
pub type Lexicon {
  pub readonly nouns: Map<NounId, Noun> = Map(),
  by_form: Map<List<u8>, List<Link>> = Map(),
  by_word: Map<List<u8>, List<Noun>> = Map(),
  longest_form: Int = 0,
}
  claim every word, found in @by_word {
    every noun in found { noun.word.bytes == word and is_listed(@nouns, noun) }
  }
  claim every _, noun in @nouns {
    @by_word.get(noun.word.bytes) is some(found) and found.has(noun)
  }
  claim every form, found in @by_form {
    every link in found { link.letters() == form and is_listed(@nouns, link.noun) }
  }
  claim every link: Link {
    if is_listed(@nouns, link.noun) {
      link.letters().size <= @longest_form
        and @by_form.get(link.letters()) is some(found)
        and found.has(link)
    }
  }

pub fn Lexicon.new(glossary: Glossary) -> Lexicon {
  claim result.nouns == glossary.nouns

  var lexicon = Lexicon {}
  for _, noun in glossary.nouns {
    invariant every id: NounId {
      lexicon.nouns.get(id) == if _rest.has(id) { none } else { glossary.nouns.get(id) }
    }

    lexicon.add(noun)
  }

  lexicon
}

fn Lexicon.add(edit self, noun: Noun) {
  proved require not @nouns.has(noun.id())
  claim @nouns.get(noun.id()) == noun
  claim every id: NounId { id == noun.id() or @nouns.get(id) == (old @nouns).get(id) }

  @nouns[noun.id()] = noun
  @by_word.get_or_insert(noun.word.bytes, []).push(noun)
  for at, form in noun.forms {
    invariant every link: Link {
      if is_listed(old @nouns, link.noun)
          or (link.noun == noun and noun.forms[..at].has(link.form)) {
        link.letters().size <= @longest_form
          and @by_form.get(link.letters()) is some(found)
          and found.has(link)
      }
    }

    piece = form + noun.joiner()
    @longest_form = max(@longest_form, piece.size)
    @by_form.get_or_insert(piece.bytes, []).push(Link { noun, form })
  }
}

pub fn Lexicon.has_word(self, word: [u8]) -> Bool { @by_word.has(word) }

// The term's readings that its article leaves, with the fewest parts first. There can be millions,
// so only the first `limit` are found.
pub fn Lexicon.readings(self, term: Term, limit: Size) -> List<Compound> {
  claim every reading in result { is_reading(@nouns, term, reading) }
  claim result.size <= limit
  claim every i in 1..result.size { result[i - 1].links.size <= result[i].links.size }

  // No reading is overlooked.
  claim every reading: Compound {
    if is_reading(@nouns, term, reading) { result.has(reading) or result.size == limit }
  }

  word = term.spelling.bytes
  fronts = @fronts(word, limit)
  var found = List<Compound>()
  for start in reverse 1..word.size {
    invariant every reading in found { is_reading(@nouns, term, reading) }
    invariant found.size >= limit or every reading: Compound {
      if is_reading(@nouns, term, reading) and word.size - reading.last.word.size >= start {
        found.has(reading)
      }
    }

    found.append(@readings_cut_at(term, start, fronts[start]))
  }

  found.sort_by(reading => reading.links.size)
  found.truncate(limit)
  found
}

// The readings that begin with one of these fronts, and whose last noun begins at `start`.
fn Lexicon.readings_cut_at(self, term: Term, start: Int, fronts: [Front]) -> List<Compound> {
  proved require 0 < start < term.spelling.size
  proved require every front in fronts { is_front(@nouns, front, term.spelling.bytes[..start]) }
  claim every reading in result { is_reading(@nouns, term, reading) }
  claim every reading: Compound {
    if is_reading(@nouns, term, reading) and term.spelling.size - reading.last.word.size == start {
      is_front(@nouns, reading.links, term.spelling.bytes[..start])
        and result.size >= fronts.size
        and (result.has(reading) or not fronts.has(reading.links))
    }
  }

  word = term.spelling.bytes
  prove every reading: Compound {
    if is_reading(@nouns, term, reading) and word.size - reading.last.word.size == start {
      reading.last.word.bytes == word[start..]
        and is_front(@nouns, reading.links, word[..start])
        and @by_word.get(word[start..]) is some(spelled)
        and spelled.has(reading.last)
    }
  }

  nouns = @by_word.get(word[start..]) else return []
  allowed = nouns.filter(noun => term.article is none or term.article == noun.gender)
  completed(fronts, allowed, term.english)
}

// Each of the fronts, ended by each of the nouns.
fn completed(fronts: [Front], nouns: [Noun], english: Str) -> List<Compound> {
  proved require every front in fronts { front.size > 0 }
  claim nouns.is_empty() or result.size >= fronts.size
  claim every whole: Compound {
    result.has(whole)
      == (fronts.has(whole.links) and nouns.has(whole.last) and whole.english == english)
  }

  nouns.flat_map(last => fronts.map(links => Compound { links, last, english }))
}

// This one may be a reading that the term's article rules out.
pub fn Lexicon.shortest_reading(self, term: Term) -> Compound? {
  @readings(Term { ..term, article: none }, 1).first()
}

// The joining forms that spell a beginning of a word.
type Front = List<Link>

// Whether `found` has only fronts of these letters, and either all of them or `limit` of them.
spec fn are_fronts(nouns: Map<NounId, Noun>, found: [Front], letters: [u8], limit: Int) -> Bool {
  (every front in found { is_front(nouns, front, letters) }) and every front: Front {
    if is_front(nouns, front, letters) { found.has(front) or found.size >= limit }
  }
}

// For each beginning of the word, by its size, the `limit` fronts that have the fewest parts.
fn Lexicon.fronts(self, word: [u8], limit: Size) -> List<List<Front>> {
  claim result.size == max(1, word.size)
  claim every end, found in result { are_fronts(@nouns, found, word[..end], limit) }

  var fronts: List<List<Front>> = [[[]]]
  for end in 1..word.size { fronts.push(@next_fronts(word[..end], fronts, limit)) }
  fronts
}

fn Lexicon.next_fronts(self, beginning: [u8], shorter: [List<Front>], limit: Size) -> List<Front> {
  proved require shorter.size == beginning.size > 0
  proved require every end, fronts in shorter {
    are_fronts(@nouns, fronts, beginning[..end], limit)
  }

  claim are_fronts(@nouns, result, beginning, limit)

  prove every front: Front {
    if is_front(@nouns, front, beginning) { splits_at_last(@nouns, front, beginning) }
  }

  var found = List<Front>()
  for start in max(0, beginning.size - @longest_form)..beginning.size {
    invariant every front in found { is_front(@nouns, front, beginning) }
    invariant found.size >= limit or every front: Front {
      if is_front(@nouns, front, beginning) and last_cut(front, beginning) < start {
        found.has(front)
      }
    }

    if shorter[start].is_empty() { continue }
    links = @by_form.get(beginning[start..]) else continue
    found.append(lengthened(shorter[start], links))
  }

  found.sort_by(front => front.size)
  found.truncate(limit)
  found
}

// Each of the fronts, followed by each of the links.
fn lengthened(fronts: [Front], links: [Link]) -> List<Front> {
  claim links.is_empty() or result.size >= fronts.size
  claim every whole: Front {
    result.has(whole)
      == (whole.size > 0
        and links.has(whole[whole.size - 1])
        and any front in fronts { front == whole[..whole.size - 1] })
  }

  links.flat_map(link => fronts.map(front => front + [link]))
}

// Where a front's last form begins.
spec fn last_cut(front: [Link], letters: [u8]) -> Int {
  letters.size - (if front.last() is some(link) { link.letters().size } else { 0 })
}

// Whether the front is a shorter one, and then a form that spells the rest.
spec fn splits_at_last(nouns: Map<NounId, Noun>, front: [Link], letters: [u8]) -> Bool {
  cut = last_cut(front, letters)
  front.size > 0
    and 0 <= cut < letters.size
    and front[front.size - 1].letters() == letters[cut..]
    and is_front(nouns, front[..front.size - 1], letters[..cut])
}

// Of the beginnings that joining forms spell. It's neither empty nor the whole word.
pub fn Lexicon.end_of_longest_beginning(self, word: [u8]) -> Int? {
  fronts = @fronts(word, 1)
  for end in reverse 1..word.size {
    if not fronts[end].is_empty() { return end }
  }

  none
}

// Of the endings that a noun spells, alone or after joining forms. It isn't the whole word.
pub fn Lexicon.start_of_longest_ending(self, word: [u8]) -> Int? {
  var starts = List<Int>()
  for start in reverse 1..word.size {
    leads_to_ending =
      starts.any(next => next - start <= @longest_form and @by_form.has(word[start..next]))
    if leads_to_ending or @has_word(word[start..]) { starts.push(start) }
  }

  starts.last()
}
