// The terms that wait for the team's approval. They're kept apart from the glossary, so that
// neither the drill nor an export can see them.
import json { Json }
import unicode
import ./compound { Compound }
import ./glossary { Glossary }
import ./readings { Lexicon }
import ./term { Term }

// A place is never given out twice, so a term can go back to its own, whatever has left since.
pub data WaitingTerm { place: Int, term: Term }
pub WaitingTerm is Json

pub type WaitingList { pub readonly entries: List<WaitingTerm>, next_place: Int }
pub WaitingList is Json

pub fn WaitingList.new() -> WaitingList { WaitingList { entries: [], next_place: 0 } }

pub fn WaitingList.terms(self) -> List<Term> { @entries.map(entry => entry.term) }

// What became of a file's terms.
pub data Tally { waiting: Int = 0, known: Int = 0, repeats: Int = 0 }

pub fn WaitingList.add(edit self, terms: [Term], glossary: Glossary) -> Tally {
  known = Known(glossary)
  var names = @names(), tally = Tally {}
  for term in terms {
    if known.has(term) {
      tally.known += 1
    } else if names.add(name_of(term)) {
      @entries.push(WaitingTerm { place: @next_place, term })
      @next_place += 1
      tally.waiting += 1
    } else {
      tally.repeats += 1
    }
  }

  tally
}

pub fn WaitingList.without_known(take self, glossary: Glossary) -> WaitingList {
  if @entries.is_empty() { return self }
  known = Known(glossary)
  @entries.retain(entry => not known.has(entry.term))
  self
}

// The entries that these compounds would make known.
pub fn WaitingList.approved_as(self, compounds: [Compound]) -> List<WaitingTerm> {
  names = names_of(compounds)
  @entries.filter(entry => names.has(name_of(entry.term)))
}

// Returns what left the list, which is nothing if the term had gone already.
pub fn WaitingList.dismiss(edit self, term: Term) -> List<WaitingTerm> {
  gone = @entries.filter(entry => entry.term == term)
  @entries.retain(entry => entry.term != term)
  gone
}

// A term that has been imported again meanwhile stays as it is now.
pub fn WaitingList.put_back(edit self, gone: [WaitingTerm]) {
  names = @names()
  @entries.extend(gone.filter(entry => not names.has(name_of(entry.term))))
  @entries.sort_by(entry => entry.place)
}

fn WaitingList.names(self) -> Set<Name> { Set.of(@entries.map(entry => name_of(entry.term))) }

// What tells terms apart. A spelling has already lost its capitals.
data Name { spelling: Text, english: Text }

fn name(spelling: Str, english: Str) -> Name {
  Name { spelling, english: unicode.name_key(english) }
}

fn name_of(term: Term) -> Name { name(term.spelling, term.english) }

fn names_of(compounds: [Compound]) -> Set<Name> {
  Set.of(compounds.map(it => name(it.spelling(), it.english)))
}

// The terms that a glossary already has.
type Known { compounds: Set<Name>, lexicon: Lexicon }

fn Known.new(glossary: Glossary) -> Known {
  Known { compounds: names_of(glossary.compounds), lexicon: Lexicon(glossary) }
}

fn Known.has(self, term: Term) -> Bool {
  @compounds.has(name_of(term))
    or (@lexicon.has_word(term.spelling.bytes) and @lexicon.shortest_reading(term) is none)
}
