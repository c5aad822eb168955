// A slow, plain model of the term list's rules, and terms to try it on.
import random
import ./compound { Compound, Link }
import ./glossary { Glossary }
import ./noun { Gender }
import ./term { Term }
import ./words { leading }

pub fn term(spelling: Str, english: Str = "item", article: Gender? = none) -> Term {
  Term { spelling, english, article }
}

// Terms in the letters of a crowded glossary. Some are its entries, and some are spelled alike.
pub fn crowded_terms(glossary: Glossary, seed: Int) -> List<Term> {
  var rng = random.new(seed ^ 1)
  syllables: List<Text> = ["a", "ö", "s", "as", "sa", "ös", "sö", "a", "ö", "z"]
  var spellings = glossary.compounds.map(it => it.spelling())
  for _ in 0..8 {
    spellings.push(List.filled_by(1 + rng.below(4), _ => syllables[rng.below(10)]).join(""))
  }

  if glossary.nouns.any((_, noun) => noun.joins_with_hyphen) {
    for _ in 0..6 {
      spellings.push("{syllables[rng.below(10)]}-{spellings[rng.below(spellings.size)]}")
    }
  }

  List.filled_by(12, _ => {
    term(spellings[rng.below(spellings.size)], "Item {rng.below(5)}", Gender.all.get(rng.below(5)))
  })
}

// Every run of joining forms that spells the text. An empty text has one, with no forms.
pub fn all_fronts(glossary: Glossary, text: Str) -> List<List<Link>> {
  if text.is_empty() { return [[]] }
  var found = List<List<Link>>()
  for _, noun in glossary.nouns {
    for form in noun.forms {
      rest = text.strip_prefix(leading(noun, form)) else continue
      for links in all_fronts(glossary, rest) { found.push([Link { noun, form }] + links) }
    }
  }

  found
}

pub fn all_readings(glossary: Glossary, wanted: Term) -> List<Compound> {
  var found = List<Compound>()
  for _, last in glossary.nouns {
    front = wanted.spelling.strip_suffix(last.word) else continue
    if front.is_empty() or (wanted.article else last.gender) != last.gender { continue }
    for links in all_fronts(glossary, front) {
      found.push(Compound { links, last, english: wanted.english })
    }
  }

  found
}

pub fn is_accepted(take glossary: Glossary, reading: Compound) -> Bool {
  glossary.approve(reading) catch _ { return false }
  true
}

pub fn is_repeat(earlier: [Term], wanted: Term) -> Bool {
  earlier.any(
    it => it.spelling == wanted.spelling
      and it.english.lower_ascii() == wanted.english.lower_ascii()
  )
}

pub fn is_known(glossary: Glossary, wanted: Term) -> Bool {
  is_repeat(glossary.compounds.map(it => term(it.spelling(), it.english)), wanted)
    or (all_readings(glossary, term(wanted.spelling)).is_empty()
      and glossary.nouns.any((_, noun) => noun.word == wanted.spelling))
}
