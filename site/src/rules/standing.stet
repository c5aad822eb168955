// Whether a waiting term is ready, needs a choice or is stuck.
import ./compound { Compound }
import ./glossary { Glossary, Refusal, fits }
import ./noun { Noun }
import ./readings { Lexicon, is_only_reading, is_reading }
import ./term { Term }

pub type Standing = ready(Compound) | choose | stuck(Obstacle)

// `other_article` has the last noun of the shortest reading that the article ruled out.
pub type Obstacle = no_reading | other_article(last: Noun) | refused(Refusal)

pub fn Obstacle.message(self) -> Text {
  match self {
    :no_reading => "The glossary's nouns don't spell it."
    :other_article(last) => "It ends in “{last.name()}”, but the file gives it the other article."
    // The glossary's advice, to list a shorter form, wouldn't change how a term is spelled.
    :refused(:triple_consonant(_)) =>
      "It has three of one consonant in a row, and Swedish writes only two."
    :refused(refusal) => refusal.message()
  }
}

pub fn standing_of(term: Term, glossary: Glossary, lexicon: Lexicon) -> Standing {
  claim if result is :ready(only) {
    is_only_reading(lexicon.nouns, term, only) and fits(only, glossary.nouns, glossary.compounds)
  }

  claim if result is :choose {
    any reading: Compound {
      is_reading(lexicon.nouns, term, reading) and fits(reading, glossary.nouns, glossary.compounds)
    }
  }

  // A term is never called stuck while any reading of it could be approved, shown or not.
  claim every reading: Compound {
    if result is :stuck(_)
        and is_reading(lexicon.nouns, term, reading)
        and reading.has_triple_consonant() returns _ {
      not fits(reading, glossary.nouns, glossary.compounds)
    }
  }

  // Two readings usually settle it. More are needed only while all that were found are refused.
  var limit: Size = 2
  loop {
    readings = lexicon.readings(term, limit)
    first = readings.first() else return :stuck(why_none_is_left(term, lexicon))
    refusal = glossary.refusal_of(first) else {
      return if readings.size == 1 { :ready(first) } else { :choose }
    }

    if readings.any(reading => glossary.refusal_of(reading) is none) { return :choose }

    // The readings are all spelled alike, so a triple consonant is in every one.
    if readings.size < limit or first.has_triple_consonant() { return :stuck(:refused(refusal)) }
    limit *= 2
  }
}

fn why_none_is_left(term: Term, lexicon: Lexicon) -> Obstacle {
  ruled_out = lexicon.shortest_reading(term) else return :no_reading
  :other_article(ruled_out.last)
}
