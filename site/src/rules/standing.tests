import ./noun { Gender }
import ./sample { sample_glossary }
import ./term_model { all_readings, crowded_terms, is_accepted, term }
import ./words { crowded_glossary, plain }

fn standing(wanted: Term, glossary: Glossary) -> Text {
  match standing_of(wanted, glossary, Lexicon(glossary)) {
    :ready(reading) => reading.pieces().join(" + ")
    :choose => "Choose"
    :stuck(obstacle) => obstacle.message()
  }
}

fn in_sample(wanted: Term) -> Text { standing(wanted, sample_glossary()) }

fn with_ka() -> Glossary {
  var glossary = sample_glossary()
  for word in ["ka", "kaka"] { glossary.add_noun(plain(word, word)) }
  glossary
}

test "an article can settle a choice, or leave no reading" {
  expect in_sample(term("isbergstopp")) == "Choose"
  expect in_sample(term("isbergstopp", article: Gender.en)) == "is + bergs + topp"
  expect in_sample(term("draksköld", article: Gender.ett))
    == "It ends in “en sköld”, but the file gives it the other article."
  expect in_sample(term("rubin", article: Gender.ett)) == "The glossary's nouns don't spell it."
}

test "a refused reading doesn't make the other one ready" {
  expect in_sample(term("bergstopp", "Summit")) == "Choose"
}

test "a term is stuck if the glossary would refuse its reading" {
  expect in_sample(term("stridsyxa", "War Axe"))
    == "The glossary already has this compound, as “stridsyxa”."
  expect in_sample(term("bergtopp", "Mountain Peak"))
    == "The glossary already has this compound, as “bergstopp”."
  expect in_sample(term("trolllykta"))
    == "It has three of one consonant in a row, and Swedish writes only two."
}

test "a term isn't stuck until the last of its readings is taken, though only ten are shown" {
  var glossary = with_ka()
  wanted = term("ka".repeat(7))
  readings = all_readings(glossary, Term { ..wanted, english: "other" })
  expect readings.size == 21
  for reading in readings.sorted_by(it => it.links.size) {
    expect standing(wanted, glossary) == "Choose"
    glossary.approve(reading)
  }

  expect standing(wanted, glossary).starts_with("The glossary already has")
}

test "a hundred million readings aren't tried one by one" {
  long = "ka".repeat(40)
  expect standing(term(long), with_ka()) == "Choose"
  expect standing(term("{long}z"), with_ka()).ends_with("don't spell it.")
  expect standing(term("{long}trolllykta"), with_ka()).starts_with("It has three")
  expect standing(term(long, article: Gender.ett), with_ka()).starts_with("It ends in “en kaka”")
}

test "a term stands as it does when every reading is tried" (seed: Int) {
  glossary = crowded_glossary(seed, has_ticks: each(false, true))
  for wanted in crowded_terms(glossary, seed) {
    left = all_readings(glossary, wanted)
    found = standing_of(wanted, glossary, Lexicon(glossary))
    if not left.any(reading => is_accepted(glossary, reading)) {
      expect found is :stuck(_)
    } else {
      expect found == if left is [only] { Standing.ready(only) } else { Standing.choose }
    }
  }
}
