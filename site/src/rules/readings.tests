import ./noun { Gender }
import ./sample { sample_glossary }
import ./term_model { all_readings, crowded_terms, term }
import ./words { crowded_glossary, plain, xp }

fn pieces(readings: [Compound]) -> List<Text> { readings.map(it => it.pieces().join(" + ")) }

fn in_sample(wanted: Term) -> List<Text> { pieces(Lexicon(sample_glossary()).readings(wanted, 10)) }

test "the sample's nouns spell 94 of its 96 compounds in just one way" {
  sample = sample_glossary()
  lexicon = Lexicon(sample)
  expect sample.compounds.count(it => lexicon.readings(term(it.spelling(), it.english), 2) == [it])
    == 94
}

test "an approved compound gives no further reading, and a noun alone isn't one" {
  expect in_sample(term("stridsyxskaft")) == ["strids + yx + skaft"]
  expect in_sample(term(each("sköld", "drakesköld", "drakstrids"))) == []
}

test "an article rules out the readings whose last noun takes the other one" {
  expect in_sample(term("isbergstopp")) == ["is + bergs + topp", "is + berg + stopp"]
  expect in_sample(term("isbergstopp", article: Gender.en)) == ["is + bergs + topp"]
  expect in_sample(term("isbergstopp", article: Gender.ett)) == ["is + berg + stopp"]
}

test "a reading has a hyphen just where a ticked noun has a part after it" {
  var glossary = sample_glossary()
  glossary.add_noun(xp)
  lexicon = Lexicon(glossary)
  expect pieces(lexicon.readings(term("stridsxp-karta"), 10)) == ["strids + xp- + karta"]
  expect pieces(lexicon.readings(term("stridsxp"), 10)) == ["strids + xp"]
  expect lexicon.readings(term(each("xpkarta", "strids-xp", "drak-ägg")), 10) == []
}

test "the first of a hundred million readings are found at once" {
  var glossary = Glossary()
  for word in ["ka", "kaka"] { glossary.add_noun(plain(word, word)) }
  readings = Lexicon(glossary).readings(term("ka".repeat(40)), 10)
  expect readings.map(it => it.pieces().size) == [20] + List.filled(9, 21)
}

test "the readings that are found are the shortest of those that a plain search finds" (seed: Int) {
  glossary = crowded_glossary(seed, has_ticks: each(false, true))
  limit = each(1, 2, 11)
  for wanted in crowded_terms(glossary, seed) {
    found = Lexicon(glossary).readings(wanted, limit)
    all = all_readings(glossary, wanted)
    expect found.all(it => all.has(it) and found.count(other => other == it) == 1)
    expect found.map(it => it.links.size)
      == all.map(it => it.links.size).sorted()[..min(limit, all.size)]
  }
}
