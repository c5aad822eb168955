import ./glossary { Glossary }
import ./noun { Gender }
import ./sample { sample_glossary }
import ./term_model { all_fronts, all_readings, crowded_terms, term }
import ./words { crowded_glossary, plain, xp }

fn names(wanted: Term, glossary: Glossary) -> List<Text> {
  leftovers_of(wanted, Lexicon(glossary)).map(it => it.name())
}

fn counted(words: [Str]) -> List<Text> {
  count_leftovers(words.map(word => term(word)), Lexicon(sample_glossary()))
    .map(it => "{it.leftover.name()} {it.terms}")
}

test "a leftover is what the longest beginning or ending leaves" {
  sample = sample_glossary()
  expect names(term("svärdskaft"), sample) == ["kaft", "svärd-"]
  expect names(term("drakfjällshjälm"), sample) == ["hjälm"]
  expect names(term("älvstridsyxa"), sample) == ["älv-"]
  expect names(term("drakstrids"), sample) == ["strids"]
  expect names(term(each("rubin", "drak")), sample) == []
}

test "a hyphen may end a leftover form, and is never among a leftover's letters" {
  var glossary = sample_glossary()
  glossary.add_noun(xp)
  expect leftovers_of(term("hp-dryck"), Lexicon(glossary))
    == [Leftover { lack: :hyphenated_form, letters: "hp" }]
  expect names(term("xp-hjälm"), glossary) == ["hjälm"]
  expect names(term("drak-ägg"), glossary) == ["drak-"]
  expect names(term(each("e-postkarta", "xp-hp-dryck")), glossary) == []
}

test "a term lacks nothing if it has a reading that's ruled out or refused" {
  expect names(each(term("draksköld", article: Gender.ett), term("trolllykta")), sample_glossary())
    == []
}

test "a leftover is found at once beside a hundred million ways to spell the rest" {
  var glossary = sample_glossary()
  for word in ["ka", "kaka"] { glossary.add_noun(plain(word, word)) }
  expect names(term("ka".repeat(40) + "z"), glossary) == ["z"]
  expect names(term("z" + "ka".repeat(40)), glossary) == ["z-"]
}

test "the leftovers with the most terms come first, and ties are in Swedish order" {
  expect counted(["svärdskaft", "drakhjälm", "rubin", "järnhjälm"])
    == ["hjälm 2", "kaft 1", "svärd- 1"]
  expect counted(["isöga", "älvmur", "isälv", "isål", "iszon", "isö", "eldöga"])
    == ["öga 2", "zon 1", "ål 1", "älv 1", "älv- 1", "ö 1"]
  expect counted(["isidol", "isidé", "isidy"]) == ["idé 1", "idol 1", "idy 1"]
}

test "a term's leftovers are those that trying every cut finds" (seed: Int) {
  glossary = crowded_glossary(seed, has_ticks: each(false, true))
  for wanted in crowded_terms(glossary, seed) {
    word = wanted.spelling
    var noun: Text? = none, form: Text? = none
    for cut in 1..word.char_count() {
      beginning = word.first_chars(cut)
      ending = word.trim_prefix(beginning)
      if not all_fronts(glossary, beginning).is_empty() { noun = ending }
      is_spelled = glossary.nouns.any((_, it) => it.word == ending)
        or not all_readings(glossary, term(ending)).is_empty()
      if is_spelled and form is none { form = beginning }
    }

    has_reading = not all_readings(glossary, term(word)).is_empty()
    var lacking = List<(Lack, Text)>()
    if noun is some(letters) and not letters.has('-') { lacking.push((:noun, letters)) }
    if form is some(letters) {
      if not letters.has('-') { lacking.push((:form, "{letters}-")) }
      if letters.find('-') == letters.size - 1 { lacking.push((:hyphenated_form, letters)) }
    }

    expect leftovers_of(wanted, Lexicon(glossary)).map(it => (it.lack, it.name()))
      == if has_reading { [] } else { lacking }
  }
}
