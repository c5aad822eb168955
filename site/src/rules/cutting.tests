import ./compound { joined }
import ./noun { Noun }
import ./sample { sample_glossary }
import ./splits { attach_linking_letters, cut_at }
import ./words { bonus, drake, glossary_of, join, plain, skaft, strid, ticked, xp, yxa }

fn mark_in(glossary: Glossary, split: Str, changes: [Change], article: Gender) -> Verdict {
  pieces = attach_linking_letters(glossary, split.split('|').list().map(piece => Text(piece)))
  asked =
    glossary.compounds.first_where(it => it.spelling() == joined(pieces)) else panic("not approved")
  mark_cutting(glossary, asked, Cutting { pieces, changes, article })
}

fn mark(split: Str, changes: [Change], article: Gender) -> Verdict {
  mark_in(sample_glossary(), split, changes, article)
}

fn misses(verdict: Verdict) -> List<Finding> { verdict.findings.filter(it => not it.is_right()) }

expect cut_at("örnägg", [3, 1]) == ["ö", "rn", "ägg"]
expect cut_at("örn", [0, 2, 2, 3, -1]) == ["ör", "n"]

test "both splits of an ambiguous word are accepted, each with its own article" {
  expect mark(each("glas|skål", "glass|kål"), [:stays], :en).is_right()
  expect mark("bergs|topp", [:adds_s], :en).is_right()
  expect mark("berg|stopp", [:stays], :ett).is_right()
  verdict = mark("berg|stopp", [:stays], :en)
  expect verdict.mark(:gender) == :missed and verdict.reading.last.word == "stopp"
  expect misses(verdict) == []
}

test "an approved compound may be left whole, but two nouns that aren't one may not" {
  expect mark("spök|skeppsvrak", [:loses_vowel], :ett).is_right()
  verdict = mark("spökskepps|vrak", [:adds_s], :ett)
  expect verdict.is_right() and verdict.reading.pieces() == ["spök", "skepps", "vrak"]
  glossary = glossary_of([join([strid, yxa, skaft])])
  expect misses(mark_in(glossary, "strids|yxskaft", [:adds_s], :ett)) == [:miscut(yxa)]
}

test "a linking letter may be cut out by itself, but no other letter may" {
  expect mark("strid|s|yxa", [:adds_s], :en).is_right()
  expect mark("gat|u|lykta", [:other], :en).is_right()
  expect misses(mark("dra|k|ägg", [:stays, :stays], :ett)) == [:miscut(drake)]
}

test "a wrong cut is traced to the part that it goes through, or to the stray s" {
  expect misses(mark("stri|dsyxa", [:stays], :en)) == [:miscut(strid)]
  expect misses(mark("stridsy|xa", [:stays], :en)) == [:miscut(yxa)]
  verdict = mark("strid|syxa", [:stays], :en)
  expect misses(verdict) == [:s_strayed(Link { noun: strid, form: "strids" })]
  expect verdict.mark(:link) == :unmarked and verdict.mark(:gender) == :right
}

test "naming the wrong change costs only the linking letter" {
  verdict = mark("drak|ägg", [:stays], :ett)
  expect misses(verdict) == [:change_misnamed(Link { noun: drake, form: "drak" })]
}

test "a last piece that's a noun of each gender takes either article" {
  var glossary = glossary_of([join([drake, plain("lag", "lag")])])
  glossary.add_noun(Noun { ..plain("lag", "lag"), gender: :ett })
  expect mark_in(glossary, "drak|lag", [:loses_vowel], each(Gender.en, Gender.ett)).is_right()
}

test "of all the ways to cut a word, just the supported ones pass, and each reading spells it" {
  (a, b) = (plain("a", "as"), plain("sa", "sa"))
  var glossary = glossary_of([join([a, a, b])])
  glossary.add_noun(plain("assa", "a"))
  var passed = Set<Text>()
  for bits in 1..32 {
    cuts = [1, 2, 3, 4, 5].filter(cut => (bits >> (cut - 1)) % 2 == 1)
    pieces = attach_linking_letters(glossary, cut_at("asassa", cuts))
    verdict = mark_in(glossary, pieces.join("|"), List.filled(pieces.size - 1, Change.stays), :en)
    expect verdict.reading.spelling() == "asassa"
    if verdict.mark(:split) == :right { passed.add(pieces.join("|")) }
  }

  expected: List<Text> = ["as|assa", "as|as|sa"]
  expect passed == Set.of(expected)
}

test "a piece that's a form of two nouns is read as the one that the learner describes" {
  var glossary = glossary_of([join([drake, yxa])])
  glossary.add_noun(plain("drak", "drak"))
  expect mark_in(glossary, "drak|yxa", [each(Change.stays, Change.loses_vowel)], :en).is_right()
  expect mark_in(glossary, "drak|yxa", [:adds_s], :en).reading == join([drake, yxa])
}

test "each of a long word's linking letters may be cut out" {
  expect mark("stad|s|port|s|nyckel", [:adds_s, :adds_s], :en).is_right()
}

test "of two nouns that join alike, the one that was asked gets the credit" {
  (law, team) = (plain("lag", "lag"), Noun { ..plain("lag", "lag"), gender: :ett })
  glossary = glossary_of([join([law, drake]), join([team, yxa])])
  expect mark_in(glossary, "lag|drake", [:stays], :en).findings.has(:cut_out(law))
  expect mark_in(glossary, "lag|yxa", [:stays], :en).findings.has(:cut_out(team))
}

test "a cut that's left out isn't blamed on an approved compound that was left whole" {
  glossary = glossary_of([join([drake, strid, yxa, skaft]), join([drake, strid])])
  expect misses(mark_in(glossary, "drakstrids|yxskaft", [:adds_s], :ett)) == [:miscut(yxa)]
}

test "a cut that's left out is blamed on a noun in a piece that needed it" (runs: List<(u8, u8)>) {
  nouns = [drake, strid, yxa, plain("örn", "örn"), skaft]
  asked = join(nouns)
  approved = Set.of(runs.map(((from, to)) => (Int(from) % 5, Int(to) % 6)))
  var glossary = glossary_of([asked])
  for (from, to) in approved {
    if 2 <= to - from < 5 { glossary.approve(join(nouns[from..to])) }
  }

  for bits in 1..16 {
    var pieces = List<Text>(), stuck = List<Noun>(), from = 0
    for to in 1..=5 {
      if to < 5 and (bits >> (to - 1)) % 2 == 0 { continue }
      pieces.push(joined(asked.pieces()[from..to]))
      if to - from > 1 and not approved.has((from, to)) { stuck += nouns[from..to] }
      from = to
    }

    changes = List.filled(pieces.size - 1, Change.stays)
    blamed = misses(mark_cutting(glossary, asked, Cutting { pieces, changes, article: :ett }))
    if not stuck.is_empty() { expect blamed is [:miscut(noun)] and stuck.has(noun) }
  }
}

// The changes that make a cut wholly right. Each of the others must cost just the linking letter.
fn right_changes(split: Str, article: Gender) -> List<Change> {
  for change in Change.all {
    expect misses(mark(split, [change], article)) is [] | [:change_misnamed(_)]
  }

  Change.all.filter(change => mark(split, [change], article).is_right())
}

test "a noun that drops its vowel and half of a doubled consonant loses a vowel" {
  expect right_changes(each("tim|glas", "grot|troll"), :ett) == [:loses_vowel, :other]
}

test "a noun that adds a vowel and an s adds an s" {
  expect right_changes("dryckes|horn", :ett) == [:adds_s, :other]
}

test "a noun that swaps its vowel for another doesn't lose one" {
  expect right_changes("gatu|lykta", :en) == [:other]
}

test "a join's second name counts for the noun that it's true of" {
  (hour, other) = (plain("timme", "tim"), plain("tim", "tim"))
  var glossary = glossary_of([join([other, yxa])])
  glossary.add_noun(hour)
  verdict = mark_in(glossary, "tim|yxa", [:loses_vowel], :en)
  expect verdict.is_right() and verdict.findings.has(:cut_out(hour))
}

test "a cut before the s of dryckes is traced to the noun, and not to a habit" {
  expect mark("drycke|shorn", [:adds_s], :ett).missed_topics()
    == [:part(plain("dryck", "dryckes").id(), :split)]
}

test "linking letters may be cut out together, after a noun or an approved compound" {
  expect mark("dryck|es|horn", [:adds_s], :ett).is_right()
  drink = plain("dryck", "dryckes")
  glossary = glossary_of([join([strid, drink]), join([strid, drink, yxa])])
  expect mark_in(glossary, "stridsdryck|es|yxa", [:adds_s], :en).is_right()
  expect mark_in(glossary, "strid|s|dryck|es|yxa", [:adds_s, :other], :en).is_right()
}

test "linking letters that take some of their noun with them miss its edges" {
  (split, article, word) =
    each(("dryc|kes|horn", Gender.ett, "dryck"), ("stri|ds|yxa", Gender.en, "strid"))
  expect misses(mark(split, [:stays, :stays], article)) is [:miscut(noun)] and noun.word == word
}

// The sample, and made-up ett words that join as they are.
fn sample_with(words: [Str]) -> Glossary {
  var glossary = sample_glossary()
  for word in words {
    glossary.add_noun(Noun { ..plain(word, word), gender: :ett })
  }

  glossary
}

test "linking letters that are also a noun stay a piece only if that split is supported" {
  verdict = mark_in(sample_with(["es", "dryck"]), "dryck|es|horn", [:stays, :stays], :ett)
  expect verdict.is_right() and verdict.reading.pieces() == ["dryck", "es", "horn"]
  expect mark_in(sample_with([each("es", "dryck")]), "dryck|es|horn", [:adds_s], :ett)
    == mark("dryckes|horn", [:adds_s], :ett)
}

test "a split that only needs its lone letter put back keeps its other pieces" {
  (drink, ace) =
    (Noun { ..plain("dryck", "dryck"), forms: ["dryck", "dryckes"] }, plain("es", "ess"))
  asked = join([drink, ace, yxa])
  verdict = mark_in(glossary_of([asked]), "dryck|es|s|yxa", [:stays, :adds_s], :en)
  expect verdict.is_right() and verdict.reading == asked
}

test "a lone letter joins a piece that was put back together as it would one that wasn't cut" {
  var glossary = glossary_of([join([plain("dryckes", "dryckess"), yxa])])
  glossary.add_noun(plain("dryck", "dryckes"))
  expect mark_in(glossary, each("dryckes|s|yxa", "dryck|es|s|yxa"), [:adds_s], :en).is_right()
}

test "several letters are only put back if they're all that's added, and the noun is whole" {
  (eye, rose) = (plain("öga", "ögon"), plain("ros", "rosens"))
  glossary = glossary_of([join([eye, yxa]), join([rose, yxa])])
  expect misses(mark_in(glossary, "ög|on|yxa", [:stays, :stays], :en)) == [:miscut(eye)]
  expect misses(mark_in(glossary, each("ros|en|syxa", "rose|ns|yxa"), [:stays, :stays], :en))
    == [:miscut(rose)]
  expect mark("dryck|e|s|horn", [:stays, :stays, :stays], :ett).mark(:split) == :missed
}

test "two nouns of one word that join alike each get the credit for their own piece" {
  asked = join([plain("lag", "lag"), Noun { ..plain("lag", "lag"), gender: :ett }, yxa])
  expect mark_in(glossary_of([asked]), "lag|lag|yxa", [:stays, :stays], :en).reading == asked
}

fn mark_hyphenated(split: Str, changes: [Change]) -> Verdict {
  glossary = glossary_of([
    join([xp, bonus]),
    join([drake, xp]),
    join([drake, xp, bonus]),
    join([ticked(strid), yxa]),
    join([ticked(plain("gata", "gatu")), yxa]),
    join([ticked(plain("dryck", "dryckes")), yxa]),
  ])
  mark_in(glossary, split, changes, :en)
}

test "a join is named as it would be without its hyphen, or as another change" {
  (split, name) = each(("xp-|bonus", Change.stays), ("strids-|yxa", Change.adds_s))
  for change in Change.all {
    verdict = mark_hyphenated(split, [change])
    expect verdict.is_right() == (change == name or change == :other)
    expect misses(verdict) is [] | [:change_misnamed(_)]
  }
}

test "a cut before the hyphen is traced to its noun, and only one before an s to the habit" {
  expect mark_hyphenated("xp|-bonus", [:stays]).missed_topics() == [:part(xp.id(), :split)]
  expect mark_hyphenated("strids|-yxa", [:adds_s]).missed_topics() == [:part(strid.id(), :split)]
  expect mark_hyphenated("strid|s-yxa", [:stays]).missed_topics() == [:habit(:stray_s)]
}

test "a hyphen may be cut out, by itself or with other linking letters" {
  split = each(
    "xp|-|bonus",
    "strids|-|yxa",
    "strid|s-|yxa",
    "strid|s|-|yxa",
    "gat|u-|yxa",
    "dryck|es|-|yxa",
  )
  expect mark_hyphenated(split, [:other]).is_right()
  expect misses(mark_hyphenated("x|p-|bonus", [:stays, :stays])) == [:miscut(xp)]
}

test "an approved compound that's left whole keeps its hyphen, and joins as its last part does" {
  expect mark_hyphenated("drak|xp-bonus", [:loses_vowel]).is_right()
  expect mark_hyphenated("drakxp-|bonus", [each(Change.stays, Change.other)]).is_right()
  expect mark_hyphenated("drakxp|-bonus", [:stays]).missed_topics() == [:part(xp.id(), :split)]
}
