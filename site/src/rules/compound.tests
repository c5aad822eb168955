import ./words { bonus, drake, egg, join, plain, skaft, strid, ticked, xp, yxa }

fn link(word: Str, form: Str) -> Link { Link { noun: plain(word, form), form } }

test "a compound is spelled from its joining forms, and takes its last part's article" {
  expect join([drake, egg]).name() == "ett drakägg"
  expect join([egg, drake]).name() == "en äggdrake"
  expect join([strid, yxa, skaft]).name() == "ett stridsyxskaft"
}

test "a ticked noun has a hyphen after it, unless it comes last" {
  expect join([xp, bonus]).name() == "en xp-bonus"
  expect join([strid, xp]).name() == "en stridsxp"
  expect join([drake, xp, ticked(strid), xp]).pieces() == ["drak", "xp-", "strids-", "xp"]
}

test "a joining form is described by how it differs from its noun" {
  expect link("eld", "eld").change_to_explain() == :stays
  expect link("is", "is").change_to_explain() == :stays
  expect link("strid", "strids").change_to_explain() == :adds_s
  expect link("drake", "drak").change_to_explain() == :loses_vowel
  expect link("gata", "gatu").change_to_explain() == :other
  expect link("troll", "trol").change_to_explain() == :other
}

test "a form that swaps its vowel for an s counts for the habits of both changes" {
  expect Change.all.filter(change => link("arbete", "arbets").counts_for_habits_as(change))
    == [:adds_s, :loses_vowel, :other]
  expect Change.all.filter(change => link("strid", "strids").counts_for_habits_as(change))
    == [:adds_s]
}

fn names(word: Str, form: Str) -> List<Change> {
  Change.all.filter(change => link(word, form).is_marked_right_as(change))
}

test "a vowel and an s are an added s only if there's one vowel, after the whole noun" {
  expect names("dryck", each("dryckes", "dryckås")) == [:adds_s, :other]
  expect names("sjö", "sjöes") == [:adds_s, :other]
  expect names("dryck", each("drycke", "dryckens", "dryckees", "dryckts", "dryces")) == [:other]
}

test "a vowel and a consonant are a lost vowel only if the consonant was doubled" {
  expect names(each("timme", "timmå"), "tim") == [:loses_vowel, :other]
  expect names("kassa", "kas") == [:loses_vowel, :other]
  expect names(each("timpe", "timm", "timmer", "tomme"), "tim") == [:other]
  expect names("timme", each("ti", "tims")) == [:other]
  expect names("zooa", "zo") == [:other]
}

test "three of one consonant are noticed, but two aren't" {
  expect join([plain("troll", "troll"), plain("lykta", "lykt")]).has_triple_consonant()
  expect not join([plain("troll", "trol"), plain("lykta", "lykt")]).has_triple_consonant()
}

test "a triple is noticed at either end of a word, unless it's of a vowel" {
  expect join([plain("s", "s"), plain("ssa", "ssa")]).has_triple_consonant()
  expect join([plain("ess", "ess"), plain("s", "s")]).has_triple_consonant()
  expect not join([plain("zoo", "zoo"), plain("orm", "orm")]).has_triple_consonant()
}
