import ./words {
  bonus, crowded_glossary, drake, egg, glossary_of, join, plain, strid, ticked, xp, yxa,
}

fn names(glossary: Glossary) -> List<Text> { glossary.compounds.map(compound => compound.name()) }

fn eggs() -> Glossary { glossary_of([join([drake, egg]), join([egg, yxa])]) }

test "a word can be entered once for each gender" {
  var glossary = eggs()
  expect glossary.add_noun(Noun { ..drake, english: "kite" }) fails :noun_exists("en drake")
  glossary.add_noun(Noun { ..drake, gender: :ett })
  expect glossary.nouns.size == 4
}

test "a compound is refused if its noun isn't in the glossary, or it has a triple consonant" {
  var glossary = eggs()
  expect glossary.approve(join([strid, yxa])) fails :out_of_date
  glossary.add_noun(plain("gula", "gul"))
  expect glossary.approve(join([egg, plain("gula", "gul")])) fails :triple_consonant("ägggula")
}

test "the same nouns join in a second way only for a second meaning" {
  var glossary = eggs()
  with_s = Compound { links: [Link { noun: egg, form: "äggs" }], last: yxa, english: "item" }
  expect glossary.approve(join([egg, yxa], english: "other")) fails :compound_exists("äggyxa")
  expect glossary.approve(with_s) fails :compound_exists("äggyxa")
  glossary.approve(Compound { ..with_s, english: "other" })
  expect names(glossary) == ["ett drakägg", "en äggyxa", "en äggsyxa"]
}

test "capitals don't make a second meaning" {
  var glossary = eggs()
  with_s = Compound { links: [Link { noun: egg, form: "äggs" }], last: yxa, english: "Item" }
  expect glossary.approve(with_s) fails :compound_exists("äggyxa")
}

test "a noun can be removed once no compound uses it" {
  var glossary = eggs()
  expect glossary.remove_noun(drake.id()) fails :noun_in_use("drakägg")
  glossary.withdraw(join([drake, egg]))
  glossary.remove_noun(drake.id())
  expect glossary.nouns.values() == [egg, yxa]
}

test "compounds follow a corrected gender, word or form" {
  var glossary = eggs()
  glossary.change_noun(egg, Noun { ..egg, gender: :en, word: "egg", forms: ["äggs", "egg"] })
  expect names(glossary) == ["en drakegg", "en eggyxa"]
}

test "a form that's in use isn't replaced by a guess" {
  var glossary = eggs()
  expect glossary.change_noun(egg, Noun { ..egg, forms: ["äggs"] }) fails :form_in_use(
    "ägg",
    "äggyxa",
  )
  expect glossary.change_noun(egg, Noun { ..egg, forms: ["ägge"] }) fails :form_in_use("ägg", _)
  expect glossary.change_noun(drake, Noun { ..drake, forms: ["a", "b"] }) fails :form_in_use(
    "drak",
    _,
  )
}

test "a change to an entry that has changed meanwhile is refused" {
  var glossary = eggs()
  glossary.change_noun(drake, Noun { ..drake, english: "kite" })
  expect glossary.change_noun(drake, Noun { ..drake, english: "wyrm" }) fails :out_of_date
  expect glossary.change_compound(join([drake, egg]), join([yxa, egg])) fails :out_of_date
}

test "a changed compound keeps its place" {
  var glossary = eggs()
  glossary.change_compound(join([drake, egg]), join([yxa, egg]))
  expect names(glossary) == ["ett yxägg", "en äggyxa"]
}

test "a saved glossary isn't loaded if a compound has a form that its noun doesn't list" {
  saved = json.encode(eggs())
  expect json.try_decode<Glossary>(saved) == eggs()
  expect json.try_decode<Glossary>(saved.replace(`"form":"drak"`, `"form":"draks"`)) is none
}

test "a noun can be corrected wherever it stands, and however often it's in a word" {
  compounds = [join([strid, strid, yxa]), join([yxa, strid]), join([drake, egg])]
  var glossary = glossary_of(compounds)
  war = Noun { gender: :ett, word: "krig", forms: ["krigs"], english: "war" }
  glossary.change_noun(strid, war)
  expect names(glossary) == ["en krigskrigsyxa", "ett yxkrig", "ett drakägg"]
  expect glossary.nouns.values() == [war, yxa, drake, egg]
  glossary.change_noun(war, war)
  glossary.change_noun(war, strid)
  expect glossary == glossary_of(compounds)
}

test "a correction can't overwrite another noun, or spoil a compound" {
  var glossary = eggs()
  expect glossary.change_noun(drake, Noun { ..drake, word: "yxa" }) fails :noun_exists("en yxa")
  expect glossary.change_noun(yxa, plain("gula", "gul")) fails :triple_consonant("ägggula")
}

test "a compound that's put back has followed its noun, as if it had stayed" (seed: Int) {
  start = crowded_glossary(seed, has_ticks: each(false, true))
  for place, compound in start.compounds {
    for before in compound.nouns() {
      var after = Noun { ..before, english: "other" }, kept = copy start, undone = copy start
      after.forms[0] = "ny"
      kept.change_noun(before, after)
      undone.withdraw(compound)
      undone.change_noun(before, after)
      undone.restore(compound, place)
      expect undone == kept
    }
  }
}

test "a compound isn't put back twice, or without its noun, or with a guess at its form" {
  var glossary = eggs()
  expect glossary.restore(join([egg, yxa]), 1) fails :compound_exists("äggyxa")
  for compound in eggs().compounds { glossary.withdraw(compound) }
  glossary.restore(join([egg, yxa]), 1)
  glossary.change_noun(drake, Noun { ..drake, forms: ["a", "b"] })
  expect glossary.restore(join([drake, egg]), 0) fails :out_of_date
  glossary.remove_noun(drake.id())
  expect glossary.restore(join([drake, egg]), 0) fails :out_of_date
  expect names(glossary) == ["en äggyxa"]
}

test "unticking a noun respells its compounds in their places, and ticking it undoes that" {
  start = glossary_of([join([xp, bonus]), join([drake, egg]), join([strid, xp])])
  var glossary = copy start
  glossary.change_noun(xp, plain("xp", "xp"))
  expect names(glossary) == ["en xpbonus", "ett drakägg", "en stridsxp"]
  glossary.change_noun(plain("xp", "xp"), xp)
  expect glossary == start
}

test "a noun can't be unticked if its hyphen keeps three consonants apart" {
  css = plain("css", "css")
  var glossary = glossary_of([join([ticked(css), plain("stil", "stil")])])
  expect glossary.change_noun(ticked(css), css) fails :triple_consonant("cssstil")
}

test "a compound that's put back has the hyphen that its noun was given meanwhile" {
  var glossary = eggs()
  glossary.withdraw(join([drake, egg]))
  glossary.change_noun(drake, ticked(drake))
  glossary.restore(join([drake, egg]), 0)
  expect names(glossary) == ["ett drak-ägg", "en äggyxa"]
}

test "a noun that was saved before there were ticks is unticked, and is still saved that way" {
  noun = `{"gender":"en","word":"xp","forms":["xp"],"english":"xp"}`
  saved = `{"nouns":[[{"gender":"en","word":"xp"},NOUN]],`
    + `"compounds":[{"links":[{"noun":NOUN,"form":"xp"}],"last":NOUN,"english":"item"}]}`
  glossary = glossary_of([join([plain("xp", "xp"), plain("xp", "xp")])])
  expect json.try_decode<Glossary>(saved.replace("NOUN", noun)) == glossary
  expect json.encode(glossary) == saved.replace("NOUN", noun)
}
