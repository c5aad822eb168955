// The nouns, compounds and answers that the rules' tests share.
import random
import ./building { mark_building }
import ./compound { Compound, Link }
import ./draft { Draft }
import ./glossary { Glossary }
import ./noun { Gender, Noun, Spelling }
import ./sample { sample_glossary }
import ./verdict { Verdict }

pub const drake = Noun { gender: :en, word: "drake", forms: ["drak"], english: "dragon" }
pub const egg = Noun { gender: :ett, word: "ägg", forms: ["ägg", "äggs"], english: "egg" }
pub const strid = Noun { gender: :en, word: "strid", forms: ["strids"], english: "battle" }
pub const yxa = Noun { gender: :en, word: "yxa", forms: ["yx"], english: "axe" }
pub const skaft = Noun { gender: :ett, word: "skaft", forms: [], english: "handle" }
pub const xp = ticked(plain("xp", "xp"))
pub const bonus = plain("bonus", "bonus")

// A file to add to the sample.
pub const xp_file = """
  swedish,article,joining forms,english,hyphen
  XP,en,xp,experience points,yes
  bonus,en,bonus-,bonus,
  xp + bonus,,,XP bonus,
  xp- + dryck,,,XP potion,
  strids + xp,,,battle XP,
  """

// Joins the nouns, each by the first of its forms.
pub fn join(nouns: [Noun], english: Str = "item") -> Compound {
  links = nouns[..nouns.size - 1].map(noun => Link { noun, form: noun.forms[0] })
  Compound { links, last: nouns[nouns.size - 1], english }
}

pub fn sample_word(spelling: Str) -> Compound {
  sample_glossary().compounds.first_where(it => it.spelling() == spelling)
    else panic("the sample has no such word")
}

// An en word that has one joining form.
pub fn plain(word: Str, form: Str) -> Noun {
  Noun { gender: :en, word, forms: [form], english: word }
}

pub fn ticked(noun: Noun) -> Noun { Noun { ..noun, joins_with_hyphen: true } }

// How the plain models write a form that has a part after it.
pub fn leading(noun: Noun, form: Str) -> Text {
  if noun.joins_with_hyphen { "{form}-" } else { form }
}

// A glossary of these compounds and their nouns.
pub fn glossary_of(compounds: [Compound]) -> Glossary {
  var glossary = Glossary()
  for compound in compounds {
    for noun in compound.nouns() {
      if not glossary.nouns.has(noun.id()) { glossary.add_noun(noun) }
    }

    glossary.approve(compound)
  }

  glossary
}

// The verdict on building the word as `written`. The article is the right one, unless it's given.
pub fn built(word: Compound, written: Str, article: Gender? = none) -> Verdict {
  Verdict {
    reading: word,
    findings: mark_building(word, written),
    article: article else word.gender(),
  }
}

// An answer that's right in any exercise.
pub fn right_answer(compound: Compound) -> Draft {
  var draft = Draft { typed: compound.spelling(), article: compound.last.gender }, letters = 0
  for link in compound.links {
    letters += link.piece().char_count()
    draft.toggle_cut(letters)
    draft.changes[link.piece()] = link.change_to_explain()
  }

  draft
}

// A glossary with so few letters that its nouns, forms and compounds are often spelled alike.
pub fn crowded_glossary(seed: Int, has_ticks: Bool = false) -> Glossary {
  var rng = random.new(seed), glossary = Glossary()
  words: List<Spelling> = ["a", "ö", "as", "sa", "ös", "sö", "asa", "ösa"]
  for _ in 0..7 {
    word = words[rng.below(words.size)]
    var forms: List<Spelling> = [word, "{word}s"]
    other = words[rng.below(words.size)]
    if not forms.has(other) { forms.push(other) }
    rng.shuffle(edit forms)
    forms.truncate(1 + rng.below(2))
    var noun = Noun { gender: Gender.all[rng.below(2)], word, forms, english: "thing" }
    noun.joins_with_hyphen = has_ticks and rng.below(2) == 0
    if not glossary.nouns.has(noun.id()) { glossary.add_noun(noun) }
  }

  nouns = glossary.nouns.values()
  for number in 0..5 {
    var links = List<Link>()
    for _ in 0..1 + rng.below(2) {
      noun = nouns[rng.below(nouns.size)]
      links.push(Link { noun, form: noun.forms[rng.below(noun.forms.size)] })
    }

    compound = Compound { links, last: nouns[rng.below(nouns.size)], english: "item {number}" }
    glossary.approve(compound) catch :triple_consonant(_) | :compound_exists(_) { continue }
  }

  glossary
}
