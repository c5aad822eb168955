// The team's nouns, and the compounds of them that it has approved.
import json { Json }
import ./compound { Compound, Link }
import ./noun { Noun, NounId }

pub type Glossary {
  pub readonly nouns: Map<NounId, Noun> = Map(),
  pub readonly compounds: List<Compound> = [],
}
  claim every id, noun in @nouns { id == noun.id() }
  // No compound is left with a noun that was removed, or with a form that was since corrected.
  // allow(slow-guard): The inner loop is only over one compound's parts.
  claim every compound in @compounds { is_made_from(compound, @nouns) }

pub Glossary is Json

pub type Refusal =
  | noun_exists(name: Text)
  | noun_in_use(example: Text)
  | form_in_use(form: Text, example: Text)
  | compound_exists(spelling: Text)
  | triple_consonant(spelling: Text)
  | out_of_date

pub fn Refusal.message(self) -> Text {
  match self {
    :noun_exists(name) => "The glossary already has “{name}”."
    :noun_in_use(example) => "This noun is part of “{example}”. Remove its compounds first."
    :form_in_use(form, example) =>
      "“{example}” uses the form “{form}-”. Change that compound first."
    :compound_exists(spelling) => "The glossary already has this compound, as “{spelling}”."
    :triple_consonant(spelling) =>
      "“{spelling}” has three of one consonant in a row, and Swedish writes only two. "
        + "Give the noun a shorter joining form, and use that one."
    :out_of_date => "The glossary has changed meanwhile, so this wasn't saved."
  }
}

pub fn Glossary.new() -> Glossary { Glossary {} }

fn is_made_from(compound: Compound, nouns: Map<NounId, Noun>) -> Bool {
  nouns.get(compound.last.id()) == compound.last
    and compound.links.all(link => nouns.get(link.noun.id()) == link.noun)
}

pub fn Glossary.compounds_with(self, id: NounId) -> List<Compound> {
  @compounds.filter(compound => compound.has_noun(id))
}

pub fn Glossary.add_noun(edit self, noun: Noun) fails Refusal {
  claim fails == (old @nouns).has(noun.id())
  claim if fails { identical(self, old self) } else { @nouns.get(noun.id()) == noun }

  if @nouns.has(noun.id()) { fail Refusal.noun_exists(noun.name()) }
  @nouns[noun.id()] = noun
}

pub fn Glossary.remove_noun(edit self, id: NounId) fails Refusal {
  claim fails == old @compounds.any(compound => compound.has_noun(id))
  claim if fails { identical(self, old self) } else { not @nouns.has(id) }

  if @compounds.first_where(compound => compound.has_noun(id)) is some(user) {
    fail Refusal.noun_in_use(user.spelling())
  }

  @nouns.retain((other, _) => other != id)
}

// The same nouns may join in two ways only if that gives two meanings, as in "landman" and
// "landsman". Otherwise a question would have two right answers.
fn is_same_entry(a: Compound, b: Compound) -> Bool {
  a.last == b.last and a.nouns() == b.nouns() and (a.links == b.links or a.english == b.english)
}

pub fn Glossary.approve(edit self, compound: Compound) fails Refusal {
  claim if fails { identical(self, old self) } else { @compounds == old @compounds + [compound] }

  if not is_made_from(compound, @nouns) { fail Refusal.out_of_date }
  if compound.has_triple_consonant() { fail Refusal.triple_consonant(compound.spelling()) }
  if @compounds.first_where(other => is_same_entry(other, compound)) is some(twin) {
    fail Refusal.compound_exists(twin.spelling())
  }

  @compounds.push(compound)
}

pub fn Glossary.withdraw(edit self, compound: Compound) {
  @compounds.retain(other => other != compound)
}

pub fn Glossary.change_compound(edit self, before: Compound, after: Compound) fails Refusal {
  claim if fails { identical(self, old self) }

  if not @compounds.has(before) { fail Refusal.out_of_date }
  var changed = Glossary { nouns: @nouns }
  for compound in @compounds {
    changed.approve(if compound == before { after } else { compound })
  }

  self = changed
}

// Every compound is approved afresh, so a change can't let in what `approve` would refuse.
pub fn Glossary.change_noun(edit self, before: Noun, after: Noun) fails Refusal {
  claim if fails { identical(self, old self) }

  if @nouns.get(before.id()) != before { fail Refusal.out_of_date }
  var changed = Glossary()
  for _, noun in @nouns {
    changed.add_noun(if noun == before { after } else { noun })
  }

  for compound in @compounds { changed.approve(corrected(compound, before, after)) }
  self = changed
}

// Returns the compound as it is once the noun `before` has become `after`.
pub fn corrected(compound: Compound, before: Noun, after: Noun) -> Compound fails Refusal {
  var links = compound.links
  for edit link in links {
    if link.noun != before { continue }
    link = corrected_link(link, after) else fail Refusal.form_in_use(link.form, compound.spelling())
  }

  Compound { ..compound, links, last: if compound.last == before { after } else { compound.last } }
}

// If just one form was swapped for another, that's a correction, and links follow it. After any
// other change, choosing a form in place of one that's gone would be a guess.
fn corrected_link(link: Link, after: Noun) -> Link? {
  if after.forms.has(link.form) { return Link { noun: after, form: link.form } }
  removed = link.noun.forms.count(form => not after.forms.has(form))
  added = after.forms.filter(form => not link.noun.forms.has(form))
  if removed == 1 and added is [form] { Link { noun: after, form } } else { none }
}
