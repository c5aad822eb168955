// The team's nouns, and the compounds of them that it has approved.
import json { Json }
import unicode
import ./compound { Compound, Link }
import ./noun { Noun, NounId, shown_leading }

pub type Glossary {
  pub readonly nouns: Map<NounId, Noun> = Map(),
  pub readonly compounds: List<Compound> = [],
}
  claim every id, noun in @nouns { id == noun.id() }
  // No compound is left with a noun that was removed, or with a form that was since corrected.
  // allow(slow-guard): The inner loop is only over one compound's parts.
  claim every compound in @compounds { is_made_from(compound, @nouns) }

pub Glossary is Json

pub type Refusal =
  | noun_exists(name: Text)
  | noun_in_use(example: Text)
  | form_in_use(form: Text, example: Text)
  | compound_exists(spelling: Text)
  | triple_consonant(spelling: Text)
  | out_of_date

pub fn Refusal.message(self) -> Text {
  match self {
    :noun_exists(name) => "The glossary already has “{name}”."
    :noun_in_use(example) => "This noun is part of “{example}”. Remove its compounds first."
    :form_in_use(form, example) =>
      "“{example}” uses the form “{shown_leading(form)}”. Change that compound first."
    :compound_exists(spelling) => "The glossary already has this compound, as “{spelling}”."
    :triple_consonant(spelling) =>
      "“{spelling}” has three of one consonant in a row, and Swedish writes only two. "
        + "Give the noun a shorter joining form, and use that one."
    :out_of_date => "The glossary has changed meanwhile, so this wasn't saved."
  }
}

pub fn Glossary.new() -> Glossary { Glossary {} }

fn is_made_from(compound: Compound, nouns: Map<NounId, Noun>) -> Bool {
  claim if compound.nouns() returns parts {
    result == every part in parts { nouns.get(part.id()) == part }
  }

  nouns.get(compound.last.id()) == compound.last
    and compound.links.all(link => nouns.get(link.noun.id()) == link.noun)
}

pub fn Glossary.compounds_with(self, id: NounId) -> List<Compound> {
  @compounds.filter(compound => compound.has_noun(id))
}

pub fn Glossary.add_noun(edit self, noun: Noun) fails Refusal {
  claim fails == (old @nouns).has(noun.id())
  claim if fails { identical(self, old self) } else { @nouns.get(noun.id()) == noun }
  claim every id: NounId { id == noun.id() or @nouns.get(id) == (old @nouns).get(id) }
  claim @compounds == old @compounds

  if @nouns.has(noun.id()) { fail Refusal.noun_exists(noun.name()) }
  @nouns[noun.id()] = noun
}

pub fn Glossary.remove_noun(edit self, id: NounId) fails Refusal {
  claim fails == old @compounds.any(compound => compound.has_noun(id))
  claim if fails { identical(self, old self) } else { not @nouns.has(id) }
  claim every other: NounId { other == id or @nouns.get(other) == (old @nouns).get(other) }
  claim @compounds == old @compounds

  if @compounds.first_where(compound => compound.has_noun(id)) is some(user) {
    fail Refusal.noun_in_use(user.spelling())
  }

  @nouns.retain((other, _) => other != id)
}

// The same nouns may join in two ways only if that gives two meanings, as in "landman" and
// "landsman". Otherwise a question would have two right answers.
fn is_same_entry(a: Compound, b: Compound) -> Bool {
  a.last == b.last
    and a.nouns() == b.nouns()
    and (a.links == b.links or unicode.name_key(a.english) == unicode.name_key(b.english))
}

// Whether a compound may be listed after the `earlier` ones.
pub spec fn fits(compound: Compound, nouns: Map<NounId, Noun>, earlier: [Compound]) -> Bool {
  is_made_from(compound, nouns)
    and not compound.has_triple_consonant()
    and every other in earlier { not is_same_entry(other, compound) }
}

fn Glossary.check_fit(self, compound: Compound) fails Refusal {
  claim succeeds == fits(compound, @nouns, @compounds)

  if not is_made_from(compound, @nouns) { fail Refusal.out_of_date }
  if compound.has_triple_consonant() { fail Refusal.triple_consonant(compound.spelling()) }
  if @compounds.first_where(other => is_same_entry(other, compound)) is some(twin) {
    fail Refusal.compound_exists(twin.spelling())
  }
}

// Why `approve` would refuse the compound, if it would.
pub fn Glossary.refusal_of(self, compound: Compound) -> Refusal? {
  claim (result is none) == fits(compound, @nouns, @compounds)

  @check_fit(compound) catch refusal { return refusal }
  none
}

pub fn Glossary.approve(edit self, compound: Compound) fails Refusal {
  claim if fails { identical(self, old self) } else { @compounds == old @compounds + [compound] }
  claim succeeds == fits(compound, @nouns, old @compounds)
  claim identical(@nouns, old @nouns)

  @check_fit(compound)
  @compounds.push(compound)
}

pub fn Glossary.withdraw(edit self, compound: Compound) {
  claim @compounds == (old @compounds).filter(other => other != compound)
  claim identical(@nouns, old @nouns)

  @compounds.retain(other => other != compound)
}

// Puts a withdrawn compound back, with its nouns as they are now.
pub fn Glossary.restore(edit self, compound: Compound, place: Size) fails Refusal {
  spec was = old @compounds
  spec at = min(place, was.size)
  claim if fails {
    identical(self, old self)
  } else {
    @compounds.size == was.size + 1 and @compounds == was[..at] + [@compounds[at]] + was[at..]
  }

  claim identical(@nouns, old @nouns)

  current = @as_it_is_now(compound)
  @check_fit(current)
  @compounds.insert(min(place, @compounds.size), current)
}

// Withdraws a compound that was approved earlier, though its nouns may have been corrected since.
pub fn Glossary.take_back(edit self, compound: Compound) fails Refusal {
  claim if fails { identical(self, old self) }
  claim identical(@nouns, old @nouns)
  claim if succeeds {
    any gone in old @compounds {
      gone.english == compound.english
        and @compounds == (old @compounds).filter(other => other != gone)
    }
  }

  current = @as_it_is_now(compound)
  if not @compounds.has(current) { fail Refusal.out_of_date }
  @withdraw(current)
}

fn Glossary.as_it_is_now(self, compound: Compound) -> Compound fails Refusal {
  claim if succeeds { result.english == compound.english }

  var current = copy compound
  for before in compound.nouns() {
    after = @nouns.get(before.id()) else fail Refusal.out_of_date
    current = corrected(copy current, before, after) catch _ { fail Refusal.out_of_date }
  }

  current
}

pub fn Glossary.change_compound(edit self, before: Compound, after: Compound) fails Refusal {
  claim if fails { identical(self, old self) }

  // The compound is replaced where it stands, and every other entry stays.
  claim identical(@nouns, old @nouns)
  spec wanted = (old @compounds).map(compound => if compound == before { after } else { compound })
  claim if succeeds { @compounds == wanted }
  claim succeeds
    == ((old @compounds).has(before)
      and every i, compound in wanted { fits(compound, @nouns, wanted[..i]) })

  if not @compounds.has(before) { fail Refusal.out_of_date }
  var changed = Glossary { nouns: @nouns }
  for compound in @compounds {
    changed.approve(if compound == before { after } else { compound })
  }

  self = changed
}

// Every compound is approved afresh, so a change can't let in what `approve` would refuse.
pub fn Glossary.change_noun(edit self, before: Noun, after: Noun) fails Refusal {
  claim if fails { identical(self, old self) }

  // The noun is replaced, and every other noun stays.
  claim if succeeds {
    (old @nouns).get(before.id()) == before and @nouns.get(after.id()) == after
  }

  claim @nouns.size == old @nouns.size
  claim every id, noun in old @nouns { noun == before or @nouns.get(id) == noun }

  // Every compound keeps its place, and only the parts that were this noun are changed.
  claim @compounds.size == old @compounds.size
  claim if succeeds {
    every i, was in old @compounds { is_correction(was, @compounds[i], before, after) }
  }

  claim every i, was in old @compounds { was.has_noun(before.id()) or @compounds[i] == was }

  if @nouns.get(before.id()) != before { fail Refusal.out_of_date }
  var changed = Glossary()
  for _, noun in @nouns {
    invariant every id, done in @nouns {
      _rest.has(id)
        or if done == before {
          changed.nouns.get(after.id()) == after
        } else {
          changed.nouns.get(id) == done
        }
    }

    changed.add_noun(if noun == before { after } else { noun })
  }

  for compound in @compounds { changed.approve(corrected(compound, before, after)) }
  self = changed
}

// Whether `now` is `was`, but with the noun `after` wherever that had `before`.
pub spec fn is_correction(was: Compound, now: Compound, before: Noun, after: Noun) -> Bool {
  now.english == was.english
    and now.last == (if was.last == before { after } else { was.last })
    and now.links.size == was.links.size
    and every i, link in was.links {
      if link.noun == before {
        follows_noun(link, now.links[i], after)
      } else {
        now.links[i] == link
      }
    }
}

// A link keeps its form, unless that's the only one that went and it takes the only one that came.
pub spec fn follows_noun(was: Link, now: Link, after: Noun) -> Bool {
  now.noun == after
    and (now.form == was.form
      or ((every form in was.noun.forms { after.forms.has(form) == (form != was.form) })
        and every form in after.forms { was.noun.forms.has(form) == (form != now.form) }))
}

// Returns the compound as it is once the noun `before` has become `after`.
pub fn corrected(compound: Compound, before: Noun, after: Noun) -> Compound fails Refusal {
  claim if succeeds { is_correction(compound, result, before, after) }
  claim if every link in compound.links { link.noun != before or after.forms.has(link.form) } {
    succeeds
  }

  var links = compound.links
  for edit link in links {
    if link.noun != before { continue }
    link = corrected_link(link, after) else fail Refusal.form_in_use(link.form, compound.spelling())
  }

  Compound { ..compound, links, last: if compound.last == before { after } else { compound.last } }
}

// If just one form was swapped for another, that's a correction, and links follow it. After any
// other change, choosing a form in place of one that's gone would be a guess.
fn corrected_link(link: Link, after: Noun) -> Link? {
  claim if result is some(now) {
    follows_noun(link, now, after)
  } else {
    not after.forms.has(link.form)
  }

  if after.forms.has(link.form) { return Link { noun: after, form: link.form } }
  removed = link.noun.forms.count(form => not after.forms.has(form))
  added = after.forms.filter(form => not link.noun.forms.has(form))
  if removed == 1 and added is [form] { Link { noun: after, form } } else { none }
}
