// Putting a new compound together from the glossary's nouns.
import ./compound { Compound, Link }
import ./glossary { Glossary }
import ./noun { BadEntry, Noun, tidy }

const most_suggestions = 30

// `form` is empty until one has been chosen.
pub data Pick { noun: Noun, form: Text }

// If a noun has several forms, the team has to say which.
pub fn pick(noun: Noun) -> Pick {
  Pick { noun, form: if noun.forms is [only] { only } else { "" } }
}

// The result has no English yet.
pub fn join_picks(picks: [Pick]) -> Compound fails BadEntry {
  if picks.size < 2 {
    fail BadEntry { message: "A compound needs at least two parts." }
  }

  links = picks[..picks.size - 1].map(it => it.link())
  Compound { links, last: picks[picks.size - 1].noun, english: "" }
}

fn Pick.link(self) -> Link fails BadEntry {
  if @noun.forms.is_empty() {
    fail BadEntry { message: "“{@noun.word}” has no joining form, so it can only come last." }
  }

  form = @noun.forms.first_where(listed => listed == @form)
    else fail BadEntry { message: "Choose how “{@noun.word}” joins." }
  Link { noun: @noun, form }
}

// Searches both languages. The shortest come first, so that "is" isn't lost among "kista" and
// "fisk".
pub fn find_nouns(glossary: Glossary, typed: Str) -> List<Noun> {
  search = tidy(typed)
  if search.is_empty() { return [] }
  var found = glossary.nouns.values()
  found.retain(noun => noun.word.contains(search) or tidy(noun.english).contains(search))
  found.sort_by(noun => (not noun.word.starts_with(search), noun.word.size))
  found.truncate(most_suggestions)
  found
}
