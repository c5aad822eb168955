// A compound, and the one place where its spelling is worked out.
import json { Json }
import ./noun { Gender, Noun, NounId, Spelling, is_vowel, without_last_vowel }

// A part that has another after it. Its form is always one that its noun lists.
pub data Link { noun: Noun, form: Spelling } where noun.forms.has(form)
pub Link is Json

// The letters of a form when another part follows it. A hyphen counts as one of them.
pub spec fn leading_letters(noun: Noun, form: Str) -> [u8] {
  if noun.joins_with_hyphen { form.bytes + "-".bytes } else { form.bytes }
}

pub spec fn Link.letters(self) -> [u8] { leading_letters(@noun, @form) }

// How the part is written in a compound.
pub fn Link.piece(self) -> Text {
  claim result.bytes == @letters()

  @form + @noun.joiner()
}

// What happens to a noun when it joins.
pub table Change | label: Str {
  stays          | "Stays the same"
  adds_s         | "Adds an s"
  loses_vowel    | "Loses a vowel"
  other          | "Another change"
}

// The one name that the page gives the join when it explains it.
pub fn Link.change_to_explain(self) -> Change {
  if @form == @noun.word { return :stays }
  if @form == "{@noun.word}s" { return :adds_s }
  if without_last_vowel(@noun.word) == @form { :loses_vowel } else { :other }
}

// Whether it's fair to say that `word` becomes `form` by this change.
pub spec fn becomes(word: Str, form: Str, change: Change) -> Bool {
  opaque

  if form == word { return change == :stays }
  if form.bytes == word.bytes + "s".bytes { return change == :adds_s }
  if any vowel: Char { is_vowel(vowel) and form == "{word}{vowel}s" } {
    return change is :adds_s | :other
  }

  stem = without_last_vowel(word) else return change == :other
  if form == stem { return change == :loses_vowel }
  if any last: Char {
    not is_vowel(last) and form.ends_with("{last}") and stem == "{form}{last}"
  } {
    return change is :loses_vowel | :other
  }

  if form.bytes == stem.bytes + "s".bytes { change != :stays } else { change == :other }
}

// A join is named as it would be without its hyphen, which is also fair to call another change.
pub spec fn names_join(noun: Noun, form: Str, change: Change) -> Bool {
  becomes(noun.word, form, change) or (noun.joins_with_hyphen and change == :other)
}

// The names that the habits go by, which are the one that's explained and sometimes more.
// "arbete" becomes "arbets", so it's as fair to say that it loses a vowel as that it adds an s.
pub fn Link.counts_for_habits_as(self, change: Change) -> Bool {
  swaps_vowel_for_s = without_last_vowel(@noun.word) is some(stem) and @form == "{stem}s"
  change == @change_to_explain() or (swaps_vowel_for_s and change != :stays)
}

// The names that the marks go by. A learner may give any that the habits go by, and a few more.
pub fn Link.is_marked_right_as(self, change: Change) -> Bool {
  claim result == names_join(@noun, @form, change)

  @counts_for_habits_as(change)
    or (change == :adds_s and @adds_vowel_and_s())
    or (change == :loses_vowel and @loses_vowel_and_double())
    or (change == :other and @noun.joins_with_hyphen)
}

// As "dryck" becomes "dryckes".
fn Link.adds_vowel_and_s(self) -> Bool {
  @form.strip_suffix("s") is some(rest) and without_last_vowel(rest) == @noun.word
}

// As "timme" becomes "tim".
fn Link.loses_vowel_and_double(self) -> Bool {
  var rest = without_last_vowel(@noun.word) else return false
  dropped = rest.next_back() else return false
  rest == @form and not is_vowel(dropped) and rest.next_back() == dropped
}

// The letters that the noun and its form both begin with.
pub fn Link.stem(self) -> Str { @form.common_prefix(@noun.word) }

// A compound stores no spelling or gender, so neither can disagree with its parts.
pub data Compound { links: List<Link>, last: Noun, english: Text } where links.size >= 1
pub Compound is Json

// The letters of some texts, one after another.
pub spec fn letters_of(texts: [Text]) -> [u8] { texts.flat_map(text => text.bytes) }

// The letters of a compound's joining forms, and then of its last noun.
pub spec fn Compound.letters(self) -> [u8] {
  @links.flat_map(link => link.letters()) + @last.word.bytes
}

// Writes texts one after another, with nothing between them.
pub fn joined(texts: [Text]) -> Text {
  claim result.bytes == texts.flat_map(text => text.bytes)

  var whole = ""
  for text in texts { whole.add(text) }
  whole
}

// How each part is written in this compound.
pub fn Compound.pieces(self) -> List<Text> {
  claim result.flat_map(piece => piece.bytes)
    == @links.flat_map(link => link.letters()) + @last.word.bytes
  claim result.size == @links.size + 1 and result[@links.size] == @last.word
  claim every i in 0..@links.size { result[i].bytes == @links[i].letters() }

  var pieces = List<Text>()
  for link in @links { pieces.push(link.piece()) }
  pieces.push(@last.word)
  pieces
}

// How a part is written in a compound, and the stem that this begins with.
pub data Part { piece: Text, stem: Text }

// The last noun doesn't change, so all of it is its stem.
pub fn Compound.parts(self) -> List<Part> {
  claim if @pieces() returns pieces { result.map(part => part.piece) == pieces }

  @links.map(link => Part { piece: link.piece(), stem: link.stem() })
    + [Part { piece: @last.word, stem: @last.word }]
}

pub fn Compound.spelling(self) -> Text {
  // Nothing is ever dropped or changed at a join, and only a ticked noun's hyphen is added.
  claim result.bytes == @links.flat_map(link => link.letters()) + @last.word.bytes

  @front() + @last.word
}

// All that comes before the last part.
pub fn Compound.front(self) -> Text {
  claim result.bytes == @links.flat_map(link => link.letters())

  var front = ""
  for link in @links { front.add(link.piece()) }
  front
}

pub fn Compound.gender(self) -> Gender { @last.gender }

pub fn Compound.name(self) -> Text { "{@gender().name} {@spelling()}" }

pub fn Compound.nouns(self) -> List<Noun> { @links.map(link => link.noun) + [@last] }

pub fn Compound.has_noun(self, id: NounId) -> Bool {
  @last.id() == id or @links.any(link => link.noun.id() == id)
}

// Whether any two of its parts meet without a hyphen.
pub fn Compound.has_closed_join(self) -> Bool {
  @links.any(link => not link.noun.joins_with_hyphen)
}

// Swedish writes "troll" + "lykta" as "trollykta". Dropping that l would be a guess, so the
// glossary refuses such a compound until the team has listed the shorter form.
pub fn Compound.has_triple_consonant(self) -> Bool {
  letters = @spelling().char_list()
  for i in 2..letters.size {
    if letters[i - 2] == letters[i - 1] == letters[i] and not is_vowel(letters[i]) { return true }
  }

  false
}
