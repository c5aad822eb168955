// A noun as the team enters it.
import json { Json }
import unicode

// A gender is named after its indefinite article.
pub type Gender = en | ett
pub Gender is Json

pub type Spelling = Text where not it.is_empty()

// `forms` are the shapes that the noun takes before another part, such as "drak" for "drake". A
// noun that has none can only end a compound, since the page never makes a form up. A form is
// letters only, even if the noun joins with a hyphen.
pub data Noun {
  gender: Gender,
  word: Spelling,
  forms: List<Spelling>,
  english: Text,
  joins_with_hyphen: Bool = false,
}

// A noun is saved again in each of its compounds, and a browser has little room.
pub Noun is Json { omits_defaults = true }

// The gender helps tell nouns apart, because "en lag" (a law) isn't "ett lag" (a team).
pub data NounId { gender: Gender, word: Text }
pub NounId is Json

pub fn Noun.id(self) -> NounId { NounId { gender: @gender, word: @word } }

pub fn Noun.name(self) -> Text { "{@gender.name} {@word}" }

// What comes between the noun's form and the next part.
pub fn Noun.joiner(self) -> Str {
  if @joins_with_hyphen { "-" } else { "" }
}

// Capitals don't count, and nor does the way that a keyboard happens to encode å, ä, ö or a hyphen.
// Game text is full of soft hyphens, which nobody can see, so those are dropped too.
pub fn tidy(typed: Str) -> Text {
  var visible = ""
  for letter in typed.chars {
    if unicode.is_default_ignorable(letter) { continue }
    visible.push_char(if letter is '\u{2010}' | '\u{2011}' { '-' } else { letter })
  }

  unicode.nfc(unicode.lower(unicode.trim(visible)))
}

// Returns none unless the text is a single word.
pub fn read_word(typed: Str) -> Spelling? {
  word = tidy(typed)
  if not word.char_list().all(unicode.is_letter) { return none }
  Spelling.of(word)
}

// Dictionaries write a joining form with a hyphen at its end, so that's allowed.
pub fn read_form(typed: Str) -> Spelling? { read_word(tidy(typed).trim_suffix("-")) }

// A part that comes before another is shown with one hyphen, whether or not that's its own. This
// is only for showing. `Link.piece` is how the part is spelled in a compound.
pub fn shown_leading(piece: Str) -> Text { "{piece.trim_suffix("-")}-" }

pub fn Noun.shown_forms(self) -> Text { @forms.map(form => shown_leading(form)).join(", ") }

pub data BadEntry { message: Text }

pub fn read_noun(swedish: Str, article: Gender?, typed_forms: [Text], english: Str) -> Noun
    fails BadEntry {
  if tidy(swedish).is_empty() { fail BadEntry { message: "The Swedish noun is missing." } }
  word = read_word(swedish) else fail BadEntry { message: "“{swedish}” isn't a single word." }
  gender = article else fail BadEntry { message: "“{word}” needs en or ett." }
  var forms = List<Spelling>()
  for typed in typed_forms {
    form = read_form(typed) else fail BadEntry { message: "“{typed}” isn't a joining form." }
    if not forms.has(form) { forms.push(form) }
  }

  Noun { gender, word, forms, english: read_english(english, word) }
}

pub fn read_english(typed: Str, swedish: Str) -> Text fails BadEntry {
  english = unicode.trim(typed)
  if english.is_empty() { fail BadEntry { message: "“{swedish}” has no English." } }
  english
}

// The tables sort as English does, with å and ä among the a's. In Swedish, å, ä and ö come after z,
// which is where English puts Greek letters.
pub fn swedish_order(word: Str) -> Text {
  word.replace("å", "α").replace("ä", "β").replace("ö", "γ")
}

// A learner's dash is taken for a hyphen too.
pub fn is_hyphen(letter: Char) -> Bool { letter is '-' | '\u{2010}'..='\u{2015}' }

pub fn is_vowel(letter: Char) -> Bool { "aeiouyåäöé".char_list().has(letter) }

// Returns none if the word doesn't end in a vowel.
pub fn without_last_vowel(word: Str) -> Str? {
  var rest = word
  if is_vowel(try rest.next_back()) { rest } else { none }
}

test "a word is read without its capitals, spaces or invisible characters" {
  expect read_word(" Ägg\u{a0}") == "ägg"
  expect read_word("a\u{308}gg") == "ägg"
  expect read_word("dra\u{ad}ke") == "drake"
  expect read_form("Drak- ") == "drak"
}

test "anything but a single word is refused" {
  expect read_word(each("", " ", "drak ägg", "drak-", "r2d2", "=a")) is none
  expect read_form("-") is none
}

test "only a vowel is taken off the end of a word" {
  expect without_last_vowel("drake") == "drak"
  expect without_last_vowel("trä") == "tr"
  expect without_last_vowel(each("strid", "")) is none
  expect without_last_vowel(each("bi", "bo", "bu", "by", "bå", "bö", "bé")) == "b"
}
