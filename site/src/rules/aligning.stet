// Shares out the letters that a learner wrote among the parts that they were meant to be. This only
// decides which part a miss is traced to, and never whether an answer is right.
import ./compound { Part, joined, letters_of }

// `words` are what was written between gaps. If there's one for each part, they say where the parts
// meet. But if all the letters are right, a gap in the wrong place is no part's fault.
pub fn align_words(words: [Text], parts: [Part]) -> List<Text> {
  require parts.size >= 1
  spec right = parts.map(part => part.piece)
  claim result.size == parts.size
  claim letters_of(result) == letters_of(words)
  claim if letters_of(words) == letters_of(right) { result == right }

  expected = parts.map(part => part.piece)
  written = joined(words)
  if written == joined(expected) { return expected }
  if resemble(words, expected) { return words }
  align_slips(written, parts) else align(written, expected)
}

// Returns none unless every piece is right, or has a typing slip in its stem. Counting edits would
// often give one of the slip's letters to the piece before.
fn align_slips(written: Str, parts: [Part]) -> List<Text>? {
  claim if result is some(pieces) {
    pieces.size == parts.size and letters_of(pieces) == written.bytes
  }

  var pieces = List<Text>(), at = 0
  for part in parts {
    invariant 0 <= at <= written.size and letters_of(pieces) == written.bytes[..at]

    // No slip changes a piece's size, since å, ä and ö are two bytes each.
    typed = try written.slice(at, at + part.piece.size)
    stem = try typed.strip_suffix(part.piece.trim_prefix(part.stem))
    if spelled_out(stem) != spelled_out(part.stem) and not is_swap(stem, part.stem) { return none }
    pieces.push(typed)
    at += part.piece.size
  }

  if at == written.size { pieces } else { none }
}

// How a word is typed without a Swedish keyboard.
fn spelled_out(word: Str) -> Text {
  word.replace("å", "aa").replace("ä", "ae").replace("ö", "oe")
}

// Whether `typed` is `word` with two neighboring letters swapped.
fn is_swap(typed: Str, word: Str) -> Bool {
  var letters = typed.char_list()
  at = typed.common_prefix(word).char_count()
  if at + 1 >= letters.size { return false }
  letters.swap(at, at + 1)
  letters == word.char_list()
}

// Whether there's a word for each part, and at least half of it is right.
fn resemble(words: [Text], expected: [Text]) -> Bool {
  claim if result { words.size == expected.size }

  if words.size != expected.size { return false }
  for i, word in words {
    longest = max(word.char_count(), expected[i].char_count())
    if edit_distance(word, expected[i]) > longest / 2 { return false }
  }

  true
}

fn align(written: Str, expected: [Text]) -> List<Text> {
  require expected.size >= 1
  claim result.size == expected.size
  claim result.flat_map(piece => piece.bytes) == written.bytes
  claim if written.bytes == expected.flat_map(piece => piece.bytes) { result == expected }

  if written == joined(expected) { return expected }
  if expected.size == 1 { return [written] }

  // A part that was left out takes no letters from its neighbors.
  for i in 0..expected.size {
    var others = expected.list()
    others[i] = ""
    if written == joined(others) { return others }
  }

  earlier = expected[..expected.size - 1]
  (start, ending) = best_cut(written, joined(earlier), expected[expected.size - 1])
  var pieces = align(start, earlier)
  pieces.push(ending)
  pieces
}

// In a tie the ending is kept whole, since a linking letter belongs to the part before it.
fn best_cut(written: Str, start: Str, ending: Str) -> (Text, Text) {
  claim result.0.bytes + result.1.bytes == written.bytes

  var best: (Text, Text) = (written, "")
  var lowest = (Int.max_value(), 0)
  for at in 0..=written.size {
    left = written.slice(0, at) else continue
    right = written.slice(at, written.size) else continue
    ending_cost = edit_distance(right, ending)
    cost = (edit_distance(left, start) + ending_cost, ending_cost)
    if cost < lowest { (best, lowest) = ((left, right), cost) }
  }

  best
}

// The fewest letters to add, drop or change to turn one text into the other.
fn edit_distance(from: Str, to: Str) -> Int {
  letters = to.char_list()
  var above: List<Int> = List.filled_by(letters.size + 1, i => i)
  for letter in from.chars {
    var row: List<Int> = [above[0] + 1]
    for i, other in letters {
      changing = above[i] + (if letter == other { 0 } else { 1 })
      row.push(min(changing, min(above[i + 1], row[i]) + 1))
    }

    above = row
  }

  above[letters.size]
}

expect edit_distance("kitten", "sitting") == 3
expect edit_distance("agg", "ägg") == 1

test "a letter that's added or missing at a join goes to the part before it" {
  expect align("drakeägg", ["drak", "ägg"]) == ["drake", "ägg"]
  expect align("drakeeld", ["drak", "eld"]) == ["drake", "eld"]
  expect align("tidstopp", ["tids", "stopp"]) == ["tid", "stopp"]
  expect align("stridyxaskaft", ["strids", "yx", "skaft"]) == ["strid", "yxa", "skaft"]
  expect align("drak", ["drak", "ägg"]) == ["drak", ""]
}
