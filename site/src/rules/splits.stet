// Which splits of a word the glossary supports. A piece may be a noun or an approved compound, so
// "stridsyx|skaft" is as good as "strids|yx|skaft" once "stridsyxa" is approved.
import ./compound { Change, Compound, Link, leading_letters, letters_of, names_join }
import ./glossary { Glossary }
import ./noun { Gender, Noun }

pub spec fn supports(glossary: Glossary, pieces: [Text]) -> Bool {
  pieces.size >= 2
    and can_end(glossary, pieces[pieces.size - 1])
    and every i in 0..pieces.size - 1 { can_lead(glossary, pieces[i]) }
}

pub spec fn can_lead(glossary: Glossary, piece: Str) -> Bool {
  (any _, noun in glossary.nouns {
    any form in noun.forms { leading_letters(noun, form) == piece.bytes }
  })
    or any compound in glossary.compounds {
      any form in compound.last.forms {
        spells(compound.links, leading_letters(compound.last, form), piece)
      }
    }
}

pub spec fn can_end(glossary: Glossary, piece: Str) -> Bool {
  (any _, noun in glossary.nouns { noun.word == piece }) or any compound in glossary.compounds {
    spells(compound.links, compound.last.word.bytes, piece)
  }
}

// Whether the piece is a joining form that has undergone this change.
pub spec fn can_lead_by(glossary: Glossary, piece: Str, change: Change) -> Bool {
  (any _, noun in glossary.nouns { joins_by(noun, [], piece, change) })
    or any compound in glossary.compounds { joins_by(compound.last, compound.links, piece, change) }
}

pub spec fn joins_by(noun: Noun, before: [Link], piece: Str, change: Change) -> Bool {
  any form in noun.forms {
    spells(before, leading_letters(noun, form), piece) and names_join(noun, form, change)
  }
}

// Whether the piece is a noun, or an approved compound, that takes this article.
pub spec fn can_end_as(glossary: Glossary, piece: Str, article: Gender) -> Bool {
  (any _, noun in glossary.nouns { noun.word == piece and noun.gender == article })
    or any compound in glossary.compounds {
      spells(compound.links, compound.last.word.bytes, piece) and compound.last.gender == article
    }
}

// Whether the piece is this noun, or an approved compound that ends in it. "skål" ends in the
// letters of "kål", but that isn't its last part.
pub spec fn has_last_part(glossary: Glossary, piece: Str, last: Noun) -> Bool {
  (any _, noun in glossary.nouns { noun == last and noun.word == piece })
    or any compound in glossary.compounds {
      compound.last == last and spells(compound.links, last.word.bytes, piece)
    }
}

pub spec fn spells(links: [Link], ending: [u8], piece: Str) -> Bool {
  links.flat_map(link => link.letters()) + ending == piece.bytes
}

// The team's own split is never refused.
pub proof fn approved_split_is_supported(glossary: Glossary, compound: Compound, pieces: [Text]) {
  require glossary.compounds.has(compound) and pieces == compound.pieces()
  claim supports(glossary, pieces)
  claim can_end_as(glossary, pieces[pieces.size - 1], compound.last.gender)
}

// One way to read a piece that has another after it. `before` is empty unless it's a compound.
pub data Lead { before: List<Link>, link: Link }

// One way to read the last piece.
pub data Ending { before: List<Link>, noun: Noun }

pub spec fn Ending.reads(self, glossary: Glossary, piece: Str) -> Bool {
  has_last_part(glossary, piece, @noun)
    and spells(@before, @noun.word.bytes, piece)
    and can_end_as(glossary, piece, @noun.gender)
}

pub fn leads(glossary: Glossary, piece: Str) -> List<Lead> {
  claim result.is_empty() == not can_lead(glossary, piece)
  claim every lead in result { spells(lead.before, lead.link.letters(), piece) }
  claim every change: Change {
    (any lead in result { names_join(lead.link.noun, lead.link.form, change) })
      == can_lead_by(glossary, piece, change)
  }

  var found = List<Lead>()
  for _, noun in glossary.nouns {
    if link_spelled(noun, "", piece) is some(link) { found.push(Lead { before: [], link }) }
  }

  for compound in glossary.compounds {
    if link_spelled(compound.last, compound.front(), piece) is some(link) {
      found.push(Lead { before: compound.links, link })
    }
  }

  found
}

fn link_spelled(noun: Noun, front: Str, piece: Str) -> Link? {
  claim (result is not none)
    == any form in noun.forms { front.bytes + leading_letters(noun, form) == piece.bytes }
  claim if result is some(link) {
    link.noun == noun and front.bytes + link.letters() == piece.bytes
  }

  for form in noun.forms {
    if front + form + noun.joiner() == piece { return Link { noun, form } }
  }

  none
}

pub fn endings(glossary: Glossary, piece: Str) -> List<Ending> {
  claim result.is_empty() == not can_end(glossary, piece)
  claim every ending in result { ending.reads(glossary, piece) }
  claim every article: Gender {
    (any ending in result { ending.noun.gender == article }) == can_end_as(glossary, piece, article)
  }

  var found = List<Ending>()
  for _, noun in glossary.nouns {
    if noun.word == piece { found.push(Ending { before: [], noun }) }
  }

  for compound in glossary.compounds {
    if compound.spelling() == piece {
      found.push(Ending { before: compound.links, noun: compound.last })
    }
  }

  found
}

// The cuts that fall inside a word of this many letters, in order.
pub spec fn cuts_within(length: Int, cuts: [Int]) -> [Int] {
  range_list(0, length).filter(at => at > 0 and cuts.has(at))
}

// Each cut is the number of letters that come before it.
pub fn cut_at(word: Str, cuts: [Int]) -> List<Text> {
  // The pieces spell the word, which is cut at each of those places and nowhere else.
  spec places = cuts_within(utf8_chars(word).size, cuts)
  claim letters_of(result) == word.bytes
  claim result.size == places.size + 1
  claim every i, place in places { utf8_chars(letters_of(result[..i + 1])).size == place }

  var pieces = List<Text>(), piece = ""
  for at, letter in word.char_list() {
    invariant utf8_chars(letters_of(pieces) + piece.bytes) == utf8_chars(word)[..at]
    invariant pieces.size == cuts_within(at, cuts).size
    invariant every i, place in cuts_within(at, cuts) {
      utf8_chars(letters_of(pieces[..i + 1])).size == place
    }

    spec done = letters_of(pieces) + piece.bytes
    proof utf8_push(done, Int(u32(letter)))
    if at > 0 and cuts.has(at) {
      pieces.push(piece)
      piece = ""
    }

    piece.push_char(letter)
    prove letters_of(pieces) + piece.bytes == done + utf8_of(Int(u32(letter)))
  }

  // Texts that have the same characters have the same bytes.
  proof utf8_back(letters_of(pieces) + piece.bytes, word.bytes)
  pieces.push(piece)
  pieces
}

// Someone who cuts "strid|s|yxa" or "dryck|es|horn" has found the linking letters, so they're put
// back on their noun. Lone letters go first, since a longer piece may be such a letter's noun. A
// hyphen that's cut out has rejoined the piece before it by then, and adds nothing to its length.
pub fn attach_linking_letters(glossary: Glossary, pieces: [Text]) -> List<Text> {
  claim if supports(glossary, pieces) { result == pieces }
  claim letters_of(result) == letters_of(pieces)

  with_hyphens = attach_hyphens(glossary, pieces)
  attached = attach_where(with_hyphens, (before, piece) => is_lone_link(glossary, before, piece))
  with_longer = attach_where(attached, (before, piece) => {
    is_longer_link(glossary, before, piece) or is_lone_link(glossary, before, piece)
  })

  if with_longer == attached or is_supported(glossary, attached) { attached } else { with_longer }
}

fn attach_hyphens(glossary: Glossary, pieces: [Text]) -> List<Text> {
  claim if supports(glossary, pieces) { result == pieces }
  claim letters_of(result) == letters_of(pieces)

  attach_where(pieces, (_, piece) => piece == "-" and leads(glossary, piece).is_empty())
}

fn is_supported(glossary: Glossary, pieces: [Text]) -> Bool {
  claim result == supports(glossary, pieces)

  pieces.size >= 2
    and not endings(glossary, pieces[pieces.size - 1]).is_empty()
    and pieces[..pieces.size - 1].all(piece => not leads(glossary, piece).is_empty())
}

// The last piece is never attached, since it has nothing to link to.
fn attach_where(pieces: [Text], belongs: fn(Str, Str) -> Bool) -> List<Text> {
  claim letters_of(result) == letters_of(pieces)

  var attached = List<Text>()
  for i, piece in pieces {
    if 0 < i < pieces.size - 1 and belongs(attached[attached.size - 1], piece) {
      // Only the last piece grows, so the letters go at the end of them all.
      spec earlier = attached[..attached.size - 1]
      prove attached == earlier + [attached[earlier.size]]
      attached[attached.size - 1].add(piece)
      prove attached == earlier + [attached[earlier.size]]
    } else {
      attached.push(piece)
    }
  }

  attached
}

// A letter that's a part in its own right, such as "ö", is left alone.
fn is_lone_link(glossary: Glossary, stem: Str, piece: Str) -> Bool {
  piece.trim_suffix("-").char_count() == 1
    and leads(glossary, piece).is_empty()
    and leads(glossary, stem + piece).any(lead => lead.link.stem() + piece == lead.link.piece())
}

fn is_longer_link(glossary: Glossary, word: Str, piece: Str) -> Bool {
  piece.trim_suffix("-").char_count() > 1
    and leads(glossary, word + piece).any(lead => lead.link.noun.word + piece == lead.link.piece())
}
