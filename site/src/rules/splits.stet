// Which splits of a word the glossary supports. A piece may be a noun or an approved compound, so
// "stridsyx|skaft" is as good as "strids|yx|skaft" once "stridsyxa" is approved.
import ./compound { Link }
import ./glossary { Glossary }
import ./noun { Noun }

pub spec fn supports(glossary: Glossary, pieces: [Text]) -> Bool {
  pieces.size >= 2
    and can_end(glossary, pieces[pieces.size - 1])
    and every i in 0..pieces.size - 1 { can_lead(glossary, pieces[i]) }
}

pub spec fn can_lead(glossary: Glossary, piece: Str) -> Bool {
  (any _, noun in glossary.nouns {
    any form in noun.forms { form == piece }
  })
    or any compound in glossary.compounds {
      any form in compound.last.forms { spells(compound.links, form, piece) }
    }
}

pub spec fn can_end(glossary: Glossary, piece: Str) -> Bool {
  (any _, noun in glossary.nouns { noun.word == piece })
    or any compound in glossary.compounds { spells(compound.links, compound.last.word, piece) }
}

pub spec fn spells(links: [Link], ending: Str, piece: Str) -> Bool {
  links.flat_map(link => link.form.bytes) + ending.bytes == piece.bytes
}

// One way to read a piece that has another after it. `before` is empty unless it's a compound.
pub data Lead { before: List<Link>, link: Link }

// One way to read the last piece.
pub data Ending { before: List<Link>, noun: Noun }

pub fn leads(glossary: Glossary, piece: Str) -> List<Lead> {
  claim result.is_empty() == not can_lead(glossary, piece)

  var found = List<Lead>()
  for _, noun in glossary.nouns {
    if link_spelled(noun, "", piece) is some(link) { found.push(Lead { before: [], link }) }
  }

  for compound in glossary.compounds {
    if link_spelled(compound.last, compound.front(), piece) is some(link) {
      found.push(Lead { before: compound.links, link })
    }
  }

  found
}

fn link_spelled(noun: Noun, front: Str, piece: Str) -> Link? {
  claim (result is not none) == any form in noun.forms { front.bytes + form.bytes == piece.bytes }

  for form in noun.forms {
    if front + form == piece { return Link { noun, form } }
  }

  none
}

pub fn endings(glossary: Glossary, piece: Str) -> List<Ending> {
  claim result.is_empty() == not can_end(glossary, piece)
  claim every ending in result { piece.ends_with(ending.noun.word) }

  var found = List<Ending>()
  for _, noun in glossary.nouns {
    if noun.word == piece { found.push(Ending { before: [], noun }) }
  }

  for compound in glossary.compounds {
    if compound.spelling() == piece {
      found.push(Ending { before: compound.links, noun: compound.last })
    }
  }

  found
}

// Each cut is the number of letters that come before it.
pub fn cut_at(word: Str, cuts: [Int]) -> List<Text> {
  var pieces: List<Text> = [""]
  for i, letter in word.char_list() {
    if i > 0 and cuts.has(i) { pieces.push("") }
    pieces[pieces.size - 1].push_char(letter)
  }

  pieces
}

// Someone who cuts "strid|s|yxa" has found the linking letter, so it's put back on its noun. A
// letter that's a part in its own right, such as "ö", is left alone.
pub fn attach_linking_letters(glossary: Glossary, pieces: [Text]) -> List<Text> {
  claim if supports(glossary, pieces) { result == pieces }

  var attached = List<Text>()
  for i, piece in pieces {
    is_lone_letter = 0 < i < pieces.size - 1 and piece.char_count() == 1
    if is_lone_letter
        and leads(glossary, piece).is_empty()
        and links_with(glossary, attached[attached.size - 1], piece) {
      attached[attached.size - 1].add(piece)
    } else {
      attached.push(piece)
    }
  }

  attached
}

fn links_with(glossary: Glossary, stem: Str, letter: Str) -> Bool {
  leads(glossary, stem + letter).any(lead => lead.link.stem() + letter == lead.link.form)
}
