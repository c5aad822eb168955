// Marks a compound that a learner has written out.
import ./aligning { align_words }
import ./compound { Compound, Link, joined, letters_of }
import ./noun { is_hyphen }
import ./ordering { is_out_of_order }
import ./verdict { Finding }

// `written` has been tidied, so it's in lower case and has no spaces around it.
pub fn mark_building(compound: Compound, written: Str) -> List<Finding> {
  // Only the glossary's spelling passes, and it always does.
  claim result.all(finding => finding.is_right()) == (written == compound.spelling())

  // A gap costs the split and nothing else, and nothing else costs the split.
  claim if written != compound.spelling() and split_at_gaps(compound, written) returns words {
    result.any(finding => finding.skill() == :split and not finding.is_right())
        == (letters_of(words) != written.bytes)
      and result.all(finding => finding.skill() == :split or finding.is_right())
        == (letters_of(words) == compound.letters())
  }

  // If the order is blamed, then no noun is blamed or credited for its spelling or its form.
  claim if result.has(:misordered) {
    every finding in result {
      every topic in finding.topics() { topic is :habit(_) }
    }
  }

  words = words_of(compound, written)
  pieces = align_words(words, compound.parts())
  by_part = mark_pieces(compound, pieces)
  shape = shape_of(compound, written, pieces, by_part)
  mark_letters(shape, by_part)
    + mark_split(gap_in(written, words), shape, compound.has_closed_join())
}

// What an answer's letters show about the compound's parts. Several misspelled parts may be
// misplaced ones with a slip, so they show neither the right order nor a wrong one.
type Shape = in_order | out_of_order | part_left_out | several_misspelled

fn shape_of(compound: Compound, written: Str, pieces: [Text], by_part: [Finding]) -> Shape {
  if pieces == compound.pieces() { return :in_order }
  if is_out_of_order(compound.nouns(), written) { return :out_of_order }
  if pieces.has("") { return :part_left_out }
  if by_part.count(it => it is :misspelled(_, _)) > 1 { :several_misspelled } else { :in_order }
}

fn mark_letters(shape: Shape, by_part: [Finding]) -> List<Finding> {
  match shape {
    :in_order => by_part + [Finding.ordered]
    :out_of_order => [:misordered]
    :part_left_out | :several_misspelled => by_part
  }
}

// An answer that has both kinds of gap counts as having a space.
type Gap = no_gap | space | hyphen

fn gap_in(written: Str, words: [Text]) -> Gap {
  if joined(words) == written { return :no_gap }
  if written.char_list().any(letter => letter.is_space()) { :space } else { :hyphen }
}

// Someone who left a part out hasn't shown that they would have joined it on.
table mark_split(gap: Gap, shape: Shape, has_closed_join: Bool) -> List<Finding> {
  :space  | _              | _     => [:spaced]
  :hyphen | _              | _     => [:hyphenated]
  :no_gap | :part_left_out | _     => []
  :no_gap | _              | true  => [:one_word]
  :no_gap | _              | false => [:unspaced]
}

// The glossary's spelling is one word by definition. So the proof that it passes doesn't depend on
// how gaps are found, nor on nouns being letters only, which their type doesn't promise.
fn words_of(compound: Compound, written: Str) -> List<Text> {
  if written == compound.spelling() { [written] } else { split_at_gaps(compound, written) }
}

// A hyphen that may be a linking letter isn't a gap, so it stays at the end of its word. Nor is one
// a gap if no join is closed, since that would blame a habit that this compound can't clear.
fn split_at_gaps(compound: Compound, written: Str) -> List<Text> {
  // Whether a hyphen is a gap depends on whose it is, so the answer is aligned with its gaps still
  // in it. These pieces settle nothing else. The ones that are marked are aligned from the words.
  has_hyphen = compound.links.any(link => link.noun.joins_with_hyphen)
  pieces: List<Text> = if has_hyphen { align_words([written], compound.parts()) } else { [written] }

  var words: List<Text> = [""]
  for i, piece in pieces {
    keeps_hyphens = not compound.has_closed_join()
      or (compound.links.get(i) is some(link) and link.noun.joins_with_hyphen)
    for letter in piece.chars {
      if letter.is_space() {
        words.push("")
      } else if is_hyphen(letter) {
        if keeps_hyphens { words[words.size - 1].push_char(letter) }
        words.push("")
      } else {
        words[words.size - 1].push_char(letter)
      }
    }
  }

  words.filter(word => not word.is_empty())
}

fn mark_pieces(compound: Compound, pieces: [Text]) -> List<Finding> {
  require pieces.size == compound.links.size + 1
  claim result.all(finding => finding.is_right()) == (pieces == compound.pieces())
  claim every finding in result { finding.skill() != :split and finding != :misordered }

  var findings = List<Finding>()
  for i, link in compound.links {
    invariant findings.all(finding => finding.is_right())
      == every done in 0..i { pieces[done].bytes == compound.links[done].letters() }

    findings.append(mark_link(link, pieces[i]))
  }

  (last, ending) = (compound.last, pieces[compound.links.size])
  findings.push(if ending == last.word { :spelled(last) } else { :misspelled(last, ending) })
  findings
}

// A slip in the stem says nothing about whether the learner knows how the noun joins.
fn mark_link(link: Link, written: Str) -> List<Finding> {
  claim result.all(finding => finding.is_right()) == (written.bytes == link.letters())
  claim every finding in result { finding.skill() != :split and finding != :misordered }

  if written == link.piece() { return [:spelled(link.noun), :linked(link)] }
  if written.starts_with(link.stem()) { return [:spelled(link.noun), :mislinked(link, written)] }
  [:misspelled(link.noun, written)]
}
