// Marks a compound that a learner has written out.
import ./aligning { align }
import ./compound { Compound, Link }
import ./verdict { Finding }

// `written` has been tidied, so it's in lower case and has no spaces around it.
pub fn mark_building(compound: Compound, written: Str) -> List<Finding> {
  // Only the glossary's spelling passes, and it always does.
  claim result.all(finding => finding.is_right()) == (written == compound.spelling())

  // A space or a hyphen costs the split and nothing else, and nothing else costs the split.
  claim if written != compound.spelling() and without_gaps(written) returns closed {
    result.any(finding => finding.skill() == :split and not finding.is_right())
        == (closed != written)
      and result.all(finding => finding.skill() == :split or finding.is_right())
        == (closed == compound.spelling())
  }

  letters = if written == compound.spelling() { Text(written) } else { without_gaps(written) }
  pieces = align(letters, compound.pieces())
  var findings = mark_pieces(compound, pieces)
  if letters != written {
    findings.push(
      if written.char_list().any(letter => letter.is_space()) { :spaced } else { :hyphenated }
    )
  } else if not pieces.has("") {
    // Someone who left a part out hasn't shown that they would have joined it on.
    findings.push(:one_word)
  }

  findings
}

fn without_gaps(written: Str) -> Text {
  var letters = ""
  for letter in written.chars {
    if not letter.is_space() and letter is not '-' | '\u{2010}'..='\u{2015}' {
      letters.push_char(letter)
    }
  }

  letters
}

fn mark_pieces(compound: Compound, pieces: [Text]) -> List<Finding> {
  require pieces.size == compound.links.size + 1
  claim result.all(finding => finding.is_right()) == (pieces == compound.pieces())
  claim every finding in result { finding.skill() != :split }

  var findings = List<Finding>()
  for i, link in compound.links {
    invariant findings.all(finding => finding.is_right())
      == every done in 0..i { pieces[done] == compound.links[done].form }

    findings.append(mark_link(link, pieces[i]))
  }

  (last, ending) = (compound.last, pieces[compound.links.size])
  findings.push(if ending == last.word { :spelled(last) } else { :misspelled(last, ending) })
  findings
}

// A slip in the stem says nothing about whether the learner knows how the noun joins.
fn mark_link(link: Link, written: Str) -> List<Finding> {
  claim result.all(finding => finding.is_right()) == (written == link.form)
  claim every finding in result { finding.skill() != :split }

  if written == link.form { return [:spelled(link.noun), :linked(link)] }
  if written.starts_with(link.stem()) { return [:spelled(link.noun), :mislinked(link, written)] }
  [:misspelled(link.noun, written)]
}
