// Marks a compound that a learner has cut apart.
import ./compound { Change, Compound, Link, letters_of, names_join }
import ./glossary { Glossary }
import ./noun { Gender }
import ./splits { Ending, can_end_as, can_lead_by, endings, has_last_part, leads, supports }
import ./verdict { Finding, Verdict, differ_only_in_article }

// `changes` has what the learner says happened to each piece but the last.
pub data Cutting { pieces: List<Text>, changes: List<Change>, article: Gender }
  where pieces.size >= 2 and changes.size == pieces.size - 1

pub spec fn names_changes(glossary: Glossary, cutting: Cutting) -> Bool {
  every i, change in cutting.changes { can_lead_by(glossary, cutting.pieces[i], change) }
}

pub spec fn names_article(glossary: Glossary, cutting: Cutting) -> Bool {
  can_end_as(glossary, cutting.pieces[cutting.changes.size], cutting.article)
}

pub spec fn takes_either_article(glossary: Glossary, piece: Str) -> Bool {
  can_end_as(glossary, piece, :en) and can_end_as(glossary, piece, :ett)
}

pub fn mark_cutting(glossary: Glossary, asked: Compound, cutting: Cutting) -> Verdict {
  // Every split that the glossary supports is accepted, and no other.
  claim result.mark(:split) == if supports(glossary, cutting.pieces) { :right } else { :missed }

  // The article is judged by the last part of the learner's own split, if that's accepted.
  claim result.article == cutting.article
  claim if supports(glossary, cutting.pieces) {
    has_last_part(glossary, cutting.pieces[cutting.changes.size], result.reading.last)
  } else {
    result.reading == asked
  }

  // In an accepted split, a change or an article passes if any reading of its piece has it.
  claim if supports(glossary, cutting.pieces) {
    result.findings.all(finding => finding.is_right()) == names_changes(glossary, cutting)
      and result.has_right_article() == names_article(glossary, cutting)
  }

  // The reading of an accepted split has just the letters that were cut.
  claim if supports(glossary, cutting.pieces) {
    result.reading.letters() == letters_of(cutting.pieces)
  }

  // The findings don't depend on the article, and nor does the last noun, unless both are right.
  claim match mark_supported(glossary, asked, cutting.pieces, cutting.changes) {
    some(split) => result.findings == split.findings
      and (result.reading.last == split.ending.noun
        or takes_either_article(glossary, cutting.pieces[cutting.changes.size]))
    none => result.findings == trace_miscuts(glossary, asked, cutting.pieces)
  }

  article = cutting.article
  split = mark_supported(glossary, asked, cutting.pieces, cutting.changes) else return Verdict {
    reading: asked,
    findings: trace_miscuts(glossary, asked, cutting.pieces),
    article,
  }

  ending = match split.other_gender {
    some(other) if other.noun.gender == article => other
    else => split.ending
  }

  Verdict {
    reading: Compound { ..asked, links: split.links + ending.before, last: ending.noun },
    findings: split.findings,
    article,
  }
}

pub proof fn cutting_ignores_article(glossary: Glossary, asked: Compound, a: Cutting, b: Cutting) {
  require a.pieces == b.pieces and a.changes == b.changes
  claim if mark_cutting(glossary, asked, a) returns one
      and mark_cutting(glossary, asked, b) returns other {
    differ_only_in_article(one, other)
  }
}

// `other_gender` is a second way to read the last piece, as "ett lag" is beside "en lag".
data Split { links: List<Link>, ending: Ending, other_gender: Ending?, findings: List<Finding> }

// Where a piece could be several nouns, it's taken to be one that joins as the learner says, and
// then one of the compound that was asked, in that place if it can be. This isn't told the article.
fn mark_supported(
  glossary: Glossary,
  asked: Compound,
  pieces: [Text],
  changes: [Change],
) -> Split? {
  require pieces.size >= 2 and changes.size == pieces.size - 1
  spec last = pieces[changes.size]
  claim (result is not none) == supports(glossary, pieces)
  claim if result is some(split) {
    split.findings.has(:cut_out(split.ending.noun))
      and split.findings.all(finding => finding.skill() != :split or finding.is_right())
      and split.findings.all(finding => finding.is_right())
        == every i, change in changes { can_lead_by(glossary, pieces[i], change) }
  }

  claim if result is some(split) {
    split.links.flat_map(link => link.letters()) == letters_of(pieces[..changes.size])
      and split.ending.reads(glossary, last)
      and match split.other_gender {
        some(other) => other.reads(glossary, last) and other.noun.gender != split.ending.noun.gender
        none => not takes_either_article(glossary, last)
      }
  }

  var links = List<Link>(), findings = List<Finding>()
  for i, change in changes {
    invariant links.flat_map(link => link.letters()) == letters_of(pieces[..i])
    invariant every finding in findings { finding.skill() != :split or finding.is_right() }
    invariant findings.all(finding => finding.is_right())
      == every done in 0..i { can_lead_by(glossary, pieces[done], changes[done]) }

    candidates = leads(glossary, pieces[i])
    here: read Link? = asked.links.get(links.size)
    lead = try candidates.max_by(
      it => (it.link.is_marked_right_as(change), asked.links.has(it.link), here == it.link)
    )
    links += lead.before + [lead.link]
    findings += mark_lead(lead.link, change)
  }

  candidates = endings(glossary, pieces[changes.size])
  ending = try candidates.max_by(it => it.noun == asked.last)
  other_gender = copy candidates.first_where(it => it.noun.gender != ending.noun.gender)
  findings.push(:cut_out(ending.noun))
  Split { links, ending, other_gender, findings }
}

fn mark_lead(link: Link, change: Change) -> List<Finding> {
  claim every finding in result { finding.skill() != :split or finding.is_right() }
  claim result.all(finding => finding.is_right()) == names_join(link.noun, link.form, change)

  var findings: List<Finding> = [:cut_out(link.noun)]
  findings.push(
    if link.is_marked_right_as(change) { :change_named(link) } else { :change_misnamed(link) }
  )
  if link.counts_for_habits_as(:adds_s) { findings.push(:s_kept) }
  findings
}

// The parts that were cut through are to blame. If there are none, a cut was left out, in a piece
// that the glossary can't read.
fn trace_miscuts(glossary: Glossary, asked: Compound, pieces: [Text]) -> List<Finding> {
  claim not result.is_empty()
  claim every finding in result { finding.skill() == :split and not finding.is_right() }

  (cuts, edges, nouns) = (edges_of(pieces), edges_of(asked.pieces()), asked.nouns())
  var findings = List<Finding>()
  for i, noun in nouns {
    inside = cuts.filter(cut => edges[i] < cut < edges[i + 1])
    if asked.links.get(i) is some(link)
        and link.counts_for_habits_as(:adds_s)
        and inside == [edges[i] + link.form.size - 1] {
      findings.push(:s_strayed(link))
    } else if not inside.is_empty() {
      findings.push(:miscut(noun))
    }
  }

  if not findings.is_empty() { return findings }
  last = pieces.size - 1
  uncut = pieces[..last].find_where(piece => leads(glossary, piece).is_empty()) else last
  [:miscut(nouns[edges.find(cuts[uncut]) else panic("every cut is at a join")])]
}

// Where each piece starts, in bytes, and then where the last one ends.
fn edges_of(pieces: [Text]) -> List<Int> {
  var edges: List<Int> = [0]
  for i, piece in pieces { edges.push(edges[i] + piece.size) }
  edges
}
