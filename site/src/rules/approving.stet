// Approving every ready term at once, and undoing approvals.
import ./compound { Compound }
import ./glossary { Glossary }
import ./readings { Lexicon, is_only_reading }
import ./standing { standing_of }
import ./term { Term }

// Returns the compounds that were added. A term is judged when its turn comes, so one whose reading
// an earlier term has taken is stuck by then.
pub fn approve_ready(edit glossary: Glossary, terms: [Term]) -> List<Compound> {
  // The page never chooses between readings.
  claim every compound in result {
    any term in terms { is_only_reading(glossary.nouns, term, compound) }
  }

  // No entry is lost or changed.
  claim glossary.compounds == old glossary.compounds + result
  claim identical(glossary.nouns, old glossary.nouns)

  lexicon = Lexicon(glossary)
  var added = List<Compound>()
  for term in terms {
    invariant every compound in added {
      any other in terms { is_only_reading(lexicon.nouns, other, compound) }
    }

    :ready(reading) = standing_of(term, glossary, lexicon) else continue
    glossary.approve(reading) catch _ { panic("a ready term's reading is accepted") }
    added.push(reading)
  }

  added
}

// Returns how many of the compounds are no longer as they were approved. Those are left alone.
pub fn take_back_each(edit glossary: Glossary, compounds: [Compound]) -> Int {
  var missed = 0
  for compound in compounds {
    glossary.take_back(compound) catch _ { missed += 1 }
  }

  missed
}
