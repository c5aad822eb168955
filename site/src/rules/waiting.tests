import ./noun { Gender }
import ./sample { sample_glossary }
import ./term_model { crowded_terms, is_known, is_repeat, term }
import ./words { crowded_glossary, plain }

fn tally_of(terms: [Term], glossary: Glossary) -> Tally {
  var list = WaitingList()
  list.add(terms, glossary)
}

test "a compound makes a term known only if it has its English too" {
  expect tally_of([term("drakägg", "DRAGON Egg")], sample_glossary()) == Tally { known: 1 }
  expect tally_of([term("drakägg", "Wyrm Egg")], sample_glossary()) == Tally { waiting: 1 }
}

test "a noun makes a term known only if that has no reading, not even one that's ruled out" {
  var glossary = sample_glossary()
  glossary.add_noun(plain("draksköld", "draksköld"))
  article = each(none, some(Gender.en), some(Gender.ett))
  expect tally_of([term("sköld", "Buckler", article)], glossary) == Tally { known: 1 }
  expect tally_of([term("draksköld", "draksköld", article)], glossary) == Tally { waiting: 1 }
}

test "a repeat may differ in its capitals and its article" {
  terms = [term("issvärd", "Ice Épée"), term("issvärd", "ice épée", Gender.ett), term("issvärd")]
  expect tally_of(terms, sample_glossary()) == Tally { waiting: 2, repeats: 1 }
}

test "the terms that wait are those that a plain model keeps, in the files' order" (seed: Int) {
  glossary = crowded_glossary(seed, has_ticks: each(false, true))
  terms = crowded_terms(glossary, seed)
  var list = WaitingList(), model = List<Term>()
  for file in [terms[..8], terms[5..]] {
    var tally = Tally {}
    for wanted in file {
      if is_known(glossary, wanted) {
        tally.known += 1
      } else if is_repeat(model, wanted) {
        tally.repeats += 1
      } else {
        tally.waiting += 1
        model.push(wanted)
      }
    }

    expect list.add(file, glossary) == tally and list.terms() == model
  }

  other = crowded_glossary(seed ^ 2)
  expect list.without_known(other).terms() == model.filter(it => not is_known(other, it))
}

test "terms go back to their places, whichever is put back first" {
  terms = ["a", "b", "c", "d"].map(it => term(it))
  var list = WaitingList()
  _ = list.add(terms[..3], Glossary())
  (one, other) = (list.dismiss(terms[each(0..3)]), list.dismiss(terms[each(0..3)]))
  _ = list.add(terms[3..], Glossary())
  for gone in each([one, other], [other, one]) { list.put_back(gone) }
  expect list.terms() == terms
}

test "a term that has been imported again isn't put back beside itself" {
  var list = WaitingList()
  _ = list.add([term("rubin", "Ruby")], Glossary())
  gone = list.dismiss(term("rubin", "Ruby"))
  _ = list.add([term("rubin", "ruby", Gender.en)], Glossary())
  list.put_back(gone)
  expect list.terms() == [term("rubin", "ruby", Gender.en)]
}
