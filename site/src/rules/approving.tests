import ./term_model { all_readings, crowded_terms, is_accepted }
import ./waiting { WaitingList }
import ./words { crowded_glossary }

test "just the ready terms are approved and leave the list, and that can be undone" (seed: Int) {
  start = crowded_glossary(seed, has_ticks: each(false, true))
  var list = WaitingList()
  _ = list.add(crowded_terms(start, seed), start)
  var model = copy start, staying = List<Term>()
  for term in list.terms() {
    if all_readings(start, term) is [only] and is_accepted(model, only) {
      model.approve(only)
    } else {
      staying.push(term)
    }
  }

  var glossary = copy start
  added = approve_ready(edit glossary, list.terms())
  var rest = list.without_known(glossary)
  expect glossary == model and rest.terms() == staying

  rest.put_back(list.approved_as(added))
  expect take_back_each(edit glossary, added) == 0
  expect glossary == start and rest == list
}
