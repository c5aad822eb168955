// The glossary, its waiting terms and the learner's records, which are kept in the browser and
// shared by its tabs.
import storage
import ./rules/approving { approve_ready, take_back_each }
import ./rules/compound { Compound }
import ./rules/glossary { Glossary, Refusal }
import ./rules/importing { read_sheet }
import ./rules/noun { Noun }
import ./rules/progress { Progress }
import ./rules/readings { Lexicon }
import ./rules/sample { sample_glossary }
import ./rules/term { Term }
import ./rules/verdict { Verdict }
import ./rules/waiting { WaitingList, WaitingTerm }

live glossary_slot = storage.slot("glossary", sample_glossary(), area: :unsent)
live progress_slot = storage.slot("progress", Progress())
live terms_slot = storage.slot("terms", WaitingList(), area: :unsent)

pub live glossary = @glossary_slot.value
pub live lexicon = Lexicon(@glossary)
pub live is_sample = @glossary == sample_glossary()
pub live is_glossary_unreadable = @glossary_slot.is_unreadable
pub live has_save_failed = @glossary_slot.has_failed
pub live progress = @progress_slot.value
pub live is_progress_unreadable = @progress_slot.is_unreadable
pub live waiting_list = @terms_slot.value.without_known(@glossary)
pub live are_terms_unreadable = @terms_slot.is_unreadable

pub fn record(verdict: Verdict) { @progress_slot.change(it => it.add(verdict)) }

pub fn erase_progress() { @progress_slot.set(Progress()) }

// `before` is none for a new noun.
pub fn save_noun(before: Noun?, noun: Noun) fails Refusal {
  change_glossary(it => if before is some(earlier) {
    it.change_noun(earlier, noun)
  } else {
    it.add_noun(noun)
  })
}

pub fn remove_noun(noun: Noun) fails Refusal { change_glossary(it => it.remove_noun(noun.id())) }

// `before` is none for a new compound.
pub fn save_compound(before: Compound?, compound: Compound) fails Refusal {
  change_glossary(it => if before is some(earlier) {
    it.change_compound(earlier, compound)
  } else {
    it.approve(compound)
  })
}

pub fn remove_compound(compound: Compound) { change_glossary(it => it.withdraw(compound)) }

pub fn restore_compound(compound: Compound, place: Size) fails Refusal {
  change_glossary(it => it.restore(compound, place))
}

// The sheet is read again here, so that it's added to the newest glossary. `replaces` is none if
// nobody has said, and then only the sample is replaced.
pub fn import_sheet(text: Str, replaces: Bool?) {
  change_glossary(it => {
    starts_over = replaces else (it == sample_glossary())
    it = read_sheet(text, if starts_over { Glossary() } else { it }).glossary
  })
}

pub fn set_glossary(replacement: Glossary) {
  @glossary_slot.set(replacement)
  forget_known_terms()
}

fn change_glossary<R: Owned, E>(make_change: pure fn(edit Glossary) -> R fails E) -> R fails E {
  outcome = @glossary_slot.change(make_change)
  forget_known_terms()
  outcome
}

// Until the glossary has been saved, a known term is only hidden, or a reload would lose both.
fn forget_known_terms() {
  if @has_save_failed or @is_glossary_unreadable or @waiting_list == @terms_slot.value { return }
  latest = @glossary
  @terms_slot.change(it => it = it.without_known(latest))
}

pub fn import_terms(terms: [Term]) {
  latest = @glossary
  _ = @terms_slot.change(it => it.add(terms, latest))
}

// What Undo needs: the terms that left the list, and the compounds that they became, if any.
pub data Settled { entries: List<WaitingTerm>, compounds: List<Compound> = [] }

pub fn approve_reading(reading: Compound) -> Settled fails Refusal {
  // Another tab may just have settled the term in another way.
  @terms_slot.read_again()
  entries = @waiting_list.approved_as([reading])
  if entries.is_empty() { fail Refusal.out_of_date }
  change_glossary(it => it.approve(reading))
  Settled { entries, compounds: [reading] }
}

pub fn approve_ready_terms() -> Settled {
  @terms_slot.read_again()
  list = @waiting_list
  compounds = change_glossary(it => approve_ready(edit it, list.terms()))
  Settled { entries: list.approved_as(compounds), compounds }
}

pub fn dismiss_term(term: Term) -> Settled {
  Settled { entries: @terms_slot.change(it => it.dismiss(term)) }
}

// Returns how many of the compounds couldn't be taken back, having been changed or removed since.
pub fn unsettle(settled: Settled) -> Int {
  var missed = 0
  if not settled.compounds.is_empty() {
    // The compounds go first, since that makes room in storage for their terms.
    missed = change_glossary(it => take_back_each(edit it, settled.compounds))
  }

  @terms_slot.change(it => it.put_back(settled.entries))
  forget_known_terms()
  missed
}
