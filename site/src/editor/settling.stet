// The three ways to take terms off the waiting list, each of which offers Undo.
import widgets/toasts
import ../rules/compound { Compound }
import ../rules/term { Term }
import ../saved { Settled }

pub fn approve(reading: Compound) {
  settled = saved.approve_reading(reading) catch refusal {
    toasts.show(refusal.message(), kind: :warning)
    return
  }

  offer_undo("Approved “{reading.name()}”.", settled)
}

pub fn approve_all() {
  settled = saved.approve_ready_terms()
  offer_undo("Approved {settled.compounds.size.with_noun("compound", "compounds")}.", settled)
}

pub fn dismiss(term: Term) {
  offer_undo("Dismissed “{term.spelling}”.", saved.dismiss_term(term))
}

action offer_undo(notice: Text, settled: Settled) {
  overlap if running

  if not await toasts.show_with_button(notice, "Undo") { return }
  missed = saved.unsettle(settled)
  if missed > 0 {
    changed = missed.with_noun("compound that has", "compounds that have")
    toasts.show("Undo left out {changed} been changed or removed meanwhile.", kind: :warning)
  }
}
