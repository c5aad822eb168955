// Shows what a term list would add to the waiting terms, before anything is changed.
import widgets/dialog
import ../rules/term { Term, read_terms }
import ../rules/waiting { Tally }
import ../saved
import ./import_dialog { LeftOutLines }

fn preview(terms: [Term]) -> Tally {
  var trial = copy saved.waiting_list
  trial.add(terms, saved.glossary)
}

pub view TermsDialog(text: Str, on.imported, on.close) {
  live file = read_terms(text)
  live tally = preview(@file.terms)

  <dialog.AlertDialog aria-label="Import a term list" on.close={on.close()}>
    <form
      on.submit={
        saved.import_terms(@file.terms)
        on.imported()
        on.close()
      }
    >
      <h2>"Import a term list"</h2>
      <ul class="outcome">
        <li>"{@tally.waiting.with_noun("term", "terms")} will wait for approval."</li>
        <li>"{@tally.known.with_noun("is", "are")} already known."</li>
        <li>"{@tally.repeats.with_noun("is a repeat", "are repeats")}."</li>
      </ul>
      <LeftOutLines problems={@file.problems}/>
      <footer>
        <button type="button" on.click={on.close()}>"Cancel"</button>
        <button class="primary" disabled={@tally.waiting == 0}>"Import"</button>
      </footer>
    </form>
  </dialog.AlertDialog>
}
