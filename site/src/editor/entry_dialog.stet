// What the dialogs that save a noun or a compound have in common.
import widgets/dialog
import widgets/toasts
import ../rules/glossary { Refusal }
import ../rules/noun { BadEntry }
import ../saved

pub helper saver(on.close) {
  // Why the entry wasn't saved, if it wasn't.
  pub var problem = ""

  // `save` returns the notice that announces it. If it fails, the dialog stays open and says why.
  pub fn attempt(save: fn() -> Text fails BadEntry | Refusal) {
    notice = save() catch failure {
      @problem = match failure {
        BadEntry(bad) => bad.message
        Refusal(refusal) => refusal.message()
      }

      return
    }

    if not saved.has_save_failed { toasts.show(notice, kind: :success) }
    on.close()
  }

  // A message goes once the entry is being mended. Where that's done by typing and ticking, the
  // form's `on.input` hears it all.
  pub fn clear_problem() { @problem = "" }

  pub fn cancel() { on.close() }
}

pub view EntryDialog(
  title: Str,
  saving: saver,
  button: Str = "Save",
  can_save: Bool = true,
  children: view(),
  ...form,
) {
  <dialog.AlertDialog aria-label={title} on.close={saving.cancel()}>
    <form ...>
      <h2>{title}</h2>
      children()
      if not saving.problem.is_empty() { <p class="alert danger" role="alert">{saving.problem}</p> }
      <footer>
        <button type="button" on.click={saving.cancel()}>"Cancel"</button>
        <button class="primary" disabled={not can_save}>{button}</button>
      </footer>
    </form>
  </dialog.AlertDialog>
}
