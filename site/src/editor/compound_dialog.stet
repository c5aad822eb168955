import icons { Icon }
import widgets/dialog
import widgets/toasts
import ../parts/tiles { JoinedWord, NounTag }
import ../rules/compound { Compound }
import ../rules/noun { read_english, tidy }
import ../rules/picking { Pick, join_picks, pick }
import ../saved
import ./noun_search { NounSearch }

fn picks_of(compound: Compound) -> List<Pick> {
  compound.links.map(link => Pick { noun: link.noun, form: link.form }) + [pick(compound.last)]
}

// `before` is none for a new compound.
pub view CompoundDialog(before: Compound?, on.close) {
  var picks: List<Pick> = before.map(picks_of) else []
  var english: Text = before?.english else ""
  var search = ""
  var problem = ""
  live title = if before is none { "New compound" } else { "Edit compound" }
  live preview: Compound? = join_picks(@picks) catch _ { none }

  task clear_problem {
    restart on @picks, @english, @search

    @problem = ""
  }

  fn entered() -> Compound {
    joined = join_picks(@picks)
    Compound { ..joined, english: read_english(@english, joined.spelling()) }
  }

  fn save() {
    left = tidy(@search)
    if not left.is_empty() {
      @problem =
        "“{left}” hasn't been added as a part. Pick it from the list, or empty “Add a part”."
      return
    }

    compound = entered() catch bad {
      @problem = bad.message
      return
    }

    saved.save_compound(before, compound) catch refusal {
      @problem = refusal.message()
      return
    }

    if not saved.has_save_failed { toasts.show("Approved “{compound.name()}”.", kind: :success) }
    on.close()
  }

  <dialog.AlertDialog aria-label={@title} on.close={on.close()}>
    <form on.submit={save()}>
      <h2>{@title}</h2>
      // Enter is how a part is added, so it never sends the form, even with Shift.
      <NounSearch
        label="Add a part"
        search={edit @search}
        on.pick={@picks.push(pick(value))}
        on.keydown={if event.key == "Enter" { event.prevent_default() }}
      />
      if not @picks.is_empty() { <PickedParts picks={edit @picks}/> }
      if @preview is some(compound) { <p class="preview"><JoinedWord compound={compound}/></p> }
      <label>"In English" <input autocomplete="off" value={edit @english}/></label>
      if not @problem.is_empty() { <p class="alert danger" role="alert">{@problem}</p> }
      <footer>
        <button type="button" on.click={on.close()}>"Cancel"</button>
        <button class="primary">"Approve"</button>
      </footer>
    </form>
  </dialog.AlertDialog>
}

view PickedParts(edit picks: List<Pick>) {
  <ol class="list" tabindex="-1">
    for i, part in @picks key i {
      <li>
        <div><span><NounTag gender={part.noun.gender} word={part.noun.word}/></span></div>
        if i < @picks.size - 1 and part.noun.forms.size > 1 {
          <select aria-label="Form of {part.noun.word}" value={edit @picks[i].form}>
            <option value="">"Choose a form"</option>
            for form in part.noun.forms { <option value={form}>"{form}-"</option> }
          </select>
        }
        <button
          type="button"
          class="ghost icon small"
          aria-label="Take out {part.noun.word}"
          on.click={if event.click_count < 2 { _ = @picks.remove(i) }}
        >
          <Icon name={icons.x}/>
        </button>
      </li>
    }
  </ol>
}
