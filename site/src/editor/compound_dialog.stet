import icons { Icon }
import ../parts/clicks { is_first_click }
import ../parts/tiles { JoinedWord, NounTag }
import ../rules/compound { Compound }
import ../rules/noun { read_english, shown_leading }
import ../rules/picking { Pick, join_picks, pick }
import ../saved
import ./entry_dialog { EntryDialog, saver }
import ./noun_search { NounSearch, check_no_search }

fn picks_of(compound: Compound) -> List<Pick> {
  compound.links.map(link => Pick { noun: link.noun, form: link.form }) + [pick(compound.last)]
}

// `before` is none for a new compound.
pub view CompoundDialog(before: Compound?, on.close) {
  var picks: List<Pick> = before.map(picks_of) else []
  var english: Text = before?.english else ""
  var search = ""
  live saving = saver(on.close: on.close())
  live title = if before is none { "New compound" } else { "Edit compound" }
  live preview: Compound? = join_picks(@picks) catch _ { none }

  // The form's `on.input` won't do here, since adding or taking out a part isn't an input event.
  task clear_problem {
    restart on @picks, @english, @search

    @saving.clear_problem()
  }

  fn entered() -> Compound {
    check_no_search(@search, "Add a part", "added as a part")
    joined = join_picks(@picks)
    Compound { ..joined, english: read_english(@english, joined.spelling()) }
  }

  fn save() {
    @saving.attempt(() => {
      compound = entered()
      saved.save_compound(before, compound)
      "Approved “{compound.name()}”."
    })
  }

  <EntryDialog title={@title} saving={@saving} button="Approve" on.submit={save()}>
    // Enter is how a part is added, so it never sends the form, even with Shift.
    <NounSearch
      label="Add a part"
      search={edit @search}
      on.pick={@picks.push(pick(value))}
      on.keydown={if event.key == "Enter" { event.prevent_default() }}
    />
    if not @picks.is_empty() { <PickedParts picks={edit @picks}/> }
    if @preview is some(compound) { <p class="preview"><JoinedWord compound={compound}/></p> }
    <label>"In English" <input autocomplete="off" value={edit @english}/></label>
  </EntryDialog>
}

view PickedParts(edit picks: List<Pick>) {
  <ol class="list" tabindex="-1">
    for i, part in @picks key i {
      <li>
        <div><span><NounTag gender={part.noun.gender} word={part.noun.word}/></span></div>
        if i < @picks.size - 1 and part.noun.forms.size > 1 {
          <select aria-label="Form of {part.noun.word}" value={edit @picks[i].form}>
            <option value="">"Choose a form"</option>
            for form in part.noun.forms { <option value={form}>{shown_leading(form)}</option> }
          </select>
        }
        <button
          type="button"
          class="ghost icon small"
          aria-label="Take out {part.noun.word}"
          on.click={if is_first_click(event) { _ = @picks.remove(i) }}
        >
          <Icon name={icons.x}/>
        </button>
      </li>
    }
  </ol>
}
