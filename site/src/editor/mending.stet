// Adding a leftover to the glossary. The page fills in its letters, and the team gives the rest.
import ../parts/tiles { NounTag }
import ../rules/leftovers { Leftover }
import ../rules/noun { Noun, Spelling, shown_leading }
import ../saved
import ./entry_dialog { EntryDialog, saver }
import ./noun_dialog { NounDialog }
import ./noun_search { NounSearch, check_no_search }

pub type Mend = new_noun(Leftover) | give_form(Leftover)

// `context` ends the buttons' labels, since the same leftover is shown in several places.
pub view MendButtons(leftover: Leftover, context: Str = "", on.mend: Mend) {
  <span class="buttons">
    <button
      class="small"
      aria-label="New noun from {leftover.name()}{context}"
      on.click={on.mend(:new_noun(leftover))}
    >
      "New noun"
    </button>
    if leftover.lack != :noun {
      <button
        class="small"
        aria-label="Give to a noun: {leftover.name()}{context}"
        on.click={on.mend(:give_form(leftover))}
      >
        "Give to a noun"
      </button>
    }
  </span>
}

pub view MendDialog(mend: Mend, on.close) {
  match mend {
    :new_noun(leftover) if leftover.lack == :noun => <NounDialog
      before={none}
      new_word={leftover.letters}
      on.close={on.close()}
    />
    :new_noun(leftover) => <NounDialog
      before={none}
      new_forms={[leftover.letters]}
      starts_ticked={leftover.lack == :hyphenated_form}
      on.close={on.close()}
    />
    :give_form(leftover) => <FormDialog
      form={leftover.letters}
      needs_tick={leftover.lack == :hyphenated_form}
      on.close={on.close()}
    />
  }
}

fn with_form(noun: Noun, form: Spelling) -> Noun {
  if noun.forms.has(form) { noun } else { Noun { ..noun, forms: noun.forms + [form] } }
}

// The noun's tick is left alone, since changing that would respell its compounds.
view FormDialog(form: Spelling, needs_tick: Bool, on.close) {
  var picked: Noun? = none
  var search = ""
  live saving = saver(on.close: on.close())
  live title = "Give “{shown_leading(form)}” to a noun"

  fn save() {
    noun = @picked else return
    @saving.attempt(() => {
      check_no_search(@search, "Find the noun", "picked")
      saved.save_noun(copy noun, with_form(noun, form))
      "Saved “{noun.name()}”."
    })
  }

  <EntryDialog
    title={@title}
    saving={@saving}
    can_save={@picked is not none}
    on.submit={save()}
    on.input={@saving.clear_problem()}
  >
    <NounSearch
      label="Find the noun"
      search={edit @search}
      on.pick={
        @picked = value
        @saving.clear_problem()
      }
    />
    if @picked is some(noun) {
      forms = with_form(noun, form).shown_forms()
      <p class="outcome">
        <NounTag gender={noun.gender} word={noun.word}/>
        " ({noun.english}) will join as "
        <span class="swedish" lang="sv">{forms}</span>
      </p>
      if noun.joins_with_hyphen != needs_tick {
        verb = if needs_tick { "tick" } else { "untick" }
        <p class="alert warning">
          "To spell the term, you'd also have to edit “{noun.name()}” and {verb} “Joins with a hyphen”."
        </p>
      }
    }
  </EntryDialog>
}
