import widgets/combobox { MultiSelect, Option }
import ../rules/glossary { Glossary, corrected }
import ../rules/noun { Gender, Noun, read_noun, tidy, without_last_vowel }
import ../saved
import ./entry_dialog { EntryDialog, saver }

// `before` is none for a new noun, which may start with its word, its forms or its tick filled in.
pub view NounDialog(
  before: Noun?,
  new_word: Str = "",
  new_forms: [Text] = [],
  starts_ticked: Bool = false,
  on.close,
) {
  var word: Text = before?.word else new_word
  var gender: Gender? = before?.gender
  var english: Text = before?.english else ""
  var forms: List<Option> =
    before?.forms.map(form => option(form)) else new_forms.map(form => option(form))
  var joins_with_hyphen: Bool = before?.joins_with_hyphen else starts_ticked
  var search = ""
  live saving = saver(on.close: on.close())
  live title = if before is none { "New noun" } else { "Edit noun" }

  fn entered() -> Noun {
    noun = read_noun(@word, @gender, @forms.map(form => form.value), @english)
    Noun { ..noun, joins_with_hyphen: @joins_with_hyphen }
  }

  live respelled = if before is some(earlier) {
    respellings(saved.glossary, earlier, entered()) catch _ { [] }
  } else {
    []
  }

  fn save() {
    @saving.attempt(() => {
      noun = entered()
      saved.save_noun(before, noun)
      "Saved “{noun.name()}”."
    })
  }

  <EntryDialog
    title={@title}
    saving={@saving}
    on.submit={save()}
    on.input={@saving.clear_problem()}
  >
    <label>
      "Swedish" <input lang="sv" autocapitalize="off" autocomplete="off" value={edit @word}/>
    </label>
    <fieldset>
      <legend>"Gender"</legend>
      <div class="row" style.--gap="1.75rem">
        for choice in Gender.all {
          <label>
            <input
              type="radio"
              name="gender"
              checked={@gender == choice}
              on.change={@gender = choice}
            />
            {choice.name}
          </label>
        }
      </div>
    </fieldset>
    <div class="stack" style.--gap="0.35rem">
      <label for="forms">"Joining forms"</label>
      <MultiSelect
        id="forms"
        allows_custom={true}
        no_options=""
        chosen={@forms}
        options={usual_forms(@word, @search)}
        on.search={@search = value}
        on.change={@forms = value}
      />
      <small class="muted">
        "How it's written before another part. Type it, or pick a suggestion. Without one, the noun can only come last."
      </small>
    </div>
    <label>
      <input type="checkbox" checked={edit @joins_with_hyphen}/>
      "Joins with a hyphen"
    </label>
    <label>"In English" <input autocomplete="off" value={edit @english}/></label>
    if not @respelled.is_empty() {
      <p class="alert warning respelled">"This also changes {@respelled.join(", ")}."</p>
    }
  </EntryDialog>
}

fn option(form: Str) -> Option { Option { value: form, label: form } }

// These only save typing, and none is used unless someone picks it. They go once a form is being
// typed, since Enter would take the first of them, and turn "kist" back into "kista".
fn usual_forms(typed_word: Str, search: Str) -> List<Option> {
  word = tidy(typed_word)
  if word.is_empty() or not search.is_blank() { return [] }
  var forms: List<Text> = [word, "{word}s"]
  if without_last_vowel(word) is some(stem) and not stem.is_empty() { forms.push(stem) }
  forms.map(form => option(form))
}

fn respellings(glossary: Glossary, before: Noun, after: Noun) -> List<Text> {
  var changes = List<Text>()
  for compound in glossary.compounds_with(before.id()) {
    name = corrected(compound, before, after).name()
    if name != compound.name() { changes.push("“{compound.name()}” to “{name}”") }
  }

  changes
}
