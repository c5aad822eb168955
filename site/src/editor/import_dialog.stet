// Shows what a file would do to the glossary, before anything is changed.
import widgets/dialog
import ../rules/csv_file { Problem }
import ../rules/glossary { Glossary }
import ../rules/importing { read_sheet }
import ../saved

pub view ImportDialog(text: Str, on.close) {
  // A team's first file is meant to take the sample's place, but its own work is kept unless it
  // says so.
  var choice: Bool? = none
  live replaces = @choice else saved.is_sample
  live imported = read_sheet(text, if @replaces { Glossary() } else { saved.glossary })
  live nouns = @imported.glossary.nouns.size
  live compounds = @imported.glossary.compounds.size

  <dialog.AlertDialog aria-label="Import a glossary" on.close={on.close()}>
    <form
      on.submit={
        saved.import_sheet(text, @choice)
        on.close()
      }
    >
      <h2>"Import a glossary"</h2>
      <label>
        <input type="checkbox" checked={@replaces} on.change={@choice = checked}/>
        "Replace all the entries that are here now"
      </label>
      <p class="outcome">
        "The glossary will have {@nouns.with_noun("noun", "nouns")} and {@compounds.with_noun("compound", "compounds")}."
      </p>
      <LeftOutLines problems={@imported.problems}/>
      <footer>
        <button type="button" on.click={on.close()}>"Cancel"</button>
        <button class="primary" disabled={@nouns == 0}>"Import"</button>
      </footer>
    </form>
  </dialog.AlertDialog>
}

pub view LeftOutLines(problems: [Problem]) {
  if not problems.is_empty() {
    <div>
      <b>"These lines will be left out:"</b>
      <ul class="problems">
        for i, problem in problems key i {
          <li>"Line {problem.line}: {problem.message}"</li>
        }
      </ul>
    </div>
  }
}
