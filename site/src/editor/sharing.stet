// The buttons that deal with the glossary as a whole.
import browser
import icons { Icon }
import uploads
import widgets/dialog
import widgets/menus
import widgets/toasts
import ../rules/exporting { write_sheet }
import ../rules/glossary { Glossary }
import ../rules/sample { sample_glossary }
import ../saved
import ./import_dialog { ImportDialog }
import ./terms_dialog { TermsDialog }

pub view Sharing(on.terms_imported) {
  var glossary_file: Text? = none
  var term_file: Text? = none

  <div class="row">
    <ImportButton label="Import CSV" on.read={@glossary_file = value}/>
    <ImportButton label="Import a term list" on.read={@term_file = value}/>
    <button on.click={Files.download(File([write_sheet(saved.glossary)], "glossary.csv"))}>
      <Icon name={icons.download}/>"Export CSV"
    </button>
    <menus.Menu class="ghost icon" aria-label="More">
      view label() { <Icon name={icons.ellipsis}/> }
      <menus.MenuItem on.click={start_over("Empty the glossary?", Glossary())}>
        "Start from nothing"
      </menus.MenuItem>
      <menus.MenuItem on.click={start_over("Go back to the sample?", sample_glossary())}>
        "Restore the sample"
      </menus.MenuItem>
    </menus.Menu>
    if @glossary_file is some(text) {
      <ImportDialog text={text} on.close={@glossary_file = none}/>
    }
    if @term_file is some(text) {
      <TermsDialog text={text} on.imported={on.terms_imported()} on.close={@term_file = none}/>
    }
  </div>
}

view ImportButton(label: Str, on.read: Text) {
  action open(file: File) {
    restart if running

    if await Files.read_text(file) is some(text) {
      await on.read(text)
    } else {
      toasts.show("That file couldn't be read. Save it as “CSV UTF-8”.", kind: :error)
    }
  }

  <uploads.FileButton
    accept=".csv,.tsv,.txt"
    multiple={false}
    on.files={for file in value { open(file) }}
  >
    <Icon name={icons.upload}/>{label}
  </uploads.FileButton>
}

action start_over(question: Text, replacement: Glossary) {
  skip if running

  detail = "All its entries will go, so export it first if you want to keep them."
  if await dialog.confirm(question, detail: detail, accept: "Start over", is_destructive: true) {
    saved.set_glossary(replacement)
  }
}
