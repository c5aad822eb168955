// The buttons that deal with the glossary as a whole.
import browser
import icons { Icon }
import uploads
import widgets/dialog
import widgets/menus
import widgets/toasts
import ../rules/glossary { Glossary }
import ../rules/sample { sample_glossary }
import ../rules/sheet { write_sheet }
import ../saved
import ./import_dialog { ImportDialog }

pub view Sharing() {
  var opened: Text? = none

  action open(file: File) {
    restart if running

    @opened = await Files.read_text(file)
    if @opened is none {
      toasts.show("That file couldn't be read. Save it as “CSV UTF-8”.", kind: :error)
    }
  }

  <div class="row">
    <uploads.FileButton
      accept=".csv,.tsv,.txt"
      multiple={false}
      on.files={for file in value { open(file) }}
    >
      <Icon name={icons.upload}/>"Import CSV"
    </uploads.FileButton>
    <button on.click={Files.download(File([write_sheet(saved.glossary)], "glossary.csv"))}>
      <Icon name={icons.download}/>"Export CSV"
    </button>
    <menus.Menu class="ghost icon" aria-label="More">
      view label() { <Icon name={icons.ellipsis}/> }
      <menus.MenuItem on.click={start_over("Empty the glossary?", Glossary())}>
        "Start from nothing"
      </menus.MenuItem>
      <menus.MenuItem on.click={start_over("Go back to the sample?", sample_glossary())}>
        "Restore the sample"
      </menus.MenuItem>
    </menus.Menu>
    if @opened is some(text) { <ImportDialog text={text} on.close={@opened = none}/> }
  </div>
}

action start_over(question: Text, replacement: Glossary) {
  skip if running

  detail = "All its entries will go, so export it first if you want to keep them."
  if await dialog.confirm(question, detail: detail, accept: "Start over", is_destructive: true) {
    saved.set_glossary(replacement)
  }
}
