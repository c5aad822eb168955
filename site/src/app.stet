import calls { CallError }
import icons { Icon }
import widgets/dialog
import widgets/toasts
import ./drill/drill { Drill }
import ./editor/editor { Editor }
import ./records/records { Records }
import ./rules/draft { Draft }
import ./saved

// The records take no verdict but one that `Draft.mark` has just given.
claim before saved.record(verdict) { Draft.mark returned verdict }

// Erasing the records, and starting the glossary over, wait for a yes.
claim before saved.erase_progress() { dialog.confirm returned true }
claim before saved.set_glossary(_) { dialog.confirm returned true }

type Screen = drill | records | glossary

// The screen is in the query string, so that a host needs to serve only one file.
view Home(screen: Screen = :drill) at "/" {
  <div class="shell">
    <header>
      <a class="brand" href="/"><Icon name={icons.puzzle}/>"Swedish Words That Join"</a>
      <nav>
        <a href="/" aria-current={if screen == :drill { "page" }}>
          <Icon name={icons.swords}/>"Drill"
        </a>
        <a href="/?screen=records" aria-current={if screen == :records { "page" }}>
          <Icon name={icons.target}/>"Records"
        </a>
        <a href="/?screen=glossary" aria-current={if screen == :glossary { "page" }}>
          <Icon name={icons.book_open}/>"Glossary"
        </a>
      </nav>
    </header>
    if saved.is_glossary_unreadable {
      <p class="alert warning unreadable">
        "The saved glossary couldn't be read, so this is the sample. Import your team's file again."
      </p>
    }
    if saved.is_progress_unreadable {
      <p class="alert warning unreadable">
        "Your saved records couldn't be read, so they start afresh."
      </p>
    }
    if saved.are_terms_unreadable {
      <p class="alert warning unreadable">
        "The saved waiting terms couldn't be read. Import your term list again."
      </p>
    }
    match screen {
      :drill => <Drill/>
      :records => <Records/>
      :glossary => <Editor/>
    }
    <dialog.ConfirmDialog/>
    <toasts.ToastList/>
  </div>
}

view Missing(error: CallError) at else {
  <main class="flow narrow">
    <h1>{error.message}</h1>
    <a href="/">"Go to the drill"</a>
  </main>
}
