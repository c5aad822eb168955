import calls { CallError }
import icons { Icon }
import widgets/dialog
import ./drill/drill { Drill }
import ./records/records { Records }

type Screen = drill | records

// The screen is in the query string, so that a host needs to serve only one file.
view Home(screen: Screen = :drill) at "/" {
  <div class="shell">
    <header>
      <a class="brand" href="/"><Icon name={icons.puzzle}/>"Swedish Words That Join"</a>
      <nav>
        <a href="/" aria-current={if screen == :drill { "page" }}>
          <Icon name={icons.swords}/>"Drill"
        </a>
        <a href="/?screen=records" aria-current={if screen == :records { "page" }}>
          <Icon name={icons.target}/>"Records"
        </a>
      </nav>
    </header>
    match screen {
      :drill => <Drill/>
      :records => <Records/>
    }
    <dialog.ConfirmDialog/>
  </div>
}

view Missing(error: CallError) at else {
  <main class="flow narrow">
    <h1>{error.message}</h1>
    <a href="/">"Go to the drill"</a>
  </main>
}
