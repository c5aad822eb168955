import icons { Icon }
import ./drill/welcome { Welcome }

view Page() {
  <div class="shell">
    <header>
      <a class="brand" href="/"><Icon name={icons.puzzle}/>"Swedish Words That Join"</a>
    </header>
    <Welcome/>
  </div>
}
