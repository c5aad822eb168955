import icons { Icon }
import ./drill/drill { Drill }

view Page() {
  <div class="shell">
    <header>
      <a class="brand" href="/"><Icon name={icons.puzzle}/>"Swedish Words That Join"</a>
    </header>
    <Drill/>
  </div>
}
