// The screen on which a team keeps its glossary.
import ./noun_table { NounTable }

pub view Editor() {
  <main class="flow">
    <header>
      <hgroup>
        <h1>"Your team's glossary"</h1>
        <p>"Every spelling that the drill expects comes from here."</p>
      </hgroup>
    </header>
    <div class="panel"><NounTable/></div>
  </main>
}
