// The screen on which a team keeps its glossary.
import widgets/tabs
import ../saved
import ./compound_table { CompoundTable }
import ./noun_table { NounTable }
import ./sharing { Sharing }
import ./waiting_panel { WaitingPanel }

type Section = nouns | compounds | waiting

pub view Editor() {
  var section = Section.nouns

  <main class="flow">
    <header>
      <hgroup>
        <h1>"Your team's glossary"</h1>
        <p>"Every spelling that the drill expects comes from here."</p>
      </hgroup>
      <Sharing on.terms_imported={@section = :waiting}/>
    </header>
    if saved.is_sample {
      <p class="alert sample-note">
        "This is a sample from a made-up game. Edit it, or import your own. An export shows the format."
      </p>
    }
    <div class="panel">
      <tabs.Tabs
        id="entries"
        aria-label="Entries"
        style.flex-wrap="wrap"
        style.row-gap="0"
        items={Section.all}
        selected={@section}
        on.select={@section = value}
      >
        view label(tab) {
          match tab {
            :nouns => "Nouns ({saved.glossary.nouns.size})"
            :compounds => "Approved compounds ({saved.glossary.compounds.size})"
            :waiting => "Waiting ({saved.waiting_list.entries.size})"
          }
        }
      </tabs.Tabs>
      <tabs.Panel id="entries">
        match @section {
          :nouns => <NounTable/>
          :compounds => <CompoundTable/>
          :waiting => <WaitingPanel/>
        }
      </tabs.Panel>
    </div>
  </main>
}
