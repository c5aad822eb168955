// The waiting terms, each with the readings that the page proposes for it.
import fields
import icons { Icon }
import extra/data_table { DataTable, actions_column, column }
import ../parts/clicks { is_first_click }
import ../parts/tiles { NounTag }
import ../rules/compound { Compound }
import ../rules/leftovers { leftovers_of }
import ../rules/standing { Standing, standing_of }
import ../rules/term { Term }
import ../saved
import ./mending { Mend, MendButtons }
import ./settling

const most_readings = 10

table Status | label: Str | tone: Literal {
  ready      | "Ready"    | "success"
  choose     | "Choose"   | "primary"
  stuck      | "Stuck"    | "warning"
}

// `reason` is empty unless the term is stuck.
data TermRow { term: Term, status: Status, reason: Text = "" }
pub TermRow is fields.Fields

fn term_row(term: Term, standing: Standing) -> TermRow {
  match standing {
    :ready(_) => TermRow { term, status: :ready }
    :choose => TermRow { term, status: :choose }
    :stuck(obstacle) => TermRow { term, status: :stuck, reason: obstacle.message() }
  }
}

fn title(term: Term) -> Text { "{term.spelling} ({term.english})" }

pub view WaitingTable(on.mend: Mend) {
  live columns = [
    column("term.spelling", "Term", sortable: false, cell_class: "wrap"),
    column("term.english", "English", sortable: false, cell_class: "wrap"),
    column("status", "Status", sortable: false, filter: true),
    column("readings", "Readings", cell_class: "wrap", has_data: false),
    actions_column("Actions"),
  ]
  live rows = saved.waiting_list.terms()
    .map(term => term_row(term, standing_of(term, saved.glossary, saved.lexicon)))
  live table = data_table.table(@rows, row => title(row.term), @columns)

  <DataTable
    table={@table}
    label="Waiting terms"
    empty="Nothing is waiting. Import a term list with the headings swedish and english."
  >
    view buttons() {
      <button
        class="primary"
        disabled={not @rows.any(row => row.status == :ready)}
        on.click={settling.approve_all()}
      >
        <Icon name={icons.check}/>"Approve all ready"
      </button>
    }
    view cell(row, field) {
      match field {
        "term.spelling" => <span class="swedish term" lang="sv">
          if row.term.article is some(article) { <i>"{article.name} "</i> }
          {row.term.spelling}
        </span>
        "status" => <span class="badge {row.status.tone}">{row.status.label}</span>
        "readings" => <Readings row={row} on.mend={on.mend(value)}/>
        "actions" => <button
          class="ghost icon small"
          aria-label="Dismiss {title(row.term)}"
          on.click={if is_first_click(event) { settling.dismiss(row.term) }}
        >
          <Icon name={icons.x}/>
        </button>
        else => "{@table.cell_text(row, field)}"
      }
    }
  </DataTable>
}

view Readings(row: TermRow, on.mend: Mend) {
  // The extra one only tells whether there are more.
  live found = saved.lexicon.readings(row.term, most_readings + 1)

  <div class="readings">
    for i, reading in @found[..min(@found.size, most_readings)] key i {
      <div class="reading">
        <Parts reading={reading}/>
        match saved.glossary.refusal_of(reading) {
          none => <ApproveButton reading={reading}/>
          some(refusal) => if row.status == :choose { <p class="reason">{refusal.message()}</p> }
        }
      </div>
    }
    if @found.size > most_readings { <p class="more">"There are more readings than these."</p> }
    if row.status == :stuck { <p class="reason">{row.reason}</p> }
    for leftover in leftovers_of(row.term, saved.lexicon) key leftover.name() {
      <div class="reading">
        <div class="lack">
          "It may lack the {leftover.lack.label.lower_ascii()} "
          <span class="swedish" lang="sv">{leftover.name()}</span>
        </div>
        <MendButtons
          leftover={leftover}
          context=", for {title(row.term)}"
          on.mend={on.mend(value)}
        />
      </div>
    }
  </div>
}

view ApproveButton(reading: Compound) {
  nouns = reading.nouns().map(noun => noun.name()).join(", ")

  <button
    class="small"
    aria-label="Approve {reading.pieces().join(" + ")} ({nouns}) as {reading.english}"
    on.click={if is_first_click(event) { settling.approve(reading) }}
  >
    "Approve"
  </button>
}

view Parts(reading: Compound) {
  <div>
    <span class="swedish pieces" lang="sv">{reading.pieces().join(" + ")}</span>
    <div class="nouns">
      for i, noun in reading.nouns() key i {
        <span><NounTag gender={noun.gender} word={noun.word}/>" {noun.english} "</span>
      }
    </div>
  </div>
}
