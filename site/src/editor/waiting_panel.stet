// The Waiting tab: the terms, and under them all of their leftovers together.
import fields
import extra/data_table { DataTable, column }
import ../rules/leftovers { Leftover, count_leftovers }
import ../saved
import ./mending { Mend, MendButtons, MendDialog }
import ./waiting_table { WaitingTable }

data LeftoverRow { leftover: Leftover, name: Text, terms: Int }
pub LeftoverRow is fields.Fields

pub view WaitingPanel() {
  var mending: Mend? = none
  live leftovers = count_leftovers(saved.waiting_list.terms(), saved.lexicon)
    .map(it => LeftoverRow { leftover: it.leftover, name: it.leftover.name(), terms: it.terms })

  <WaitingTable on.mend={@mending = value}/>
  if not @leftovers.is_empty() {
    <LeftoverTable rows={@leftovers} on.mend={@mending = value}/>
  }
  if @mending is some(mend) { <MendDialog mend={mend} on.close={@mending = none}/> }
}

view LeftoverTable(rows: List<LeftoverRow>, on.mend: Mend) {
  live columns = [
    column("name", "Leftover", sortable: false, cell_class: "wrap"),
    column("leftover.lack", "Kind", sortable: false),
    column("terms", "Terms", sortable: false),
    column("buttons", "Add it", has_data: false),
  ]
  live table = data_table.table(rows, row => "{row.name} {row.leftover.lack.name}", @columns)

  <section class="leftovers stack">
    <hgroup>
      <h2>"Missing parts"</h2>
      <p>"What's left over in the terms that have no reading. Not all of these are real words."</p>
    </hgroup>
    <DataTable table={@table} label="Leftovers">
      view cell(row, field) {
        match field {
          "name" => <span class="swedish" lang="sv">{row.name}</span>
          "leftover.lack" => "{row.leftover.lack.label}"
          "buttons" => <MendButtons leftover={row.leftover} on.mend={on.mend(value)}/>
          else => "{@table.cell_text(row, field)}"
        }
      }
    </DataTable>
  </section>
}
