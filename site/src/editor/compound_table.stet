import fields
import icons { Icon }
import extra/data_table { DataTable, actions_column, column }
import widgets/toasts
import ../parts/tiles { JoinedWord }
import ../rules/compound { Compound }
import ../rules/noun { swedish_order }
import ../saved
import ./compound_dialog { CompoundDialog }
import ./row_buttons { RowButtons }

data CompoundRow { compound: Compound, spelling: Text, order: Text, parts: Text }
pub CompoundRow is fields.Fields

fn compound_row(compound: Compound) -> CompoundRow {
  parts = compound.nouns().map(noun => noun.name()).join(" + ")
  spelling = compound.spelling()
  CompoundRow { compound, spelling, order: swedish_order(spelling), parts }
}

pub view CompoundTable() {
  var is_adding = false
  var editing: Compound? = none
  live columns = [
    column("order", "Compound", also_shows: ["spelling"]),
    column("parts", "Parts"),
    column("compound.english", "English"),
    actions_column("Actions", width: 96),
  ]
  live rows = saved.glossary.compounds.map(compound_row)
  live table =
    data_table.table(@rows, row => "{row.spelling} {row.parts}", @columns, default_sort: "order")

  <DataTable table={@table} label="Approved compounds" empty="No compound has been approved yet.">
    view buttons() {
      <button class="primary" on.click={@is_adding = true}>
        <Icon name={icons.plus}/>"Add a compound"
      </button>
    }
    view cell(row, field) {
      match field {
        "order" => <JoinedWord compound={row.compound}/>
        "actions" => <RowButtons
          name={row.spelling}
          on.open={@editing = row.compound}
          on.remove={remove(row.compound)}
        />
        else => "{@table.cell_text(row, field)}"
      }
    }
  </DataTable>
  if @is_adding {
    <CompoundDialog before={none} on.close={@is_adding = false}/>
  }
  if @editing is some(compound) {
    <CompoundDialog before={compound} on.close={@editing = none}/>
  }
}

action remove(compound: Compound) {
  overlap if running

  place = saved.glossary.compounds.find(compound) else return
  saved.remove_compound(compound)
  if await toasts.show_with_button("Removed “{compound.spelling()}”.", "Undo") {
    saved.restore_compound(compound, place) catch refusal {
      toasts.show(refusal.message(), kind: :warning)
    }
  }
}
