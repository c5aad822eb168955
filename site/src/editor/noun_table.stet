import fields
import icons { Icon }
import extra/data_table { DataTable, actions_column, column }
import widgets/toasts
import ../parts/tiles { NounTag }
import ../rules/glossary { Glossary }
import ../rules/noun { Noun, NounId, swedish_order }
import ../saved
import ./noun_dialog { NounDialog }
import ./row_buttons { RowButtons }

data NounRow { noun: Noun, order: Text, forms: Text, compounds: Int }
pub NounRow is fields.Fields

fn noun_rows(glossary: Glossary) -> List<NounRow> {
  var counts = Map<NounId, Int>()
  for compound in glossary.compounds {
    for id in Set.of(compound.nouns().map(noun => noun.id())) { counts.get_or_insert(id, 0) += 1 }
  }

  glossary.nouns.values().map(noun => NounRow {
    noun,
    order: swedish_order(noun.word),
    forms: noun.shown_forms(),
    compounds: counts.get(noun.id()) else 0,
  })
}

pub view NounTable() {
  var is_adding = false
  var editing: Noun? = none
  live columns = [
    column("order", "Noun", also_shows: ["noun.word"]),
    column("forms", "Joins as"),
    column("noun.english", "English"),
    column("compounds", "Used in"),
    actions_column("Actions", width: 96),
  ]
  live rows = noun_rows(saved.glossary)
  live table = data_table.table(@rows, row => row.noun.name(), @columns, default_sort: "order")

  <DataTable
    table={@table}
    label="Nouns"
    empty="There are no nouns yet. Add two, and then join them."
  >
    view buttons() {
      <button class="primary" on.click={@is_adding = true}>
        <Icon name={icons.plus}/>"Add a noun"
      </button>
    }
    view cell(row, field) {
      match field {
        "order" => <NounTag gender={row.noun.gender} word={row.noun.word}/>
        "forms" if row.forms.is_empty() => <span class="muted">"last part only"</span>
        "forms" => <span class="swedish" lang="sv">{row.forms}</span>
        "actions" => <RowButtons
          name={row.noun.name()}
          on.open={@editing = row.noun}
          on.remove={remove(row.noun)}
        />
        else => "{@table.cell_text(row, field)}"
      }
    }
  </DataTable>
  if @is_adding {
    <NounDialog before={none} on.close={@is_adding = false}/>
  }
  if @editing is some(noun) { <NounDialog before={noun} on.close={@editing = none}/> }
}

action remove(noun: Noun) {
  overlap if running

  {
    saved.remove_noun(noun)
    if await toasts.show_with_button("Removed “{noun.name()}”.", "Undo") {
      saved.save_noun(none, noun)
    }
  } catch refusal {
    toasts.show(refusal.message(), kind: :warning)
  }
}
