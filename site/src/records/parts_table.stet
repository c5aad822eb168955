// Each noun's record in each skill.
import fields
import extra/data_table
import ../parts/tiles { NounTag }
import ../rules/noun { Gender, NounId, swedish_order }
import ../rules/progress { Record }
import ../rules/report { misses_of, nouns_met }
import ../rules/topic { Skill }
import ../saved

data PartRow { word: Text, order: Text, gender: Gender, english: Text, misses: Int }
pub PartRow is fields.Fields

fn columns() -> List<data_table.Column> {
  var all: List<data_table.Column> = [
    data_table.column("order", "Part"), data_table.column("english", "English"),
  ]
  for skill in Skill.all {
    all.push(data_table.column(skill.name, skill.label, has_data: false))
  }

  all.push(data_table.column("misses", "Misses"))
  all
}

pub view PartsTable() {
  live rows = nouns_met(saved.glossary, saved.progress).map(noun => PartRow {
    word: noun.word,
    order: swedish_order(noun.word),
    gender: noun.gender,
    english: noun.english,
    misses: misses_of(noun, saved.progress),
  })

  live table = data_table.table(
    @rows,
    row => "{row.gender.name} {row.word}",
    columns(),
    default_sort: "-misses",
  )

  <div class="panel">
    <h2>"Parts you've met"</h2>
    <data_table.Table
      table={@table}
      label="Parts you've met"
      empty="None of them is in this glossary."
    >
      view cell(row, field) {
        if Skill.from_name(field) is some(skill) {
          <Tally
            record={saved.progress.record(
              :part(NounId { gender: row.gender, word: row.word }, skill)
            )}
          />
        } else if field == "order" {
          <NounTag gender={row.gender} word={row.word}/>
        } else {
          "{@table.cell_text(row, field)}"
        }
      }
    </data_table.Table>
    <data_table.Footer table={@table}/>
  </div>
}

view Tally(record: Record) {
  tries = record.right + record.missed

  if tries == 0 {
    <span class="muted">"–"</span>
  } else {
    <span class="badge" class.warning={record.owed > 0} class.success={record.owed == 0}>
      "{record.right} of {tries} right"
    </span>
  }
}
