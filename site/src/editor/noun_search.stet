import widgets/combobox { Combobox }
import ../parts/tiles { NounTag }
import ../rules/noun { Noun }
import ../rules/picking { find_nouns }
import ../saved

// `search` is what has been typed and not yet picked. A dialog mustn't save as if it weren't there.
pub view NounSearch(label: Str, edit search: Text, on.pick: Noun, ...div) {
  <div class="stack" style.--gap="0.35rem" ...>
    <label for="noun-search">{label}</label>
    <Combobox
      id="noun-search"
      placeholder="Search in Swedish or English"
      mode={:auto_highlight}
      text={@search}
      options={find_nouns(saved.glossary, @search)}
      no_options="The glossary has no such noun"
      on.input={@search = value}
      on.pick={
        on.pick(value)
        @search = ""
      }
    >
      view row(noun) {
        <NounTag gender={noun.gender} word={noun.word}/> " {noun.english}"
      }
    </Combobox>
  </div>
}
