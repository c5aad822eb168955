import widgets/combobox { Combobox }
import ../parts/tiles { NounTag }
import ../rules/noun { BadEntry, Noun, tidy }
import ../rules/picking { find_nouns }
import ../saved

// `search` is what has been typed and not yet picked.
pub view NounSearch(label: Str, edit search: Text, on.pick: Noun, ...div) {
  <div class="stack" style.--gap="0.35rem" ...>
    <label for="noun-search">{label}</label>
    <Combobox
      id="noun-search"
      placeholder="Search in Swedish or English"
      mode={:auto_highlight}
      text={@search}
      options={find_nouns(saved.glossary, @search)}
      no_options="The glossary has no such noun"
      on.input={@search = value}
      on.pick={
        on.pick(value)
        @search = ""
      }
    >
      view row(noun) {
        <NounTag gender={noun.gender} word={noun.word}/> " {noun.english}"
      }
    </Combobox>
  </div>
}

// A dialog mustn't save as if a search weren't there. `outcome` is what picking a noun does to it.
pub fn check_no_search(search: Str, label: Str, outcome: Str) fails BadEntry {
  left = tidy(search)
  if left.is_empty() { return }
  fail BadEntry {
    message: "“{left}” hasn't been {outcome}. Pick it from the list, or empty “{label}”.",
  }
}
