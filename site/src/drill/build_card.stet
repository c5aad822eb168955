// The exercise in which the learner joins nouns.
import browser
import ../parts/tiles { LooseTiles }
import ../rules/compound { Compound }
import ../saved
import ./controls { ArticleChoice, CheckButton }
import ./session

pub view BuildCard(compound: Compound) {
  // Genders are given the first time that a noun ends a word, and have to be remembered after that.
  is_new = not saved.progress.records.has(:part(compound.last.id(), :gender))

  <form class="exercise" on.submit={session.check()}>
    <hgroup>
      <p class="eyebrow">"Build the Swedish name"</p>
      <h1>{compound.english}</h1>
    </hgroup>
    <LooseTiles nouns={compound.nouns()} shows_genders={is_new}/>
    <div class="answer">
      <ArticleChoice/>
      <WordField longest={2 * compound.spelling().size + 10}/>
    </div>
    <CheckButton/>
  </form>
}

// A newcomer's keyboard may not have å, ä or ö, so each has a button.
view WordField(longest: Int) {
  var field: HTMLInputElement? = none

  fn insert(letter: Str) {
    input = @field else return
    end = input.value.utf16_size()
    before = String.slice(input.value, 0, input.selection_start else end) + letter
    session.write(before + String.slice(input.value, input.selection_end else end, end))
    Window.focus("answer")
    Window.place_caret("answer", before)
  }

  <div class="word-field">
    <input
      id="answer"
      aria-label="Swedish name"
      lang="sv"
      autocomplete="off"
      autocapitalize="off"
      autocorrect="off"
      spellcheck="false"
      autofocus
      maxlength={longest}
      value={session.draft.typed}
      on.input={session.write(value)}
      on.mount={@field = element}
    />
    <div class="letters">
      for letter in ["å", "ä", "ö"] {
        <button type="button" class="small" lang="sv" on.click={insert(letter)}>{letter}</button>
      }
      <small class="muted">"You can type the article too."</small>
    </div>
  </div>
}
