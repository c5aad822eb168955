// The exercise in which the learner takes a word apart. Its English isn't shown, so any reading
// that the glossary supports is a fair answer.
import icons { Icon }
import ../rules/compound { Change, Compound }
import ../rules/noun { shown_leading }
import ../saved
import ./controls { ArticleChoice, CheckButton }
import ./session

pub view CutCard(compound: Compound) {
  live pieces = session.draft.pieces(saved.glossary, compound)

  <form class="exercise" on.submit={session.check()}>
    <hgroup>
      <p class="eyebrow">"Cut it apart"</p>
      <h1 tabindex="-1" autofocus>"Where do the nouns meet?"</h1>
    </hgroup>
    <CuttableWord word={compound.spelling()}/>
    if @pieces.size == 1 {
      <p class="how muted">"Press between two letters to cut, and again to mend."</p>
    } else {
      <div class="pieces">
        for i, piece in @pieces key i {
          if i < @pieces.size - 1 {
            <LeadingPiece piece={piece} is_before_hyphen={@pieces[i + 1].starts_with("-")}/>
          } else {
            <LastPiece piece={piece}/>
          }
        }
      </div>
    }
    <CheckButton/>
  </form>
}

view CuttableWord(word: Str) {
  <div class="cuttable" role="group" aria-label={word} style.--letters={word.char_count()}>
    for i, letter in word.char_list() key i {
      if i > 0 {
        <button
          type="button"
          class="plain gap"
          aria-label="Cut after {word.first_chars(i)}"
          aria-pressed={session.draft.cuts.has(i)}
          on.click={session.toggle_cut(i)}
        >
          <Icon name={icons.scissors}/>
        </button>
      }
      <span aria-hidden="true">"{letter}"</span>
    }
  </div>
}

view LeadingPiece(piece: Str, is_before_hyphen: Bool) {
  shown: Text = if is_before_hyphen { piece } else { shown_leading(piece) }

  <div class="piece">
    <div><b lang="sv">{shown}</b><small>"How does the noun join?"</small></div>
    <div class="changes" role="group" aria-label="How {piece} joins">
      for change in Change.all {
        <button
          type="button"
          aria-pressed={session.draft.changes.get(piece) == change}
          on.click={session.choose_change(piece, change)}
        >
          {change.label}
        </button>
      }
    </div>
  </div>
}

view LastPiece(piece: Str) {
  <div class="piece">
    <div><b lang="sv">{piece}</b><small>"Which article does the word take?"</small></div>
    <ArticleChoice/>
  </div>
}
