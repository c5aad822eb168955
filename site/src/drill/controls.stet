// The controls that several exercises share.
import ../rules/noun { Gender }
import ./session

pub view ArticleChoice() {
  <div class="articles" role="group" aria-label="Article">
    for gender in Gender.all {
      <button
        type="button"
        class={gender.name}
        lang="sv"
        aria-pressed={session.draft.article == gender}
        on.click={session.choose_article(gender)}
      >
        {gender.name}
      </button>
    }
  </div>
}

pub view CheckButton() {
  <div class="check">
    <button class="primary large">"Check"</button>
    <p class="hint" role="status">{session.hint}</p>
  </div>
}
