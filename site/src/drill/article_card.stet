// The exercise in which the learner only chooses the article.
import ../rules/compound { Compound }
import ../rules/noun { Gender }
import ./session

pub view ArticleCard(compound: Compound) {
  // The second half of a double click on Next may land here, and isn't an answer.
  fn choose(gender: Gender, click_count: Int) {
    if click_count > 1 { return }
    session.choose_article(gender)
    session.check()
  }

  <div class="exercise">
    <hgroup>
      <p class="eyebrow">"Choose the article"</p>
      <h1 class="word" lang="sv" tabindex="-1" autofocus>{compound.spelling()}</h1>
      <p>{compound.english}</p>
    </hgroup>
    <div class="choices">
      for gender in Gender.all {
        <button class={gender.name} lang="sv" on.click={choose(gender, event.click_count)}>
          {gender.name}
        </button>
      }
    </div>
  </div>
}
