// The exercise in which the learner only chooses the article.
import ../parts/clicks { is_first_click }
import ../rules/compound { Compound }
import ../rules/noun { Gender }
import ./session

pub view ArticleCard(compound: Compound) {
  fn choose(gender: Gender) {
    session.choose_article(gender)
    session.check()
  }

  <div class="exercise">
    <hgroup>
      <p class="eyebrow">"Choose the article"</p>
      <h1 class="word" lang="sv" tabindex="-1" autofocus>{compound.spelling()}</h1>
      <p>{compound.english}</p>
    </hgroup>
    <div class="choices">
      for gender in Gender.all {
        <button
          class={gender.name}
          lang="sv"
          on.click={if is_first_click(event) { choose(gender) }}
        >
          {gender.name}
        </button>
      }
    </div>
  </div>
}
