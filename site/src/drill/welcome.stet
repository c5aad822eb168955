// The first screen, which shows the three things that are marked.
import icons { Icon }
import ../parts/tiles { JoinedTiles, LooseTiles }
import ../rules/compound { Compound }
import ../saved
import ./session

// The best example has a linking s, and a first part whose article loses.
fn teaching_value(compound: Compound) -> (Bool, Bool, Bool) {
  first = compound.links[0]
  (
    compound.links.size == 1,
    first.change_to_explain() == :adds_s,
    first.noun.gender != compound.gender(),
  )
}

pub view Welcome() {
  <main class="flow welcome">
    <hgroup>
      <h1>"Two words in English. One in Swedish."</h1>
      <p>
        "Practice the item names in your team's glossary. What you miss comes back in other words."
      </p>
    </hgroup>
    if saved.glossary.compounds.max_by(teaching_value) is some(example) {
      <Lesson example={example}/>
    }
    <StartButtons/>
  </main>
}

pub view StartButtons() {
  if saved.glossary.compounds.is_empty() {
    <div class="empty">
      <p>"The drill needs at least one approved compound."</p>
      <a class="button primary" href="/?screen=glossary">"Open the glossary"</a>
    </div>
    return
  }

  <div class="start">
    <button class="primary large" on.click={session.start(:mixed)}>"Start a round"</button>
    <div class="row">
      <span class="muted">"Or practice one thing:"</span>
      <div class="row">
        <button on.click={session.start(:build)}><Icon name={icons.hammer}/>"Build"</button>
        <button on.click={session.start(:cut)}><Icon name={icons.scissors}/>"Cut"</button>
        <button on.click={session.start(:article)}><Icon name={icons.tag}/>"En or ett"</button>
      </div>
    </div>
  </div>
}

view Lesson(example: Compound) {
  <div class="bench">
    <div class="example">
      <LooseTiles nouns={example.nouns()}/>
      <span class="arrow"><Icon name={icons.arrow_right}/></span>
      <JoinedTiles compound={example}/>
    </div>
    <dl class="lessons">
      <div>
        <dt class="eyebrow">"Split"</dt>
        <dd>"The parts are written together. Know where they meet, but leave no space there."</dd>
      </div>
      <div>
        <dt class="eyebrow">"Linking letter"</dt>
        <dd>"A noun has a joining form, which may add an s or lose a vowel."</dd>
      </div>
      <div>
        <dt class="eyebrow">"Gender"</dt>
        <dd>
          "The last part alone decides between "
          <i lang="sv">"en"</i>
          " and "
          <i lang="sv">"ett"</i> "."
        </dd>
      </div>
    </dl>
  </div>
}
