// An answer's marks, and what its misses were traced to.
import icons { Icon }
import ../parts/clicks { is_first_click }
import ../parts/mark_icon { MarkIcon }
import ../parts/tiles { JoinedTiles }
import ../parts/topic_name { TopicName }
import ../rules/advice { explain }
import ../rules/round { Turn }
import ../rules/topic { Skill }
import ./session

pub view Feedback(turn: Turn) {
  verdict = turn.verdict

  <div class="exercise">
    <div id="feedback" class="exercise">
      <h1 class="eyebrow" class.right={verdict.is_right()}>
        if verdict.is_right() { "Rätt! That's right" } else { "Not quite. The answer is" }
      </h1>
      <div>
        <JoinedTiles compound={verdict.reading}/>
        <p class="meaning">{meaning(turn)}</p>
      </div>
      <dl class="marks">
        for skill in Skill.all if is_shown(turn, skill) {
          <div class="is-{verdict.mark(skill).name}">
            <dt><MarkIcon mark={verdict.mark(skill)}/>{skill.label}</dt>
            <dd>{explain(verdict, skill)}</dd>
          </div>
        }
      </dl>
      if not verdict.is_right() {
        <div class="traced">
          <h2 class="eyebrow">"Traced to"</h2>
          <ul>
            for i, topic in verdict.missed_topics() key i { <li><TopicName topic={topic}/></li> }
          </ul>
        </div>
      }
    </div>
    <NextButton/>
  </div>
}

// The held Enter that checked an answer mustn't also dismiss its marks.
view NextButton() {
  <button
    class="primary large next"
    autofocus
    aria-describedby="feedback"
    on.keydown={if event.repeat and event.key == "Enter" { event.prevent_default() }}
    on.click={if is_first_click(event) { session.go_on() }}
  >
    "Next"
    <Icon name={icons.arrow_right}/>
  </button>
}

fn is_shown(turn: Turn, skill: Skill) -> Bool {
  match skill {
    :gender => true
    :split | :link => turn.question.exercise != :article
    :spelling => turn.verdict.mark(skill) == :missed
  }
}

fn meaning(turn: Turn) -> Text {
  (asked, reading) = (turn.question.compound, turn.verdict.reading)
  if reading == asked { return asked.english }
  "You found another reading, {reading.nouns().map(noun => noun.english).join(" + ")}. "
    + "The team's is “{asked.name()}”, {asked.pieces().join(" + ")} ({asked.english})."
}
