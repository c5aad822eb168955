// The end of a round.
import ../parts/mark_icon { MarkIcon }
import ../parts/tiles { JoinedWord }
import ../rules/round { Round, Turn }
import ../rules/topic { Skill, main_skills }
import ../saved
import ./welcome { StartButtons }

pub view Summary(round: Round) {
  right = round.turns.count(turn => turn.verdict.is_right())

  <main class="flow summary">
    <div class="bench exercise">
      <hgroup>
        <p class="eyebrow">
          if right == round.turns.size { "Alla rätt! A perfect round" } else { "Round over" }
        </p>
        <h1 tabindex="-1" autofocus>"{right} of {round.turns.size} right in every way"</h1>
      </hgroup>
      <dl class="scores">
        for skill in main_skills { <Score round={round} skill={skill}/> }
      </dl>
      <ul class="words">
        for i, turn in round.turns key i { <AskedWord turn={turn}/> }
      </ul>
    </div>
    <StartButtons/>
  </main>
}

view Score(round: Round, skill: Skill) {
  (right, marked) = round.score(skill)

  if marked == 0 { return }

  <div>
    <dt>{skill.label}</dt>
    <dd style.--share="{100 * right / marked}%">"{right}/{marked}"</dd>
  </div>
}

view AskedWord(turn: Turn) {
  verdict = turn.verdict
  missed = Skill.all.filter(skill => verdict.mark(skill) == :missed)

  <li>
    <MarkIcon mark={if verdict.is_right() { :right } else { :missed }}/>
    <JoinedWord compound={verdict.reading}/>
    <small>" {missed.map(skill => Text(skill.name)).join(", ")}"</small>
  </li>
}
