// The drill's screen, and the frame that's around each question.
import icons { Icon }
import ../parts/topic_name { TopicName }
import ../rules/question { Question }
import ../saved
import ./article_card { ArticleCard }
import ./build_card { BuildCard }
import ./cut_card { CutCard }
import ./feedback { Feedback }
import ./session
import ./summary { Summary }
import ./welcome { Welcome }

pub view Drill() {
  match session.stage {
    :welcome => <Welcome/>
    :asking(question) => <Frame number={session.round.turns.size + 1}>
      <Card question={question}/>
    </Frame>
    :marked(turn) => <Frame number={session.round.turns.size}><Feedback turn={turn}/></Frame>
    :over => <Summary round={session.round}/>
  }
}

view Frame(number: Int, children: view()) {
  live length = session.round.length(saved.glossary)

  <main class="flow round">
    <div class="row">
      <span class="eyebrow count">"Word {number} of {@length}"</span>
      <div class="steps" aria-hidden="true">
        for i in 0..@length {
          was_right = session.round.turns.get(i)?.verdict.is_right()
          <span
            class.now={i + 1 == number}
            class.right={was_right == true}
            class.missed={was_right == false}
          ></span>
        }
      </div>
      <button class="ghost small" on.click={session.end_round()}>"End round"</button>
    </div>
    <div class="bench">children()</div>
  </main>
}

view Card(question: Question) {
  if question.follows is some(topic) {
    <p class="follow-up">
      <Icon name={icons.repeat}/>
      // Naming a habit, or a part of a word that's to be cut, would give the answer away.
      if topic is :habit(_) or question.exercise == :cut {
        "Another try at something that you missed"
      } else {
        <span>"Another try: " <TopicName topic={topic}/></span>
      }
    </p>
  }
  match question.exercise {
    :build => <BuildCard compound={question.compound}/>
    :cut => <CutCard compound={question.compound}/>
    :article => <ArticleCard compound={question.compound}/>
  }
}
