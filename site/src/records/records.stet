// The screen that shows what a learner's misses were traced to.
import icons { Icon }
import widgets/dialog
import ../parts/topic_name { TopicName }
import ../rules/report { WeakSpot, habits_shown, weak_spots }
import ../saved
import ./parts_table { PartsTable }

pub view Records() {
  <main class="flow">
    <header>
      <hgroup>
        <h1>"Your records"</h1>
        <p>"A miss keeps coming back until you get it right twice in a row."</p>
      </hgroup>
      if not saved.progress.records.is_empty() {
        <button class="ghost" on.click={erase()}>
          <Icon name={icons.eraser}/>"Erase my records"
        </button>
      }
    </header>
    if saved.progress.records.is_empty() {
      <div class="empty">
        <p>"Answer a few words, and you'll see here which parts and habits trip you up."</p>
        <a class="button primary" href="/">"Go to the drill"</a>
      </div>
    } else {
      <div class="columns"><ComingBack/><Habits/></div>
      <PartsTable/>
    }
  </main>
}

action erase() {
  skip if running

  if await dialog.confirm(
    "Erase your records?",
    detail: "The glossary stays as it is.",
    accept: "Erase",
    is_destructive: true,
  ) {
    saved.erase_progress()
  }
}

view ComingBack() {
  live spots = weak_spots(saved.glossary, saved.progress)

  <div class="panel coming-back">
    <h2>"Coming back ({@spots.size})"</h2>
    if @spots.is_empty() { <p class="muted">"Nothing is waiting for another try."</p> }
    <ul class="list">
      for i, spot in @spots key i {
        <li>
          <div>
            <TopicName topic={spot.topic}/>
            <small>"Missed in {spot.record.missed_in}. {outlook(spot)}"</small>
          </div>
          <span class="badge warning">"{spot.record.owed} to go"</span>
        </li>
      }
    </ul>
  </div>
}

fn outlook(spot: WeakSpot) -> Text {
  if spot.words.is_empty() { return "No approved word can bring it back yet." }
  others = spot.words.count(word => word != spot.record.missed_in)
  if others == 0 {
    return "No other word practices it, so that one will return."
  }

  "It can return in {others.with_noun("other word", "other words")}."
}

view Habits() {
  live habits = habits_shown(saved.progress)

  <div class="panel habits">
    <h2>"Habits"</h2>
    if @habits.is_empty() {
      <p class="muted">"None of your misses looks like a habit."</p>
    }
    <ul class="list">
      for habit in @habits {
        <li>
          <div><span>{habit.label}</span><small>{habit.cure}</small></div>
          <span class="badge">
            {saved.progress.record(:habit(habit)).missed.with_noun("time", "times")}
          </span>
        </li>
      }
    </ul>
  </div>
}
