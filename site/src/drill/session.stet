// The round that's being played. It outlasts a visit to another screen, but not a reload.
import ../rules/compound { Change }
import ../rules/draft { Draft }
import ../rules/noun { Gender }
import ../rules/question { Question }
import ../rules/round { Mode, Round, Turn }
import ../saved

pub type Stage = welcome | asking(Question) | marked(Turn) | over

pub var stage = Stage.welcome
pub var round = Round { mode: :mixed }
pub var draft = Draft {}

// Says what an answer lacks, from when it's checked too early until it's next changed.
pub var hint = ""

// An open question is replaced if its compound has been corrected or withdrawn meanwhile.
task follow_glossary {
  restart on saved.glossary

  if @stage is :asking(question) and not saved.glossary.compounds.has(question.compound) { deal() }
}

pub fn start(mode: Mode) {
  @round = Round { mode }
  deal()
}

pub fn go_on() {
  if @stage is :marked(_) { deal() }
}

pub fn end_round() {
  @stage = if @round.turns.is_empty() { :welcome } else { :over }
}

fn deal() {
  @draft = Draft {}
  @hint = ""
  match @round.next(saved.glossary, saved.progress, Random.below(1 << 32)) {
    some(question) => @stage = :asking(question)
    none => end_round()
  }
}

pub fn write(typed: Str) {
  :asking(question) = @stage else return
  @draft.write(typed, question.compound)
  @hint = ""
}

pub fn toggle_cut(cut: Int) {
  @draft.toggle_cut(cut)
  @hint = ""
}

pub fn choose_change(piece: Str, change: Change) {
  @draft.changes[piece] = change
  @hint = ""
}

pub fn choose_article(article: Gender) {
  @draft.article = article
  @hint = ""
}

pub fn check() {
  :asking(question) = copy @stage else return
  verdict = @draft.mark(saved.glossary, question) catch unfinished {
    @hint = unfinished.hint
    return
  }

  saved.record(verdict)
  turn = Turn { question, verdict }
  @round.turns.push(turn)
  @stage = :marked(turn)
}
