// What was right and wrong in an answer, and which records that counts for.
import ./compound { Compound, Link }
import ./noun { Gender, Noun }
import ./topic { Habit, Skill, Topic }

// One thing that was noticed about how a word was written or cut. The article isn't among them.
// `unspaced` is `one_word` for a word with a hyphen at every join, which only shows one habit.
pub type Finding =
  | one_word
  | unspaced
  | spaced
  | hyphenated
  | ordered
  | misordered
  | spelled(Noun)
  | misspelled(noun: Noun, written: Text)
  | linked(Link)
  | mislinked(link: Link, written: Text)
  | cut_out(Noun)
  | miscut(Noun)
  | s_kept
  | s_strayed(Link)
  | change_named(Link)
  | change_misnamed(Link)

pub fn Finding.is_right(self) -> Bool {
  self is :one_word
    | :unspaced
    | :ordered
    | :spelled(_)
    | :linked(_)
    | :cut_out(_)
    | :s_kept
    | :change_named(_)
}

pub fn Finding.skill(self) -> Skill {
  match self {
    :one_word | :unspaced | :spaced | :hyphenated => :split
    :cut_out(_) | :miscut(_) | :s_kept | :s_strayed(_) => :split
    :linked(_) | :mislinked(_, _) | :change_named(_) | :change_misnamed(_) => :link
    :ordered | :misordered | :spelled(_) | :misspelled(_, _) => :spelling
  }
}

// The records that this counts for, or against.
pub fn Finding.topics(self) -> List<Topic> {
  claim not result.is_empty()
  claim every topic in result { not topic.is_gender() }

  // A part's record moves in the same skill as the mark that's shown.
  claim every topic in result {
    if topic is :part(_, skill) { skill == @skill() }
  }

  // No habit is blamed for a ticked noun's linking letter, and nor is any other noun.
  claim if self is :mislinked(link, _) and link.noun.joins_with_hyphen {
    result == [Topic.part(link.noun.id(), :link)]
  }

  match self {
    :one_word => [:habit(:spaces), :habit(:hyphens)]
    :unspaced | :spaced => [:habit(:spaces)]
    :hyphenated => [:habit(:hyphens)]
    :ordered | :misordered => [:habit(:wrong_order)]
    :s_kept | :s_strayed(_) => [:habit(:stray_s)]
    :spelled(noun) | :misspelled(noun, _) => [:part(noun.id(), :spelling)]
    :cut_out(noun) | :miscut(noun) => [:part(noun.id(), :split)]
    :change_named(link) | :change_misnamed(link) => link_topics(link, [])
    :linked(link) => link_topics(link, tempting_habits(link))
    :mislinked(link, written) =>
      link_topics(link, tempting_habits(link).filter(it => habit_behind(link, written) == it))
  }
}

fn link_topics(link: Link, habits: [Habit]) -> List<Topic> {
  [Topic.part(link.noun.id(), :link)] + habits.map(habit => Topic.habit(habit))
}

// The habits that someone has to resist to write this link. No other is blamed for missing it,
// since getting it right wouldn't clear that one.
pub fn tempting_habits(link: Link) -> List<Habit> {
  if link.noun.joins_with_hyphen { return [] }
  has_linking_s = link.form.ends_with("s") and link.form != link.stem()
  about_s = if has_linking_s { Habit.missing_s } else { Habit.extra_s }
  if link.counts_for_habits_as(:loses_vowel) { [about_s, :kept_vowel] } else { [about_s] }
}

fn habit_behind(link: Link, written: Str) -> Habit? {
  if "{written}s" == link.form { return :missing_s }
  if written == "{link.form}s" { return :extra_s }
  if written == link.noun.word and link.counts_for_habits_as(:loses_vowel) {
    :kept_vowel
  } else {
    none
  }
}

// `reading` is the compound that the answer was marked against. It's the one that was asked, unless
// the learner found another split that the glossary supports.
pub data Verdict { reading: Compound, findings: List<Finding>, article: Gender }

pub fn Verdict.has_right_article(self) -> Bool { @article == @reading.gender() }

pub fn Verdict.is_right(self) -> Bool {
  // An answer is called right just when none of its marks is a miss.
  claim result == Skill.all.all(skill => @mark(skill) != :missed)

  @has_right_article() and @findings.all(finding => finding.is_right())
}

pub spec fn is_blamed(topic: Topic, findings: [Finding]) -> Bool {
  any finding in findings { not finding.is_right() and finding.topics().has(topic) }
}

pub spec fn is_tried(topic: Topic, findings: [Finding]) -> Bool {
  any finding in findings { finding.topics().has(topic) }
}

// Whether this answer got the topic wrong.
pub spec fn Verdict.misses(self, topic: Topic) -> Bool {
  is_blamed(topic, @findings)
    or (topic == :part(@reading.last.id(), :gender) and @article != @reading.last.gender)
}

// Whether this answer had a try at the topic, rightly or wrongly.
pub spec fn Verdict.tries(self, topic: Topic) -> Bool {
  is_tried(topic, @findings) or topic == :part(@reading.last.id(), :gender)
}

// The parts and habits that this answer's misses are traced to.
pub fn Verdict.missed_topics(self) -> List<Topic> {
  // No miss goes untraced, and nothing is blamed for a right answer.
  claim result.is_empty() == @is_right()
  claim every topic: Topic { result.has(topic) == @misses(topic) }

  var topics = List<Topic>()
  for i, finding in @findings {
    invariant every topic: Topic { topics.has(topic) == is_blamed(topic, @findings[..i]) }

    if not finding.is_right() {
      topics += finding.topics().filter(topic => not topics.has(topic))
    }
  }

  if not @has_right_article() { topics.push(:part(@reading.last.id(), :gender)) }
  topics
}

// Whether two verdicts have the same findings, and the same last part unless both
// articles are right.
pub spec fn differ_only_in_article(a: Verdict, b: Verdict) -> Bool {
  a.findings == b.findings
    and (a.reading.last == b.reading.last or (a.has_right_article() and b.has_right_article()))
}

pub type Mark = right | missed | unmarked

pub fn Verdict.mark(self, skill: Skill) -> Mark {
  // The gender's mark goes by the article alone, and the other marks by their own findings.
  claim (result == :missed)
    == if skill == :gender {
      @article != @reading.last.gender
    } else {
      any finding in @findings { finding.skill() == skill and not finding.is_right() }
    }

  if skill == :gender {
    return if @has_right_article() { :right } else { :missed }
  }

  if @findings.any(finding => finding.skill() == skill and not finding.is_right()) {
    return :missed
  }

  if @findings.any(finding => finding.skill() == skill) { :right } else { :unmarked }
}
