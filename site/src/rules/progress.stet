// A learner's records.
import json { Json }
import ./noun { Gender }
import ./topic { Topic }
import ./verdict { Finding, Verdict }

// A miss is followed up until it has been answered rightly this many times in a row.
pub const answers_to_clear = 2

pub data Record { right: Int = 0, missed: Int = 0, owed: Int = 0, missed_in: Text = "" }
pub Record is Json

fn Record.after(self, is_right: Bool, spelling: Str) -> Record {
  if is_right {
    Record { ..self, right: @right + 1, owed: max(@owed - 1, 0) }
  } else {
    Record { ..self, missed: @missed + 1, owed: answers_to_clear, missed_in: spelling }
  }
}

pub type Progress {
  pub readonly records: Map<Topic, Record> = Map(),
  pub readonly times_asked: Map<Text, Int> = Map(),
}

pub Progress is Json

pub fn Progress.new() -> Progress { Progress {} }

pub fn Progress.record(self, topic: Topic) -> Record { @records.get(topic) else Record {} }

pub fn Progress.add(edit self, verdict: Verdict) {
  spec last = Topic.part(verdict.reading.last.id(), :gender)
  spec is_wrong = verdict.article != verdict.reading.last.gender

  // The article counts for or against the last part, and no other part's gender is touched.
  claim @record(last).missed == (old self).record(last).missed + (if is_wrong { 1 } else { 0 })
  claim @record(last).right == (old self).record(last).right + (if is_wrong { 0 } else { 1 })
  claim every topic: Topic {
    if topic != last and (topic.is_gender() or verdict.findings.is_empty()) {
      @records.get(topic) == (old @records).get(topic)
    }
  }

  spelling = verdict.reading.spelling()
  gender = Topic.part(verdict.reading.last.id(), :gender)
  @records = with_findings(@records, verdict.findings, spelling)
  @records[gender] = @record(gender).after(verdict.has_right_article(), spelling)
  @times_asked.get_or_insert(spelling, 0) += 1
}

fn with_findings(
  take records: Map<Topic, Record>,
  findings: [Finding],
  spelling: Str,
) -> Map<Topic, Record> {
  claim every topic: Topic {
    if topic.is_gender() or findings.is_empty() { result.get(topic) == (old records).get(topic) }
  }

  for topic, is_right in outcomes(findings) {
    records[topic] = (records.get(topic) else Record {}).after(is_right, spelling)
  }

  records
}

// A topic counts once in an answer, and is missed if any finding says so. Otherwise one good join
// would begin to clear a bad one in the same word.
fn outcomes(findings: [Finding]) -> Map<Topic, Bool> {
  claim every topic, _ in result { not topic.is_gender() and not findings.is_empty() }

  var is_right = Map<Topic, Bool>()
  for finding in findings {
    for topic in finding.topics() {
      is_right[topic] = finding.is_right() and is_right.get(topic) != false
    }
  }

  is_right
}

// Nothing calls this. It states that, whatever else is right or wrong in an answer, the choice of
// article makes no difference to any record but that of the last part's gender.
pub fn article_touches_nothing_else(before: Progress, verdict: Verdict, topic: Topic) -> Bool {
  claim result

  var with_en = copy before, with_ett = copy before
  with_en.add(Verdict { ..verdict, article: Gender.en })
  with_ett.add(Verdict { ..verdict, article: Gender.ett })
  topic == :part(verdict.reading.last.id(), :gender)
    or with_en.record(topic) == with_ett.record(topic)
}

// The topics that are being followed up. Those that are owed most come first, and parts before
// habits.
pub fn Progress.due(self) -> List<Topic> {
  var due = @records.keys().filter(topic => @record(topic).owed > 0)
  due.sort_by(topic => (-@record(topic).owed, topic is :habit(_)))
  due
}
