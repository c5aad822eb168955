// A learner's records.
import json { Json }
import ./topic { Topic }
import ./verdict { Finding, Verdict, is_blamed, is_tried }

// A miss is followed up until it has been answered rightly this many times in a row.
pub const answers_to_clear = 2

pub data Record { right: Int = 0, missed: Int = 0, owed: Int = 0, missed_in: Text = "" }
pub Record is Json

// Whether `now` is `was` with one more miss, and two right answers to give.
pub spec fn counts_a_miss(was: Record, now: Record, word: [u8]) -> Bool {
  now.missed == was.missed + 1
    and now.right == was.right
    and now.owed == 2
    and now.missed_in.bytes == word
}

// Whether `now` is `was` with one more right answer, and one fewer to give.
pub spec fn counts_a_pass(was: Record, now: Record) -> Bool {
  now.right == was.right + 1
    and now.missed == was.missed
    and now.owed == max(was.owed - 1, 0)
    and now.missed_in == was.missed_in
}

fn Record.after(self, is_right: Bool, spelling: Str) -> Record {
  if is_right {
    Record { ..self, right: @right + 1, owed: max(@owed - 1, 0) }
  } else {
    Record { ..self, missed: @missed + 1, owed: answers_to_clear, missed_in: spelling }
  }
}

pub type Progress {
  pub readonly records: Map<Topic, Record> = Map(),
  pub readonly times_asked: Map<Text, Int> = Map(),
}

pub Progress is Json

pub fn Progress.new() -> Progress { Progress {} }

pub fn Progress.record(self, topic: Topic) -> Record { @records.get(topic) else Record {} }

pub fn Progress.add(edit self, verdict: Verdict) {
  // Each miss is counted once, and so is each topic that was right. Nothing else is touched.
  // No finding is about a gender, so the article alone counts for or against the last part's.
  claim every topic: Topic {
    if verdict.misses(topic) {
      counts_a_miss((old self).record(topic), @record(topic), verdict.reading.letters())
    } else if verdict.tries(topic) {
      counts_a_pass((old self).record(topic), @record(topic))
    } else {
      @records.get(topic) == (old @records).get(topic)
    }
  }

  // The misses that are counted are just those that are shown under "Traced to".
  claim if verdict.missed_topics() returns traced {
    every topic: Topic {
      @record(topic).missed == (old self).record(topic).missed + Int(traced.has(topic))
    }
  }

  spelling = verdict.reading.spelling()
  gender = Topic.part(verdict.reading.last.id(), :gender)
  @records = with_findings(@records, verdict.findings, spelling)
  @records[gender] = @record(gender).after(verdict.has_right_article(), spelling)
  @times_asked.get_or_insert(spelling, 0) += 1
}

fn with_findings(
  take records: Map<Topic, Record>,
  findings: [Finding],
  spelling: Str,
) -> Map<Topic, Record> {
  claim every topic: Topic {
    was = (old records).get(topic) else Record {}
    now = result.get(topic) else Record {}
    if is_blamed(topic, findings) {
      counts_a_miss(was, now, spelling.bytes)
    } else if is_tried(topic, findings) {
      counts_a_pass(was, now)
    } else {
      result.get(topic) == (old records).get(topic)
    }
  }

  for topic, is_right in outcomes(findings) {
    records[topic] = (records.get(topic) else Record {}).after(is_right, spelling)
  }

  records
}

// A topic counts once in an answer, and is missed if any finding says so. Otherwise one good join
// would begin to clear a bad one in the same word.
fn outcomes(findings: [Finding]) -> Map<Topic, Bool> {
  claim every topic: Topic {
    result.has(topic) == is_tried(topic, findings)
      and (result.get(topic) == false) == is_blamed(topic, findings)
  }

  var is_right = Map<Topic, Bool>()
  for i, finding in findings {
    invariant every topic: Topic {
      is_right.has(topic) == is_tried(topic, findings[..i])
        and (is_right.get(topic) == false) == is_blamed(topic, findings[..i])
    }

    spec before = is_right
    topics = finding.topics()
    for done, topic in topics {
      invariant every other: Topic {
        is_right.get(other)
          == if topics[..done].has(other) {
            some(finding.is_right() and before.get(other) != false)
          } else {
            before.get(other)
          }
      }

      is_right[topic] = finding.is_right() and is_right.get(topic) != false
    }
  }

  is_right
}

// Nothing calls this. It states that after its latest miss, a topic is due until it has been right
// twice, whatever else was answered before or in between.
pub fn is_due_after(before: Progress, miss: Verdict, later: [Verdict], topic: Topic) -> Bool {
  spec is_latest = miss.misses(topic) and every verdict in later { not verdict.misses(topic) }
  claim if is_latest { result == (later.count(it => it.tries(topic)) < 2) }

  var progress = copy before
  progress.add(miss)
  for i, verdict in later {
    invariant if is_latest {
      progress.record(topic).owed == max(2 - later[..i].count(it => it.tries(topic)), 0)
    }

    progress.add(verdict)
  }

  progress.due().has(topic)
}

// The topics that are being followed up. Those that are owed most come first, and parts before
// habits.
pub fn Progress.due(self) -> List<Topic> {
  claim every topic: Topic { result.has(topic) == (@record(topic).owed > 0) }
  claim every later in 0..result.size {
    every earlier in 0..later { @record(result[earlier]).owed >= @record(result[later]).owed }
  }

  var due = @records.keys().filter(topic => @record(topic).owed > 0)
  due.sort_by(topic => (-@record(topic).owed, topic is :habit(_)))
  due
}
