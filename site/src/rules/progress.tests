import ./words { drake, egg, join, plain, skaft, strid, yxa }
import ./noun { Gender }

fn after(verdicts: [Verdict]) -> Progress {
  var progress = Progress()
  for verdict in verdicts { progress.add(verdict) }
  progress
}

fn egg_with(article: Gender) -> Verdict {
  Verdict { reading: join([drake, egg]), findings: [], article }
}

test "a wrong article makes one record, which is the last part's" {
  progress = after([egg_with(:en)])
  expect progress.records.keys() == [:part(egg.id(), :gender)]
  expect progress.records.values() == [Record { missed: 1, owed: 2, missed_in: "drakägg" }]
}

test "a miss is due until it's been right twice in a row" {
  (wrong, right) = (egg_with(:en), egg_with(:ett))
  expect after([right]).due() == []
  expect after([wrong, right, wrong, right]).due() == [:part(egg.id(), :gender)]
  expect after([wrong, right, right]).due() == []
}

test "a space is a habit, and no part's fault" {
  expect after([Verdict { ..egg_with(:ett), findings: [:spaced] }]).due() == [:habit(:spaces)]
}

test "a good join doesn't make up for a bad one in the same word" {
  reading = join([strid, strid, skaft])
  link = reading.links[0]
  progress = after([
    Verdict { reading, findings: [:mislinked(link, "strid"), :linked(link)], article: :ett },
  ])
  expect progress.due() == [:part(strid.id(), :link), :habit(:missing_s)]

  // The third record is for the article, which was right.
  expect progress.records.values().map(record => (record.right, record.owed))
    == [(0, 2), (0, 2), (1, 0)]
}

test "a bad join is traced to its noun, and to a habit if one explains it" {
  link = join([yxa, skaft]).links[0]
  part = Topic.part(yxa.id(), :link)
  expect Finding.mislinked(link, "yxa").topics() == [part, :habit(:kept_vowel)]
  expect Finding.mislinked(link, "yxs").topics() == [part, :habit(:extra_s)]
  expect Finding.mislinked(link, "yxo").topics() == [part]
}

test "a miss that's made twice in one word is shown once" {
  reading = join([strid, strid, skaft])
  miss = Finding.mislinked(reading.links[0], "strid")
  expect Verdict { reading, findings: [miss, miss, :hyphenated], article: :en }.missed_topics()
    == [:part(strid.id(), :link), :habit(:missing_s), :habit(:hyphens), :part(skaft.id(), :gender)]
}

test "each kind of miss is cleared by getting that same thing right twice, and not by other answers" {
  [with_s, shortened, unchanged] = join([strid, yxa, egg, skaft]).links else panic("three links")
  slips: List<(Finding, Finding)> = [
    (:spaced, :one_word),
    (:hyphenated, :one_word),
    (:misordered, :ordered),
    (:misspelled(yxa, "yks"), :spelled(yxa)),
    (:mislinked(with_s, "strid"), :linked(with_s)),
    (:mislinked(shortened, "yxa"), :linked(shortened)),
    (:mislinked(unchanged, "äggs"), :linked(unchanged)),
    (:change_misnamed(shortened), :change_named(shortened)),
    (:miscut(yxa), :cut_out(yxa)),
    (:s_strayed(with_s), :s_kept),
  ]
  other = Verdict { ..egg_with(:ett), findings: [:spelled(drake), :cut_out(drake)] }
  for (slip, cure) in slips {
    (wrong, right) = (Verdict { ..other, findings: [slip] }, Verdict { ..other, findings: [cure] })
    expect after([right, wrong, other, right, other]).due().size == wrong.missed_topics().size
    expect after([wrong, right, other, right]).due() == []
  }
}

test "a noun that's left unchanged is traced to a kept vowel only if its vowel should go" {
  (word, form, is_kept) = each(("arbete", "arbets", true), ("kung", "kunga", false))
  link = join([plain(word, form), skaft]).links[0]
  expect Finding.mislinked(link, word).topics().has(:habit(:kept_vowel)) == is_kept
}
