import ./sample { sample_glossary }
import ./topic { Skill, Topic }
import ./verdict { Mark, Verdict }
import ./words { drake, egg, join, plain, skaft, strid, yxa }

// The marks for the split, the linking letter and the spelling of "drakägg".
fn marks(written: Str) -> List<Mark> {
  reading = join([drake, egg])
  verdict = Verdict { reading, findings: mark_building(reading, written), article: :ett }
  [Skill.split, Skill.link, Skill.spelling].map(skill => verdict.mark(skill))
}

fn misses(compound: Compound, written: Str) -> List<Finding> {
  mark_building(compound, written).filter(finding => not finding.is_right())
}

test "the split and the linking letter are marked separately" {
  expect marks("drakägg") == [:right, :right, :right]
  expect marks(each("drak ägg", "drak-ägg", "drak\u{a0}ägg", "drak – ägg"))
    == [:missed, :right, :right]
  expect marks(each("drakeägg", "draksägg")) == [:right, :missed, :right]
  expect marks("drake ägg") == [:missed, :missed, :right]
}

test "a typing slip isn't taken for a wrong linking letter" {
  expect marks("drakagg") == [:right, :right, :missed]
  expect marks("darkägg") == [:right, :unmarked, :missed]
  expect marks(each("ägg", "")) == [:unmarked, :unmarked, :missed]
}

test "a miss is traced to the part that it's in" {
  handle = join([strid, yxa, skaft])
  expect misses(handle, "stridyxskaft") == [:mislinked(handle.links[0], "strid")]
  expect misses(handle, "stridsyxaskaft") == [:mislinked(handle.links[1], "yxa")]
  expect misses(handle, "stridsyxskafft") == [:misspelled(skaft, "skafft")]
  expect misses(handle, "stridsyx skaft") == [:spaced]
  expect misses(handle, "stridsyx-skaft") == [:hyphenated]
}

test "the learner's own space says which part a slip is in" {
  (treasure, chest) = (plain("skatt", "skatt"), plain("kista", "kist"))
  expect misses(join([treasure, chest]), "skatt chista") == [:misspelled(chest, "chista"), :spaced]
  handle = join([yxa, skaft])
  expect misses(handle, "yxa kaft")
    == [:mislinked(handle.links[0], "yxa"), :misspelled(skaft, "kaft"), :spaced]
}

test "a part that's left out takes no letters from the one before it" {
  expect misses(join([strid, skaft]), "strids") == [:misspelled(skaft, "")]
}

test "anything can be marked" (written: Text) {
  expect marks(written).has(:missed) == (written != "drakägg")
}

test "in each word of the sample, a noun that's left unchanged is the only part that's blamed" {
  gap = each("", " ")
  for reading in sample_glossary().compounds {
    for i, link in reading.links {
      if link.form == link.noun.word { continue }
      var pieces = reading.pieces()
      pieces[i] = link.noun.word
      written = pieces.join(gap)
      verdict = Verdict {
        reading,
        findings: mark_building(reading, written),
        article: reading.gender(),
      }

      blamed: List<Topic> = [:part(link.noun.id(), :link)]
      expect (written, verdict.missed_topics().filter(topic => topic is :part(_, _)))
        == (written, blamed)
    }
  }
}
