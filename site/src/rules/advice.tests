import ./compound { Compound }
import ./noun { Gender }
import ./words { bonus, built, drake, egg, join, skaft, strid, ticked, xp, yxa }

fn advice(reading: Compound, written: Str, skill: Skill) -> Text {
  explain(built(reading, written, Gender.en), skill)
}

test "every join is explained when all are right, and otherwise just the wrong ones" {
  handle = join([strid, yxa, skaft])
  expect advice(handle, "stridsyxskaft", :link)
    == "“strid” adds an s: “strids-”. “yxa” loses its a: “yx-”."
  expect advice(handle, "stridsyxaskaft", :link) == "“yxa” loses its a: “yx-”. You wrote “yxa-”."
}

test "a noun's other joining form is recognized" {
  expect advice(join([egg, yxa]), "äggsyxa", :link)
    == "“äggs-” is a form of “ägg” too, but this word uses “ägg-”."
}

test "a missing part is named" {
  expect advice(join([drake, egg]), "ägg", :spelling) == "“drake” is missing."
  expect advice(join([drake, egg]), "ägg", :link)
    == "This can't be marked until the parts are right."
}

test "the first part is mentioned only if the wrong article could have come from it" {
  expect advice(join([drake, egg]), "", :gender).ends_with("“ett ägg”. “en drake” has no say.")
  expect advice(join([egg, skaft]), "", :gender)
    == "The article follows the last part, “ett skaft”."
}

test "someone who leaves out a hyphen is told so, and isn't said to have written one" {
  expect advice(join([xp, bonus]), "xpbonus", :link)
    == "“xp” joins with a hyphen: “xp-”. You wrote “xp”."
  expect advice(join([ticked(strid), yxa]), "stridsyxa", :link)
    == "“strid” adds an s: “strids-”. It joins with a hyphen. You wrote “strids”."
  expect advice(join([ticked(egg), yxa]), "äggs-yxa", :link)
    == "“äggs-” is a form of “ägg” too, but this word uses “ägg-”."
}

test "a word that has a hyphen isn't said to join without one" {
  expect advice(join([strid, xp]), "strids-xp", :split) == "These parts join without a hyphen."
  expect advice(join([strid, xp, bonus]), "strids-xp-bonus", :split)
    == "You put a hyphen where this word has none."
}

test "no advice has two hyphens in a row" (picks: [u8; 6]) {
  bits = ["xp", "strids", "strid", "bonus", "x", "-", "-", "--", " ", ""]
  written = picks.map(pick => bits[Int(pick) % bits.size]).join("")
  for reading in [join([xp, bonus]), join([strid, xp, bonus]), join([xp, strid, bonus])] {
    for skill in Skill.all { expect not advice(reading, written, skill).contains("--") }
  }
}
