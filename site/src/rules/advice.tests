import ./building { mark_building }
import ./compound { Compound }
import ./words { drake, egg, join, skaft, strid, yxa }

fn advice(reading: Compound, written: Str, skill: Skill) -> Text {
  explain(Verdict { reading, findings: mark_building(reading, written), article: :en }, skill)
}

test "every join is explained when all are right, and otherwise just the wrong ones" {
  handle = join([strid, yxa, skaft])
  expect advice(handle, "stridsyxskaft", :link)
    == "“strid” adds an s: “strids-”. “yxa” loses its a: “yx-”."
  expect advice(handle, "stridsyxaskaft", :link) == "“yxa” loses its a: “yx-”. You wrote “yxa-”."
}

test "a noun's other joining form is recognized" {
  expect advice(join([egg, yxa]), "äggsyxa", :link)
    == "“äggs-” is a form of “ägg” too, but this word uses “ägg-”."
}

test "a missing part is named" {
  expect advice(join([drake, egg]), "ägg", :spelling) == "“drake” is missing."
  expect advice(join([drake, egg]), "ägg", :link)
    == "This can't be marked until the parts are right."
}

test "the first part is mentioned only if the wrong article could have come from it" {
  expect advice(join([drake, egg]), "", :gender).ends_with("“ett ägg”. “en drake” has no say.")
  expect advice(join([egg, skaft]), "", :gender)
    == "The article follows the last part, “ett skaft”."
}
