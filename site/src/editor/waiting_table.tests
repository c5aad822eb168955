import test_tabs { css }
import ../visits { add_noun }
import ./term_steps { file_of, open_waiting, waiting }

with test_tabs

test "each reading shows its parts' nouns, articles and English" {
  tab = open_waiting(file_of(["Isbergstopp,Iceberg Peak"]))
  expect waiting(tab) == ["isbergstopp Choose"]
  expect tab.texts(css(".pieces, .nouns > span")).chunks(4).map(row => row.join(" | ")) == [
    "is + bergs + topp | en is ice | ett berg mountain | en topp peak",
    "is + berg + stopp | en is ice | ett berg mountain | ett stopp stop",
  ]
}

test "the file's article leaves one reading, or none" {
  tab = open_waiting(file_of(["Isbergstopp,Iceberg Peak,en", "Draksköld,Dragon Shield,ett"]))
  expect waiting(tab) == ["en isbergstopp Ready", "ett draksköld Stuck"]
  expect tab.texts(css(".pieces, .reason"))
    == ["is + bergs + topp", "It ends in “en sköld”, but the file gives it the other article."]
}

test "a reading that the glossary would refuse says why" {
  tab = open_waiting(file_of(["Bergstopp,Summit", "Stridsyxa,War Axe", "Trolllykta,Troll Lantern"]))
  expect waiting(tab) == ["bergstopp Choose", "stridsyxa Stuck", "trolllykta Stuck"]
  expect tab.texts(css(".pieces, .reason")) == [
    "bergs + topp",
    "The glossary already has this compound, as “bergstopp”.",
    "berg + stopp",
    "strids + yxa",
    "The glossary already has this compound, as “stridsyxa”.",
    "troll + lykta",
    "It has three of one consonant in a row, and Swedish writes only two.",
  ]
}

test "a term follows the nouns that are added, and those that are spelled alike stay apart" {
  tab = open_waiting(file_of(["Krigslag,Martial Law"]))
  expect waiting(tab) == ["krigslag Stuck"]
  add_noun(tab, "en", "lag", "law")
  expect waiting(tab) == ["krigslag Ready"]
  add_noun(tab, "ett", "lag", "team")
  expect waiting(tab) == ["krigslag Choose"]
}

test "ten readings are shown at most, and the page says if there are more" {
  long = "ka".repeat(40)
  tab = open_waiting(file_of(["{long},Long", "{long}z,Longer", "kakaka,Short"]))
  for word in ["ka", "kaka"] { add_noun(tab, "en", word, "made up") }
  expect waiting(tab) == ["{long} Choose", "{long}z Stuck", "kakaka Choose"]
  expect tab.texts(css(".pieces")).map(it => it.count("+") + 1)
    == [20] + List.filled(9, 21) + [2, 2, 3]
  expect tab.texts(css(".more")) == ["There are more readings than these."]
  expect tab.texts(css(".lack")) == ["It may lack the noun z"]
}
