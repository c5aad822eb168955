import test_tabs { css, open_tab, wait }
import ./visits { open_with }

with test_tabs

test "the first screen shows an example from the glossary" {
  tab = open_tab("/")
  expect tab.texts(css(".loose .tile")) == ["en skog", "ett troll"]
  expect tab.texts(css(".joined > span")) == ["ett", "skogs", "troll"]
  expect tab.texts(css(".joined mark")) == ["s"]
  expect tab.texts(css(".tile.en")) == ["en skog", "skogs"]
}

test "every screen fits a phone, and a long word stays on one line" {
  tab = open_with([("strids + drak + örn + stopp", "battle dragon eagle stop")])
  tab.resize(360, 740)
  for button in ["Build", "End round", "Cut", "Cut after strids", "Cut after stridsdrak"] {
    tab.click(button)
  }

  letters = tab.bounding_boxes(css(".cuttable > span"))
  expect letters.size == 18 and letters.all(letter => letter.y == letters[0].y)
  for button in [
    "Cut after stridsdrak",
    "Adds an s",
    "en",
    "Check",
    "Next",
    "Records",
    "Glossary",
  ] {
    tab.click(button)
    wait(1s)
    expect not tab.overflows_horizontally(css("html"))
  }

  expect not tab.bounding_box("Edit en topp").overlaps(tab.bounding_box("Remove en topp"))
}

test "random clicks, keys and reloads don't break the page" {
  set_time_limit(120s)
  tab = open_with([("drak + ägg", "dragon egg"), ("bergs + topp", "mountain peak")])
  tab.click(each("Build", "Cut", "En or ett", "Glossary"))
  tab.run_random_steps(40)
}
