import test_tabs { css }
import ../visits { answer, open_with }

with test_tabs

test "a round is scored by skill, counting only the words that were marked in each" {
  tab = open_with([
    ("drak + ägg", "dragon egg"), ("drak + yxa", "dragon axe"), ("strids + yxa", "battle axe"),
  ])
  tab.click("Start a round")
  answer(tab, "ett drakeägg")
  tab.click("Next")
  answer(tab, "ett drakyxa")
  tab.click("Next")
  tab.click("en")
  tab.click("Next")
  expect tab.texts(css("h1")) == ["1 of 3 right in every way"]
  expect tab.texts(css(".scores dt, .scores dd"))
    == ["Split", "2/2", "Linking letter", "1/2", "Gender", "2/3"]
  expect tab.attribute(css(".scores dd", text: "2/3"), "style")?.contains("66%") == true
  expect tab.texts(css(".words li")) == ["ett drakägg link", "en drakyxa gender", "en stridsyxa"]
  tab.click("Start a round")
  expect tab.is_visible("Word 1 of 3")
}

test "a round that's ended early is scored so far, unless nothing was answered" {
  tab = open_with([("drak + ägg", "dragon egg"), ("drak + yxa", "dragon axe")])
  tab.click("En or ett")
  tab.click("End round")
  expect tab.is_visible("Two words in English. One in Swedish.")
  tab.click("En or ett")
  tab.double_click("ett")
  tab.click("End round")
  expect tab.is_visible("Alla rätt! A perfect round")
  expect tab.texts(css(".scores dt, .scores dd")) == ["Gender", "1/1"]
}
