import test_tabs { css }
import ../visits { answer, marked, open_with }

with test_tabs

test "one press answers, and only the gender is marked" {
  tab = open_with([("drak + ägg", "dragon egg")])
  tab.click("En or ett")
  expect tab.texts(css("h1")) == ["drakägg"]
  tab.click("en")
  expect tab.texts(css(".marks dt")) == ["Gender"] and marked(tab, "missed") == ["Gender"]
}

test "in a mixed round, a wrong article comes back as a question about the article" {
  tab = open_with([
    ("drak + ägg", "dragon egg"), ("drak + yxa", "dragon axe"), ("örn + ägg", "eagle egg"),
  ])
  tab.click("Start a round")
  answer(tab, "en drakägg")
  tab.click("Next")
  expect tab.texts(css(".follow-up, h1")) == ["Another try: The gender of ägg", "örnägg"]
  tab.click("ett")
  expect marked(tab, "right") == ["Gender"]
}
