import test_tabs { css, open_tab }

with test_tabs

test "the first screen shows an example from the glossary" {
  tab = open_tab("/")
  expect tab.texts(css(".loose .tile")) == ["en skog", "ett troll"]
  expect tab.texts(css(".joined > span")) == ["ett", "skogs", "troll"]
  expect tab.texts(css(".joined mark")) == ["s"]
}
