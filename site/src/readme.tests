// The examples in README.md, step by step.
import test_tabs { css, open_tab }
import ./editor/term_steps { import_terms, waiting }
import ./visits { answer, choose_glossary, counts, explanations, marked }

with test_tabs

test "the first round goes as README.md shows it" {
  tab = open_tab("/")
  tab.click("Start a round")
  expect tab.texts(css("h1, .tile")) == ["dragon egg", "en drake", "ett ägg"]
  answer(tab, "ett drake ägg")
  expect tab.texts(css(".joined > span")) == ["ett", "drak", "ägg"]
  expect marked(tab, "missed") == ["Split", "Linking letter"] and marked(tab, "right") == ["Gender"]
  expect explanations(tab, "missed") + explanations(tab, "right") == [
    "You left a space. Swedish writes the parts as one word.",
    "“drake” loses its e: “drak-”. You wrote “drake-”.",
    "The article follows the last part, “ett ägg”.",
  ]
  expect tab.texts(css(".traced li")) == [
    "The joining form of drake",
    "Keeping a vowel that should go",
    "Writing the parts as separate words",
  ]
  tab.click("Next")
  expect tab.texts(css(".follow-up")) == ["Another try: The joining form of drake"]
  expect tab.texts(css("h1"))[0] is "dragon fire" | "dragon scale" | "dragon ship"
    | "dragon scale armor"
}

test "the glossary file and the term list import as README.md shows them" {
  file = """
    swedish,article,joining forms,english
    kung,en,kunga kungs,king
    örn,en,örn,eagle
    ägg,ett,ägg,egg
    kungs + örn,,,golden eagle
    örn + ägg,,,eagle egg
    """
  tab = open_tab("/")
  choose_glossary(tab, file.bytes)
  expect tab.texts(css(".outcome, .problems li"))
    == ["The glossary will have 3 nouns and 2 compounds."]
  tab.click("Import")
  import_terms(tab, "english,swedish,article\nEagle King,Örnkung,en")
  expect counts(tab) == "Nouns (3), Approved compounds (2), Waiting (1)"
  expect waiting(tab) == ["en örnkung Ready"] and tab.texts(css(".pieces")) == ["örn + kung"]
  for button in ["Drill", "Start a round"] { tab.click(button) }
  expect tab.texts(css("h1")) == ["golden eagle"]
}
