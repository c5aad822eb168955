// Checks which answers are called out of order against a plain model, which lists every way to
// write a word's nouns.
import random
import ./advice { explain }
import ./compound { Compound }
import ./noun { Noun }
import ./sample { sample_glossary }
import ./words { built, crowded_glossary }

fn orders_of(nouns: [Noun]) -> List<List<Noun>> {
  max_depth 10

  if nouns.is_empty() { return [[]] }
  var orders = List<List<Noun>>()
  for i, first in nouns {
    var others = nouns.list()
    _ = others.remove(i)
    for rest in orders_of(others) { orders.push([first] + rest) }
  }

  orders
}

// The nouns in this order, each whole or in one of its forms, with one of `betweens` at each join.
fn ways_to_write(nouns: [Noun], betweens: [Text]) -> List<Text> {
  var ways: List<Text> = [""]
  for i, noun in nouns {
    if i > 0 {
      ways = ways.flat_map(start => betweens.map(between => start + between))
    }

    shapes = Set.of([Text(noun.word)] + noun.forms.map(form => Text(form))).keys()
    ways = ways.flat_map(start => shapes.map(shape => start + shape))
  }

  ways
}

// None of these tests' nouns is "av", so that word can only stand between two.
fn without_gaps(written: Str) -> Text {
  written.replace("-", " ")
    .split(' ')
    .list()
    .map(word => if word == "av" { "|" } else { word })
    .join("")
}

fn expect_marked_as_in_model(word: Compound, answers: [Text]) {
  right = Set.of(ways_to_write(word.nouns(), ["", "|"]))
  possible = Set.of(orders_of(word.nouns()).flat_map(order => ways_to_write(order, ["", "|"])))
  for written in answers {
    is_misordered = possible.has(without_gaps(written)) and not right.has(without_gaps(written))
    verdict = built(word, written)
    traced = verdict.missed_topics()
    is_told = explain(verdict, :spelling).contains("wrong order")
    is_traced = traced.has(:habit(:wrong_order))
    expect (written, is_told, is_traced) == (written, is_misordered, is_misordered)
    if is_misordered {
      expect (written, traced.count(topic => topic is :part(_, _))) == (written, 0)
    }
  }
}

test "each word of the sample is out of order in just the ways that the model lists" {
  set_time_limit(120s)
  for word in sample_glossary().compounds {
    answers = orders_of(word.nouns()).flat_map(order => ways_to_write(order, ["", " ", " av "]))
    expect_marked_as_in_model(word, answers)
  }
}

test "crowded words are out of order as the model says, even with a noun missing, repeated or split" (
  seed: Int,
) {
  set_time_limit(120s)
  var rng = random.new(seed)
  betweens = ["", "", "", " ", " ", "-", " av ", "-av-", "av", " av av ", "s"]
  for word in crowded_glossary(seed, has_ticks: each(false, true)).compounds {
    var answers = List<Text>()
    for _ in 0..20 {
      var nouns = word.nouns(), written = if rng.below(12) == 0 { Text("av ") } else { "" }
      if rng.below(6) == 0 { nouns.push(nouns[0]) }
      rng.shuffle(edit nouns)
      if rng.below(6) == 0 { _ = nouns.pop() }
      for i, noun in nouns {
        shapes = ways_to_write([noun], [])
        written += shapes[rng.below(shapes.size)].replace(
          "sa",
          if rng.below(4) == 0 { "s a" } else { "sa" },
        )
        if i + 1 < nouns.size or rng.below(6) == 0 { written += betweens[rng.below(betweens.size)] }
      }

      answers.push(written.trim())
    }

    expect_marked_as_in_model(word, answers)
  }
}
