import ./words { drake, egg, plain }

test "av counts only as one word of its own, between two nouns" {
  expect is_out_of_order([drake, egg], each("ägg av drake", "äggs-av–drak", "ägg\u{a0}av  drake"))
  expect not is_out_of_order(
    [drake, egg],
    each(
      "äggavdrake",
      "ägg avdrake",
      "ägg a v drake",
      "av ägg drake",
      "ägg drake av",
      "ägg dr av ake",
    ),
  )
}

test "av may also be a noun, or the end of one" {
  expect is_out_of_order([plain("av", "av"), egg], each("ägg av", "ägg av av"))
  expect is_out_of_order([drake, plain("hav", "havs")], each("h av drake", "hav av drake"))
}

test "a word that repeats its nouns many times is still quick to read" {
  nouns =
    List.filled_by(40, i => if i % 2 == 0 { plain("a", "aa") } else { plain("aa", "a") }) + [egg]
  expect is_out_of_order(nouns, "ägg" + "a".repeat(60))
  expect not is_out_of_order(nouns, "a".repeat(60) + each("ägg", "äg"))
}
