import ./sample { sample_glossary }
import ./topic { Skill, Topic }
import ./verdict { Mark }
import ./words {
  bonus, built, crowded_glossary, drake, egg, join, plain, sample_word, skaft, strid, ticked, xp,
  yxa,
}

// The marks for the split, the linking letter and the spelling of "drakägg".
fn marks(written: Str) -> List<Mark> {
  verdict = built(join([drake, egg]), written)
  [Skill.split, Skill.link, Skill.spelling].map(skill => verdict.mark(skill))
}

fn misses(compound: Compound, written: Str) -> List<Finding> {
  mark_building(compound, written).filter(finding => not finding.is_right())
}

fn traced(reading: Compound, written: Str) -> List<Topic> {
  built(reading, written).missed_topics()
}

fn parts_blamed(reading: Compound, written: Str) -> List<Text> {
  traced(reading, written).filter_map(topic => if topic is :part(id, _) { id.word } else { none })
}

// The marks, and the part that a miss is traced to.

test "the split and the linking letter are marked separately" {
  expect marks("drakägg") == [:right, :right, :right]
  expect marks(each("drak ägg", "drak-ägg", "drak\u{a0}ägg", "drak – ägg"))
    == [:missed, :right, :right]
  expect marks(each("drakeägg", "draksägg")) == [:right, :missed, :right]
  expect marks("drake ägg") == [:missed, :missed, :right]
}

test "any text can be marked as a built word, and only the right spelling has no miss" (
  written: Text,
) {
  expect marks(written).has(:missed) == (written != "drakägg")
}

test "a miss is traced to the part that it's in" {
  handle = join([strid, yxa, skaft])
  expect misses(handle, "stridyxskaft") == [:mislinked(handle.links[0], "strid")]
  expect misses(handle, "stridsyxaskaft") == [:mislinked(handle.links[1], "yxa")]
  expect misses(handle, "stridsyxskafft") == [:misspelled(skaft, "skafft")]
  expect misses(handle, "stridsyx skaft") == [:spaced]
  expect misses(handle, "stridsyx-skaft") == [:hyphenated]
}

// Linking letters.

test "a wrong linking letter isn't taken for a slip" {
  expect traced(sample_word("drakägg"), "drakeägg")
    == [:part(drake.id(), :link), :habit(:kept_vowel)]
  expect traced(sample_word("tidsstopp"), "tidstopp")
    == [:part(plain("tid", "tids").id(), :link), :habit(:missing_s)]
  expect traced(sample_word("kartbok"), "karta bok")
    == [:part(plain("karta", "kart").id(), :link), :habit(:kept_vowel), :habit(:spaces)]
}

test "a join that has two names still has one spelling, and its miss is the noun's alone" {
  (english, written) =
    each(("hourglass", "timmglas"), ("hourglass", "timmeglas"), ("drinking horn", "dryckshorn"))
  reading = sample_glossary().compounds.filter(it => it.english == english)[0]
  expect traced(reading, written) == [:part(reading.links[0].noun.id(), :link)]
}

test "in each word of the sample, a noun that's left unchanged is the only part that's blamed" {
  gap = each("", " ")
  for reading in sample_glossary().compounds {
    for i, link in reading.links {
      if link.form == link.noun.word { continue }
      var pieces = reading.pieces()
      pieces[i] = link.noun.word
      written = pieces.join(gap)
      blamed: List<Topic> = [:part(link.noun.id(), :link)]
      expect (written, traced(reading, written).filter(topic => topic is :part(_, _)))
        == (written, blamed)
    }
  }
}

// Gaps.

test "the learner's own space says which part a slip is in" {
  (treasure, chest) = (plain("skatt", "skatt"), plain("kista", "kist"))
  expect misses(join([treasure, chest]), "skatt chista") == [:misspelled(chest, "chista"), :spaced]
  handle = join([yxa, skaft])
  expect misses(handle, "yxa kaft")
    == [:mislinked(handle.links[0], "yxa"), :misspelled(skaft, "kaft"), :spaced]
}

test "a gap that isn't at a join doesn't move the blame" {
  expect misses(join([strid, yxa]), "strid syxa") == [:spaced]
  expect misses(join([drake, egg]), "et drakägg") == [:misspelled(drake, "etdrak"), :spaced]
}

// The piece with any one of its letters dropped, doubled or changed.
fn slips_in(piece: Str) -> List<Text> {
  var slips = List<Text>()
  for at, letter in piece.char_list() {
    start = piece.first_chars(at)
    rest = piece.trim_prefix(piece.first_chars(at + 1))
    slips += ["{start}{rest}", "{start}{letter}{letter}{rest}", "{start}q{rest}"]
  }

  slips
}

test "in each word of the sample, written apart, a slip is blamed on the part that it's in" {
  gap = each(" ", "-")
  for reading in sample_glossary().compounds {
    for i, noun in reading.nouns() {
      for slip in slips_in(reading.pieces()[i]) {
        var pieces = reading.pieces()
        pieces[i] = slip
        expect (pieces, parts_blamed(reading, pieces.join(gap)).join(" ")) == (pieces, noun.word)
      }
    }
  }
}

// Parts that are left out.

test "a part that's left out takes no letters from the one before it" {
  expect misses(join([strid, skaft]), "strids") == [:misspelled(skaft, "")]
}

test "in each word of the sample, a part that's left out is the only one that's blamed" {
  for reading in sample_glossary().compounds {
    for i, noun in reading.nouns() {
      var pieces = reading.pieces()
      pieces[i] = ""
      expect misses(reading, pieces.join("")) == [:misspelled(noun, "")]
    }
  }
}

// Nouns that join with a hyphen.

test "a ticked noun's hyphen is its linking letter, and a space is still a gap" {
  (word, link) = (join([xp, bonus]), Topic.part(xp.id(), :link))
  expect traced(word, "xp-bonus") == []
  expect traced(word, each("xpbonus", "xpsbonus", "xps-bonus", "xp--bonus", "xp–bonus")) == [link]
  expect traced(word, "xp bonus") == [link, :habit(:spaces)]
  expect traced(word, each("xp- bonus", "xp -bonus", "xp - bonus")) == [:habit(:spaces)]
}

test "a slip after the hyphen isn't the ticked noun's, and nor is a stray hyphen there" {
  expect traced(join([xp, bonus]), each("xp-sbonus", "xp-onus", "xp-bo-nus", "xp-bonus-", "xp-"))
    == [:part(bonus.id(), :spelling)]
}

test "a hyphen before a ticked noun is a gap" {
  expect misses(join([strid, xp]), "strids-xp") == [:hyphenated]
}

test "whichever nouns of a sample word are ticked, each join is marked by itself" {
  gaps = [each("", "-", " "), each("", "-", " ")]
  ticks = [each(false, true), each(false, true)]
  for compound in sample_glossary().compounds {
    var links = List<Link>(), written = "", wanted = List<Topic>(), has_stray_hyphen = false
    for i, link in compound.links {
      links.push(if ticks[i] { Link { ..link, noun: ticked(link.noun) } } else { link })
      written += link.form + gaps[i]
      if ticks[i] and gaps[i] != "-" { wanted.push(:part(link.noun.id(), :link)) }
      if not ticks[i] and gaps[i] == "-" { has_stray_hyphen = true }
    }

    written += compound.last.word
    if written.has(' ') {
      wanted.push(:habit(:spaces))
    } else if has_stray_hyphen {
      wanted.push(:habit(:hyphens))
    }

    expect (written, traced(Compound { ..compound, links }, written)) == (written, wanted)
  }
}

// Typing slips.

test "a typing slip isn't taken for a wrong linking letter" {
  expect marks("drakagg") == [:right, :right, :missed]
  expect marks("darkägg") == [:right, :unmarked, :missed]
  expect marks(each("ägg", "")) == [:unmarked, :unmarked, :missed]
}

test "a slip at the start of a noun isn't blamed on the linking letter before it" {
  (spelling, written) = each(
    ("drakägg", "drakgäg"),
    ("stridsyxa", "stridsxya"),
    ("skattkista", "skattiksta"),
    ("kungsörn", "kungsoern"),
    ("spökskeppsvrak", "spökkseppsvrak"),
  )
  word = sample_word(spelling)
  expect traced(word, written) == [:part(word.nouns()[1].id(), :spelling)]
}

test "a slip that puts an s at the join isn't blamed on a habit" {
  box = plain("ask", "ask")
  expect traced(join([plain("trä", "trä"), box]), "träsak") == [:part(box.id(), :spelling)]
}

test "a slip is still its own noun's beside a gap, or beside another noun's slip" {
  expect misses(join([drake, egg]), "drak gäg") == [:misspelled(egg, "gäg"), :spaced]
  expect misses(join([drake, strid, egg]), "darkstridsaegg")
    == [:misspelled(drake, "dark"), :misspelled(egg, "aegg")]
}

// The stem with any two neighboring letters swapped, or with aa, ae or oe for any of å, ä and ö.
fn typing_slips(stem: Str) -> List<Text> {
  letters = stem.char_list()
  var slips: List<Text> = [""]
  for letter in letters {
    var ways: List<Text> = ["{letter}"]
    if letter == 'å' { ways.push("aa") }
    if letter == 'ä' { ways.push("ae") }
    if letter == 'ö' { ways.push("oe") }
    slips = slips.flat_map(start => ways.map(way => start + way))
  }

  for at in 1..letters.size {
    var swapped = copy letters
    swapped.swap(at - 1, at)
    slips.push(swapped.map(letter => "{letter}").join(""))
  }

  slips.filter(slip => slip != stem)
}

// Among nouns that look alike, a swap may also spell them in another order.
fn expect_slips_cost_one_spelling(word: Compound, is_crowded: Bool = false) {
  for i, noun in word.nouns() {
    stem: Text = if word.links.get(i) is some(link) { link.stem() } else { noun.word }
    for slip in typing_slips(stem) {
      var pieces = word.pieces()
      pieces[i] = slip + pieces[i].trim_prefix(stem)
      written = pieces.join("")
      is_misordered = is_crowded and is_out_of_order(word.nouns(), written)
      miss: Finding = if is_misordered { :misordered } else { :misspelled(noun, pieces[i]) }
      expect (written, misses(word, written)) == (written, [miss])
    }
  }
}

test "in each word of the sample, ticked or not, any typing slip costs its noun's spelling alone" {
  ticks = [each(false, true), each(false, true)]
  for compound in sample_glossary().compounds {
    var word = copy compound
    for i, link in compound.links {
      if ticks[i] { word.links[i] = Link { ..link, noun: ticked(link.noun) } }
    }

    expect_slips_cost_one_spelling(word)
  }
}

test "in nouns that have several of å, ä and ö, any typing slip costs its noun's spelling alone" {
  nouns = [
    plain("överhöghet", "överhöghets"), plain("ålkött", "ålkötts"), plain("äppelträ", "äppelträ"),
  ]
  expect_slips_cost_one_spelling(join([nouns[each(0..3)], nouns[each(0..3)], nouns[each(0..3)]]))
}

test "in a crowded glossary, a typing slip costs its noun's spelling alone, or else the order" (
  seed: Int,
) {
  for word in crowded_glossary(seed, has_ticks: each(false, true)).compounds {
    expect_slips_cost_one_spelling(word, is_crowded: true)
  }
}

// The order of the parts.

test "nouns in the wrong order are traced to that habit, and their gaps as any others are" {
  order = Topic.habit(:wrong_order)
  (elixir, book) = (sample_word("livselixir"), sample_word("kartbok"))
  expect traced(elixir, "elixirliv") == [order] and traced(book, "bokkarta") == [order]
  expect traced(elixir, "elixir av liv") == [order, :habit(:spaces)]
  expect traced(book, "bok karta") == [order, :habit(:spaces)]
  expect traced(book, "bok-karta") == [order, :habit(:hyphens)]
  expect traced(sample_word("drakfjällsrustning"), "rustning drakfjäll") == [order, :habit(:spaces)]
  expect traced(join([xp, bonus]), each("bonusxp", "bonus-xp")) == [order]
  expect traced(join([strid, xp]), "xp-strid") == [order, :habit(:hyphens)]
}

test "a swap that leaves every noun rightly spelled is the wrong order" {
  expect misses(join([plain("ö", "ö"), plain("öl", "öl")]), "ölö") == [:misordered]
}

test "an answer counts for the right order only if it shows one" {
  book = sample_word("kartbok")
  expect mark_building(book, each("kartbok", "karta bok", "kratbok")).has(:ordered)
  expect not mark_building(book, each("bokkarta", "bokkrata", "bok", "xyz")).has(:ordered)
}
