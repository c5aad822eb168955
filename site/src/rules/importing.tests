import ./exporting { write_sheet }
import ./sample { sample_glossary }
import ./sheet { write_pieces }
import ./words { bonus, crowded_glossary, drake, egg, glossary_of, join, plain, xp_file }

const header = "swedish,article,joining forms,english\n"

fn problems(rows: Str) -> List<Text> {
  base = glossary_of([join([drake, egg])])
  read_sheet(header + rows, base).problems.map(problem => "{problem.line}: {problem.message}")
}

test "a sheet from a Swedish spreadsheet is read, whatever its order" {
  text = "English;Swedish;Article;Joining forms;Notes\r\nitem;Drak- + ägg;ett\r\n;;;;\r\n"
    + "dragon;drake;EN;drak-;big\r\negg;ägg;ett;ägg, äggs, ägg\r\n"
  expect read_sheet(text, Glossary())
    == Imported { glossary: glossary_of([join([drake, egg])]), problems: [] }
}

test "each bad row is reported by its line, and the rest are kept" {
  rows = "drake + ägg,,,x\ntvå ord,en,,x\nyxa,den,,axe\neld,en,eld,fire\nis,en,i5,ice\nis,en,is,\n"
  expect problems(rows) == [
    "2: No noun joins as “drake”.",
    "3: “två ord” isn't a single word.",
    "4: “yxa” needs en or ett.",
    "6: “i5” isn't a joining form.",
    "7: “is” has no English.",
  ]
  expect read_sheet(header + rows, Glossary()).glossary.nouns.size == 1
}

test "a row may repeat the glossary, but not contradict it" {
  expect problems("drake,en,drak,dragon\ndrak + ägg,,,item") == []
  expect problems("drake,en,draks,dragon") == ["2: The glossary already has “en drake”."]
  expect problems("ägg + drake,ett,,x")
    == ["2: “ägg + drake” ends in “en drake”, so it can't take “ett”."]
  expect problems("drak + ägg,,,x") == ["2: The glossary already has this compound, as “drakägg”."]
  expect problems("+,,,x") == ["2: No noun is spelled “”."]
}

test "a row that a comma has made too long is reported, and not cut short" {
  expect problems("kung,en,kunga, kungs,king")
    == ["2: “king” has no heading. A cell with a separator in it needs quotation marks."]
  expect problems("kung,en,kunga kungs,king, ,") == []
}

test "a noun with no joining form isn't given one" {
  expect problems("eld,en,,fire\neld + drake,,,x") == ["3: No noun joins as “eld”."]
}

test "a file that isn't a glossary changes nothing" {
  imported = read_sheet(each("", "name,age\nAda,36", header + `"drake,en`), Glossary())
  expect imported.problems.size == 1 and imported.glossary == Glossary()
}

test "nouns that are spelled alike are told apart, and read back" {
  (law, team) = (plain("lag", "lag"), Noun { ..plain("lag", "lag"), gender: :ett })
  glossary = glossary_of([join([law, team], english: "=1, \"odd\"")])
  expect write_sheet(glossary).contains("lag (en lag) + lag (ett lag)")
  expect read_sheet(write_sheet(glossary), Glossary()).glossary == glossary
  expect read_sheet(header + "lag + lag,,,x", glossary).problems[0].message
    == "More than one noun is spelled “lag”. Say which, as in “lag (en lag)”."
}

test "a compound isn't given another noun in place of one whose row was left out" {
  expect problems("lag,en,lag,law\nlag,et,lag,team\ndrak + lag,,,dragon team")
    == ["3: “lag” needs en or ett.", "4: “lag” may be the noun on line 3, which was left out."]

  // Here the row that's left out is the glossary's own noun, so there's no doubt.
  expect problems("drake,en,drak,wyrm\ndrak + drake,,,x")
    == ["2: The glossary already has “en drake”."]
}

test "a compound's row that has several faults is refused for the first that's looked for" {
  (row, reason) = each(
    ("x + y,den,,,yes,more", "“more” has no heading."),
    ("x + y,den,,,yes", "“x + y” has “yes” under hyphen"),
    ("x + y,den", "No noun is spelled “y”."),
    ("x + ägg,den", "“ägg” may be the noun on line 2"),
    ("x + drake,den", "“x + drake” ends in “en drake”"),
    ("x + ägg + drake", "No noun joins as “x”."),
    ("ägg + x + drake", "“ägg” may be the noun on line 2"),
    ("drak + x + drake", "Its spelling depends on whether “en drake”"),
  )
  left_out = "ägg,den,ägg,egg\ndrake,en,drak,dragon,yes"
  text = "swedish,article,joining forms,english,hyphen\n{left_out}\n{row}"
  expect read_sheet(text, glossary_of([join([drake, egg])])).problems[2].message.starts_with(reason)
}

test "a slip in a noun's row costs that noun and its compounds, and changes no other" (seed: Int) {
  glossary = crowded_glossary(seed, has_ticks: each(false, true))
  nouns = glossary.nouns.values()
  names_nouns = each(false, true)
  compounds = glossary.compounds.map(it => {
    pieces = if names_nouns { write_pieces(glossary, it) } else { it.pieces().join(" + ") }
    "{pieces},,,{it.english}"
  })

  var rows = nouns.map(it => "{it.word},{it.gender.name},{it.forms.join(" ")},thing") + compounds
  intact = read_sheet(header + rows.join("\n"), Glossary()).glossary
  at = seed.floor_mod(nouns.size)
  (right, wrong) = each((",e", ",de"), ("thing", ""), ("thing", "thing,too"))
  rows[at] = rows[at].replace(right, wrong)
  expect read_sheet(header + rows.join("\n"), Glossary()).glossary.compounds
    == intact.compounds.filter(it => not it.has_noun(nouns[at].id()))
}

test "no row makes the reader panic" (cells: List<Text>) {
  _ = problems(cells.join(each(",", " + ")) + ",,,x")
}

test "English that's written in by hand is read whole, or its line is reported" (picks: List<u8>) {
  marks: List<Text> = [",", ";", "\t", "|", " ", "å"]
  english = "x{picks.map(pick => marks[Int(pick) % marks.size]).join("")}x"
  separator = each(",", ";", "\t", "|")
  text = "{header}drake,en,drak,".replace(",", separator) + english
  imported = read_sheet(text, Glossary())
  if english.contains(separator) {
    expect imported.glossary == Glossary() and imported.problems.map(it => it.line) == [2]
  } else {
    expect imported.glossary.nouns.values() == [Noun { ..drake, english }]
  }
}

test "a sheet may have any of the usual separators and line endings" {
  rows = header + "drake,en,drak,dragon\nägg,ett,ägg äggs,egg\ndrak + ägg,,,item\n"
  quoted = rows.replace("swedish", each("swedish", `"swedish"`))
  text = quoted.replace(",", each(",", ";", "\t", "|")).replace("\n", each("\n", "\r\n", "\r"))
  expect read_sheet(text, Glossary())
    == Imported { glossary: glossary_of([join([drake, egg])]), problems: [] }
}

test "a file ticks a noun, and its compounds may be written with or without the hyphen" {
  imported = read_sheet(xp_file.replace("yes", each("yes", " YES ")), sample_glossary())
  expect imported.problems == []
  expect imported.glossary.compounds[96..].map(it => it.name())
    == ["en xp-bonus", "en xp-dryck", "en stridsxp"]
  lines = write_sheet(imported.glossary).replace(`"`, "").lines()
  expect lines[0] == "swedish,article,joining forms,english,hyphen"
  expect lines[1..].filter(line => not line.ends_with(",")) == ["xp,en,xp,experience points,yes"]
}

test "anything under hyphen but a noun's yes leaves its line out" {
  left_out = read_sheet(xp_file.replace("yes", "maybe"), sample_glossary()).problems
  expect left_out.map(it => it.line) == [2, 4, 5, 6]
  expect left_out[0].message == "“xp” has “maybe” under hyphen. Write yes, or nothing."
  expect read_sheet(xp_file + "\nis + yxa,,,ice axe,yes", sample_glossary()).problems
    == [Problem { line: 7, message: "“is + yxa” has “yes” under hyphen, which is only for nouns." }]
}

test "a ticked noun is still letters only" {
  row = each("3D,en,3d,x,yes", "e-post,en,,x,yes", "hp-,en,hp,x,yes", "hp,en,hp--,x,yes")
  expect read_sheet("{xp_file}\n{row}", sample_glossary()).problems.map(it => it.line) == [7]
}

test "a noun doesn't lose a form or its tick because the headings end in a comma" {
  text = """
    swedish,article,joining forms,english,
    xp,en,xp,experience points,yes
    kung,en,kunga,kungs,king
    bonus,en,bonus,bonus,
    xp + bonus,,,XP bonus,
    """
  imported = read_sheet(text, Glossary())
  expect imported.problems.map(it => it.line) == [2, 3, 5]
  expect imported.glossary.nouns.values() == [bonus] and imported.glossary.compounds == []
}

// The nouns alone, some of which have been ticked or unticked.
fn with_other_ticks(glossary: Glossary, flips: u8) -> Glossary {
  var changed = Glossary()
  for i, noun in glossary.nouns.values() {
    is_flipped = (flips >> i) & 1 == 1
    changed.add_noun(Noun { ..noun, joins_with_hyphen: noun.joins_with_hyphen != is_flipped })
  }

  changed
}

test "a file loses just the nouns whose ticks differ, and the compounds that those would respell" (
  seed: Int,
  flips: u8,
) {
  // An export that has no ticks has no hyphen column either.
  theirs = crowded_glossary(seed, has_ticks: each(false, true))
  ours = with_other_ticks(theirs, flips)
  imported = read_sheet(write_sheet(theirs), ours)
  var lines = List<Int>(), kept = List<Text>()
  for i, noun in theirs.nouns.values() {
    if ours.nouns.get(noun.id()) != noun { lines.push(2 + i) }
  }

  for i, compound in theirs.compounds {
    if compound.links.all(link => ours.nouns.get(link.noun.id()) == link.noun) {
      kept.push(compound.name())
    } else {
      lines.push(2 + theirs.nouns.size + i)
    }
  }

  expect imported.problems.map(it => it.line) == lines
  expect imported.problems.all(it => it.message.contains("hyphen"))
  expect imported.glossary.compounds.map(it => it.name()) == kept
  expect imported.glossary.nouns == ours.nouns
}

test "whatever the glossary has, a file's compound is spelled as in the file, or listed" (
  seeds: (Int, Int),
  flips: u8,
) {
  theirs = crowded_glossary(seeds.0, has_ticks: true)
  ours = with_other_ticks(crowded_glossary(each(seeds.0, seeds.1), has_ticks: true), flips)

  // The nouns' rows may be left out for something else as well.
  (right, wrong) =
    each(("", ""), ("thing", "other"), ("thing", ""), ("thing", "a,b"), ("yes", "ja"))
  whole = write_sheet(theirs)
  imported = read_sheet(if right.is_empty() { whole } else { whole.replace(right, wrong) }, ours)
  for i, meant in theirs.compounds {
    if imported.problems.any(it => it.line == 2 + theirs.nouns.size + i) { continue }
    expect imported.glossary.compounds.any(it => it.name() == meant.name())
  }

  for compound in imported.glossary.compounds {
    expect theirs.compounds.any(
      it => it.english == compound.english and it.name() == compound.name()
    )
  }
}

test "a file that has a noun twice goes by the first row, and the other is listed" {
  imported = read_sheet("{xp_file}\nxp,en,xp,experience points,", sample_glossary())
  expect imported.problems.map(it => it.line) == [7]
  expect imported.glossary == read_sheet(xp_file, sample_glossary()).glossary
}
