import ./sheet { all_headings, headings }

test "in either kind of file, text past the last heading is kept, however the rows are padded" (
  picks: [[u8; 8]; 3],
  padding: [u8; 4],
) {
  (names, separator) =
    (each(headings, all_headings, headings[..1] + headings[3..]), each(",", ";", "\t", "|"))
  blanks = ["", "", " ", `""`, "\u{a0}"]
  var lines: List<Text> = [names.join(separator)], surpluses = List<Text>()
  for row in picks {
    cells = List.filled_by(Int(row[0]) % 8, i => ["", "", "yes", "iron"][Int(row[i + 1]) % 4])
    lines.push((["ord"] + cells).join(separator))
    surpluses.push(cells[min(names.size - 1, cells.size)..].join(" ").trim())
  }

  bare = read_rows(lines.join("\n"), names)
  for i, pad in padding {
    lines[i] += (separator + blanks[Int(pad) % blanks.size]).repeat(Int(pad) % 4)
  }

  padded = read_rows(lines.join("\n"), names)
  expect padded.map(row => row.surplus) == surpluses
  expect padded == bare
}
