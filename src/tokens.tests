test "comments, a byte order mark and French spaces are skipped" {
  var tokens = Tokens("\u{feff}# Le col\r\nhauteur_2\u{202f}:\u{a0}12.5 # mm")
  expect tokens.name() == "hauteur_2"
  tokens.demand(":")
  expect tokens.name() is none
  expect tokens.number() == 12.5
  expect tokens.is_at_end()
}

test "an accent is the same however it's encoded" {
  var tokens = Tokens(each("\u{e9}paule", "e\u{301}paule"))
  expect tokens.name() == "\u{e9}paule"
}

test "a bad number is reported where it starts" {
  var tokens = Tokens("\n  " + each("1.2.3", ".", "9".repeat(400)))
  expect tokens.number() fails Problem { position: some(Position { line: 2, column: 3 }), .. }
}

// These are the line ends that Unicode lists.
const line_ends: List<Text> = [
  "\n",
  "\r\n",
  "\r",
  "\u{b}",
  "\u{c}",
  "\u{85}",
  "\u{2028}",
  "\u{2029}",
]

test "each line is read and counted, however it ends" (lines: List<(u8, Bool)>) {
  var source = ""
  for at, (choice, has_comment) in lines {
    comment = if has_comment { " # à voir" } else { "" }
    source.add(" {at}{comment}{line_ends[Int(choice) % line_ends.size]}")
  }

  var tokens = Tokens(source)
  for at in 0..lines.size {
    expect tokens.position() == Position { line: at + 1, column: 2 }
    expect tokens.number() == F64(at)
  }

  expect tokens.is_at_end()
}
