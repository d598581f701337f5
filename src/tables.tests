test "the player may be in any column" {
  table_read = parse("zone,player,made\r\nrim,Ada,yes\r\n", Query {})
  expect table_read.columns == ["zone", "made"]
  expect table_read.rows
    == [Frozen.of(Row { number: 0, key: Key.new(["Ada"]), cells: ["rim", "yes"] })]
}

test "a table needs a player column, and rows as long as its header" {
  expect parse("name,zone\nAda,rim\n", Query {}) fails BadTable.no_column("player")
  expect parse("", Query {}) fails BadTable.no_column("player")
  expect parse("player,zone\nAda\n", Query {}) fails csv.ParseError {
    line: 2,
    kind: :wrong_cell_count,
  }
}

test "a joined line has the player once, and keeps its quoting" {
  shots = parse("player,game\n\"Vance, Jr.\",1\n", Query {})
  defense = parse("game,player,note\n2,\"Vance, Jr.\",\"a \"\"big\"\" block\"\n", Query {})
  var text = header(joined_columns(Query {}, shots, defense)).into_bytes()
  write_pairs(
    [Pair { shot: shots.rows[0], defense: defense.rows[0] }],
    Query {},
    line => text.extend(line),
  )
  expect text.utf8()
    == "player,shot_game,defense_game,defense_note\n\"Vance, Jr.\",1,2,\"a \"\"big\"\" block\"\n"
}

test "a key gives back just the cells that it was made of" (first: Text, others: List<Text>) {
  cells = [first] + others
  expect Key.new(cells.map(cell => cell[..])).cells().map(cell => "{cell}") == cells
}

test "keys that look alike are still different" {
  (one, other) = (Key.new(["x / y", "z"]), Key.new(["x", "y / z"]))
  expect one.label() == "x / y / z" and other.label() == one.label() and other != one
  expect Key.new(["", "a"]) != Key.new(["a", ""]) and Key.new(["", ""]).label() == " / "
}

test "each pair gets its own line, however many are written at once" {
  row = parse("player\n\"\"\n", Query {}).rows[0]
  count = each(0, 1, lines_at_once, lines_at_once + 1)
  var text = List<u8>()
  write_pairs(
    List.filled(count, Pair { shot: row, defense: row }),
    Query {},
    lines => text.extend(lines),
  )
  expect text.utf8() == "\"\"\n".repeat(count)
}
