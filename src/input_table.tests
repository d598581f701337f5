test "the player may be in any column" {
  table_read = parse("zone,player,made\r\nrim,Ada,yes\r\n", Query {})
  expect table_read.columns == ["zone", "made"]
  expect table_read.rows
    == [Frozen.of(Row { number: 0, key: Key.new(["Ada"]), cells: ["rim", "yes"] })]
}

test "a table needs a player column, and rows as long as its header" {
  expect parse("name,zone\nAda,rim\n", Query {}) fails BadTable.no_column("player")
  expect parse("", Query {}) fails BadTable.no_column("player")
  expect parse("player,zone\nAda\n", Query {}) fails csv.ParseError {
    line: 2,
    kind: :wrong_cell_count,
  }
}
