test "the player may be in any column" {
  table_read = parse("zone,player,made\r\nrim,Ada,yes\r\n")
  expect table_read.columns == ["zone", "made"]
  expect table_read.rows == [Frozen.of(Row { key: "Ada", cells: ["rim", "yes"] })]
}

test "a table needs a player column, and rows as long as its header" {
  expect parse("name,zone\nAda,rim\n") fails NoKeyColumn {}
  expect parse("") fails NoKeyColumn {}
  expect parse("player,zone\nAda\n") fails csv.ParseError { line: 2, kind: :wrong_cell_count }
}

test "a joined line has the player once, and keeps its quoting" {
  shots = parse("player,game\n\"Vance, Jr.\",1\n")
  defense = parse("game,player,note\n2,\"Vance, Jr.\",\"a \"\"big\"\" block\"\n")
  var text = joined_header(shots, defense).into_bytes()
  write_pairs([Pair { shot: shots.rows[0], defense: defense.rows[0] }], line => text.extend(line))
  expect text.utf8()
    == "player,shot_game,defense_game,defense_note\n\"Vance, Jr.\",1,2,\"a \"\"big\"\" block\"\n"
}
