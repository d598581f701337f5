import ./input_table { parse }

test "a joined line has the player once, and keeps its quoting" {
  shots = parse("player,game\n\"Vance, Jr.\",1\n", Query {})
  defense = parse("game,player,note\n2,\"Vance, Jr.\",\"a \"\"big\"\" block\"\n", Query {})
  var text = header(joined_columns(Query {}, shots, defense)).into_bytes()
  write_pairs(
    [Pair { shot: shots.rows[0], defense: defense.rows[0] }],
    Query {},
    line => text.extend(line),
  )
  expect text.utf8()
    == "player,shot_game,defense_game,defense_note\n\"Vance, Jr.\",1,2,\"a \"\"big\"\" block\"\n"
}

test "each pair gets its own line, however many are written at once" {
  row = parse("player\n\"\"\n", Query {}).rows[0]
  count = each(0, 1, lines_at_once, lines_at_once + 1)
  var text = List<u8>()
  write_pairs(
    List.filled(count, Pair { shot: row, defense: row }),
    Query {},
    lines => text.extend(lines),
  )
  expect text.utf8() == "\"\"\n".repeat(count)
}
