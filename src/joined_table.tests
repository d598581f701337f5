import ./input_table { parse }

// The joined table of these pairs, all from one rectangle.
fn written(shots: Table, defense: Table, pairs: [Pair]) -> Text? {
  var text = List<u8>()
  part = Part { worker: 0, compared: pairs.size, pairs }
  Layout.new(Query {}, shots, defense).write([part], Rows {}, lines => text.extend(lines))
  text.into_text()
}

test "a joined line has the player once, and keeps its quoting" {
  shots = parse("player,game\n\"Vance, Jr.\",1\n", Query {})
  defense = parse("game,player,note\n2,\"Vance, Jr.\",\"a \"\"big\"\" block\"\n", Query {})
  expect written(shots, defense, [Pair { shot: shots.rows[0], defense: defense.rows[0] }])
    == "player,shot_game,defense_game,defense_note\n\"Vance, Jr.\",1,2,\"a \"\"big\"\" block\"\n"
}

test "each pair gets its own line, however many are written at once" {
  both = parse("player\n\"\"\n", Query {})
  count = each(0, 1, lines_at_once, lines_at_once + 1)
  pairs = List.filled(count, Pair { shot: both.rows[0], defense: both.rows[0] })
  expect written(both, both, pairs) == "player\n" + "\"\"\n".repeat(count)
}
