test "the key is the player, unless --on names its columns" {
  expect parse(none).key_columns == ["player"]
  expect parse("game, Team").key_columns == ["game", " Team"]
}

test "a key column can't be blank, or named twice" {
  expect parse(each("", ",", "a,", ",a", "a,,b")) fails BadQuery.blank_key_column
  expect parse("a,b,a") fails BadQuery.repeated_key_column("a")
}

test "a window's column is all that comes before its last equals sign" {
  expect parse(within: "a=b..c=-24..-024").window
    == ColumnWindow { column: "a=b..c", bounds: Window { low: -24, high: -24 } }
}

test "a window needs a column and two bounds" {
  text =
    each("", "s", "s=", "s=1", "0..1", "=0..1", "s=..1", "s=0..", "s=0...1", "s=0..1..2", "s=+0..1")
  expect parse(within: text) fails BadQuery.malformed_window
}

test "a window can't be backward, or on any of the key's columns" {
  expect parse(within: "second=0..-1") fails BadQuery.low_above_high
  expect parse(within: "player=0..1") fails BadQuery.window_on_key("player")
  expect parse("team,game", "game=0..1") fails BadQuery.window_on_key("game")
  expect parse("game", "player=0..1").window is not none
}
