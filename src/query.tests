test "the key is the player, unless --on names its columns" {
  expect parse(none).key_columns == ["player"]
  expect parse("game, Team").key_columns == ["game", " Team"]
}

test "a key column can't be blank, or named twice" {
  expect parse(each("", ",", "a,", ",a", "a,,b")) fails BadQuery.blank_key_column
  expect parse("a,b,a") fails BadQuery.repeated_key_column("a")
}
