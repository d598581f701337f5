test "a key gives back just the cells that it was made of" (first: Text, others: List<Text>) {
  cells = [first] + others
  expect Key.new(cells.map(cell => cell[..])).cells().map(cell => "{cell}") == cells
}

test "keys that look alike are still different" {
  (one, other) = (Key.new(["x / y", "z"]), Key.new(["x", "y / z"]))
  expect one.label() == "x / y / z" and other.label() == one.label() and other != one
  expect Key.new(["", "a"]) != Key.new(["a", ""]) and Key.new(["", ""]).label() == " / "
}
