test "a window runs from the shot's value to the event's, and has both its ends" {
  before = Window { low: -24, high: 0 }
  expect [75, 76, 100, 101, 124].filter(event => before.admits(100, event)) == [76, 100]
}

test "a blank value matches nothing, not even a blank" {
  around = Window { low: -1, high: 1 }
  expect not around.admits(none, 0) and not around.admits(0, none) and not around.admits(none, none)
}

test "the values that are farthest apart don't overflow" {
  most = 999_999_999_999_999_999
  widest = Window { low: -most, high: most }
  expect not widest.admits(-most, most) and not widest.admits(most, -most)
  expect widest.admits(0, most) and widest.admits(most, 0)
}

test "a value is an optional minus sign, and then 1 to 18 digits" {
  expect parse_value("076") == 76 and parse_value("-24") == -24 and parse_value("-0") == 0
  expect parse_value("9".repeat(18)) == 999_999_999_999_999_999
  expect parse_value("-" + "9".repeat(18)) == -999_999_999_999_999_999
  expect parse_value(each("", "-", "--1", "+1", "-+1", " 1", "1 ", "1.5", "1e3", "1_0", "٣"))
    is none
  expect parse_value(each("", "-") + each("0", "1", "9").repeat(19)) is none
}
