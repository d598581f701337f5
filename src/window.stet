// How near an event has to be to a shot, by a column of whole numbers.

const max_digits = 18

// Up to 18 digits, so the difference of two always fits in an Int.
pub type Value = Int where -1_000_000_000_000_000_000 < it < 1_000_000_000_000_000_000

pub fn parse_value(text: Str) -> Value? {
  digits = text.strip_prefix("-") else text
  if digits.size > max_digits { return none }
  size = try digits.parse_digits(10)
  if text.starts_with("-") { -size } else { size }
}

pub data Window { low: Value, high: Value } where low <= high

// A blank value is none.
pub fn Window.admits(self, shot: Value?, event: Value?) -> Bool {
  shot is some(start) and event is some(end) and @low <= end - start <= @high
}
