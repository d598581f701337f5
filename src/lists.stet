// Helpers for lists, which know nothing of joins.

// The first name that has come before, if any has.
pub fn first_repeat(names: [Text]) -> Text? {
  var seen = Set<Text>()
  for name in names {
    if seen.has(name) { return name }
    seen.add(name)
  }

  none
}
