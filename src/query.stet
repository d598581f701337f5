// What the user asks of a join, and the options that say so.

pub const player_column = "player"

pub data Query { key_columns: List<Text> = [player_column] }

pub type BadQuery = blank_key_column | repeated_key_column(Text)

BadQuery is Shown {
  fn text(self) -> LogLine {
    match self {
      :blank_key_column => "--on has a blank column name"
      :repeated_key_column(column) => "--on names the column {column} twice"
    }
  }
}

pub fn parse(on: Str?) -> Query {
  key_columns = (on else player_column).split(',').map(column => "{column}")
  if key_columns.has("") { fail BadQuery.blank_key_column }
  if first_repeat(key_columns) is some(column) { fail BadQuery.repeated_key_column(column) }
  Query { key_columns }
}

pub fn first_repeat(names: [Text]) -> Text? {
  var seen = Set<Text>()
  for name in names {
    if seen.has(name) { return name }
    seen.add(name)
  }

  none
}
