// What the user asks of a join, and the options that say so.
import ./lists
import ./window { Window }

pub const player_column = "player"

pub data Query {
  key_columns: List<Text> = [player_column],
  window: ColumnWindow? = none,
  keep: Keep? = none,
  allows_repeated_columns: Bool = true,  // whether two of the joined table's may have one name
}

pub data ColumnWindow { column: Text, bounds: Window }

// The tables whose unmatched rows are written.
pub type Keep = shots | defense | both

pub type BadQuery =
  | blank_key_column
  | repeated_key_column(Text)
  | malformed_window
  | low_above_high
  | window_on_key(Text)

BadQuery is Shown {
  fn text(self) -> LogLine {
    match self {
      :blank_key_column => "--on has a blank column name"
      :repeated_key_column(column) => "--on names the column {column} twice"
      :malformed_window =>
        "--window has to be COLUMN=LOW..HIGH, with whole numbers of up to 18 digits"
      :low_above_high => "--window has LOW above HIGH"
      :window_on_key(column) => "--window is on the key column {column}"
    }
  }
}

pub fn parse(on: Str? = none, within: Str? = none, keep: Keep? = none) -> Query {
  key_columns = (on else player_column).split(',').map(column => "{column}")
  if key_columns.has("") { fail BadQuery.blank_key_column }
  if lists.first_repeat(key_columns) is some(column) { fail BadQuery.repeated_key_column(column) }
  Query {
    key_columns,
    window: within.map(text => parse_window(text, key_columns)),
    keep,
    // A table's unnamed columns all get one name when they're joined. Such tables were accepted
    // before there were these options, and a command that uses none of them has to go on working.
    allows_repeated_columns: on is none and within is none and keep is none,
  }
}

fn parse_window(text: Str, key_columns: [Text]) -> ColumnWindow {
  (column, some(range)) = text.cut_last('=') else fail BadQuery.malformed_window
  (from, some(to)) = range.cut_text("..") else fail BadQuery.malformed_window
  low = window.parse_value(from) else fail BadQuery.malformed_window
  high = window.parse_value(to) else fail BadQuery.malformed_window
  if column.is_empty() { fail BadQuery.malformed_window }
  if low > high { fail BadQuery.low_above_high }
  if key_columns.has(column) { fail BadQuery.window_on_key(column) }
  ColumnWindow { column, bounds: Window { low, high } }
}
