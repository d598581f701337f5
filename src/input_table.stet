// Reads a table of shots or of defensive events from CSV.
import csv
import ./query { Query }
import ./table_rows { Key, Row }
import ./window { Value }

pub data Table {
  columns: List<Text>,  // all but the key's
  rows: List<Frozen<Row>>,
}

pub type BadTable = no_column(Text) | bad_value(line: Size, column: Text)

BadTable is Shown {
  fn text(self) -> LogLine {
    match self {
      :no_column(column) => "the first line has no column named {column}"
      :bad_value(line, column) => {
        "line {line}: {column} is neither blank nor a whole number of up to 18 digits"
      }
    }
  }
}

pub fn parse(text: Str, wanted: Query) -> Table {
  var reader = csv.named_reader(text, ',')
  names = copy reader.names
  key_places = wanted.key_columns.map(column => place_of(column, names))
  other_places = List.filled_by(names.size, at => at).filter(at => not key_places.has(at))
  window_place = wanted.window.map(within => place_of(within.column, names))
  var rows = List<Frozen<Row>>()
  while reader.next() {
    key = Key.new(key_places.map(at => reader.row[at][..]))
    cells = other_places.map(at => reader.row[at])
    window_value = if window_place is some(at) { value_at(at, reader) } else { none }
    rows.push(Frozen.of(Row { number: rows.size, key, cells, window_value }))
  }

  Table { columns: other_places.map(at => names[at]), rows }
}

fn place_of(column: Str, names: [Text]) -> Size {
  names.find(column) else fail BadTable.no_column(column)
}

// Returns none for a blank.
fn value_at(at: Size, reader: csv.Reader) -> Value? {
  if reader.row[at].is_empty() { return none }
  value =
    window.parse_value(reader.row[at]) else fail BadTable.bad_value(reader.line, reader.names[at])
  value
}
