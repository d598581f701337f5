// The two input tables and the joined one, and their form as CSV.
import csv
import ./query { Query }
import ./rectangle { Counts, Rectangle }
import ./window { Value, Window }

// A row's cells in the key's columns. They're joined, since a list of them is twice as slow to look
// up.
pub type Key { pub readonly bytes: List<u8> }

// No text has this byte, so two keys are equal only if each of their cells is.
const between_cells: u8 = 0xff

pub fn Key.new(cells: [Str]) -> Key {
  require not cells.is_empty()

  var bytes = copy cells[0].bytes
  for cell in cells[1..] {
    bytes.push(between_cells)
    bytes.extend(cell)
  }

  Key { bytes }
}

fn Key.cells(self) -> List<Str> {
  @bytes.split(between_cells).map(cell => cell.utf8() else panic("a key is made of texts"))
}

// How the report and the trace show a key. Different keys may look alike.
pub fn Key.label(self) -> Text { @cells().join(" / ") }

pub data Row {
  number: Size,  // its position in its table
  key: Key,
  cells: List<Text>,  // every column but the key's, as it came
  window_value: Value? = none,
}

// Rows never change, so all the simulated copies of one share its memory.
pub data Table { columns: List<Text>, rows: List<Frozen<Row>> }

// Some rows from each table.
pub data Rows { shots: List<Frozen<Row>> = [], defense: List<Frozen<Row>> = [] }

// A row of the joined table.
pub data Pair { shot: Frozen<Row>, defense: Frozen<Row> }

// With no window, every pair fits.
pub spec fn Pair.fits(self, within: Window?) -> Bool {
  if within is some(bounds) {
    @shot.window_value is some(shot)
      and @defense.window_value is some(event)
      and shot + bounds.low <= event <= shot + bounds.high
  }
}

pub spec fn Pair.is_match(self, within: Window?) -> Bool {
  @shot.key == @defense.key and @fits(within)
}

pub fn Rows.counts(self) -> Counts { Counts { shots: @shots.size, defense: @defense.size } }

// Whether each row is where its number says, as in two whole tables.
pub fn Rows.is_numbered(self) -> Bool {
  (every at, row in @shots { row.number == at }) and every at, row in @defense { row.number == at }
}

// The rows of one key, in their order.
pub spec fn rows_of(key: Key, rows: [Frozen<Row>]) -> [Frozen<Row>] {
  rows.filter(row => row.key == key)
}

// How many of the rows look just like this one.
pub spec fn copies(row: Frozen<Row>, rows: [Frozen<Row>]) -> Int { rows.count(each => each == row) }

// How many of the pairs look just like this one.
pub spec fn times_made(pair: Pair, pairs: [Pair]) -> Int { pairs.count(each => each == pair) }

// The same, of all the pairs that some rows could make.
pub spec fn Rows.ways_to_make(self, pair: Pair) -> Int {
  copies(pair.shot, @shots) * copies(pair.defense, @defense)
}

// Whether these are just the rows of `all` that lie along the sides of a rectangle.
pub spec fn Rows.are_spanned_by(self, area: Rectangle, all: Rows) -> Bool {
  area.shots.end <= all.shots.size
    and area.defense.end <= all.defense.size
    and @shots == all.shots[area.shots.start..area.shots.end]
    and @defense == all.defense[area.defense.start..area.defense.end]
}

// Given one key's rows, returns those that a rectangle of that key's pairs needs.
pub fn Rows.needed_by(self, area: Rectangle) -> Rows {
  require area.is_within(@counts())

  claim result.shots.size == area.shots.end - area.shots.start
  claim result.defense.size == area.defense.end - area.defense.start
  claim every at, row in result.shots { row == @shots[area.shots.start + at] }
  claim every at, row in result.defense { row == @defense[area.defense.start + at] }

  Rows {
    shots: copy @shots[area.shots.start..area.shots.end],
    defense: copy @defense[area.defense.start..area.defense.end],
  }
}

pub type BadTable = no_column(Text) | bad_value(line: Size, column: Text)

BadTable is Shown {
  fn text(self) -> LogLine {
    match self {
      :no_column(column) => "the first line has no column named {column}"
      :bad_value(line, column) => {
        "line {line}: {column} is neither blank nor a whole number of up to 18 digits"
      }
    }
  }
}

pub fn parse(text: Str, wanted: Query) -> Table {
  var reader = csv.named_reader(text, ',')
  names = copy reader.names
  key_places = wanted.key_columns.map(column => place_of(column, names))
  other_places = List.filled_by(names.size, at => at).filter(at => not key_places.has(at))
  window_place = wanted.window.map(within => place_of(within.column, names))
  var rows = List<Frozen<Row>>()
  while reader.next() {
    key = Key.new(key_places.map(at => reader.row[at][..]))
    cells = other_places.map(at => reader.row[at])
    window_value = if window_place is some(at) { value_at(at, reader) } else { none }
    rows.push(Frozen.of(Row { number: rows.size, key, cells, window_value }))
  }

  Table { columns: other_places.map(at => names[at]), rows }
}

fn place_of(column: Str, names: [Text]) -> Size {
  names.find(column) else fail BadTable.no_column(column)
}

// Returns none for a blank.
fn value_at(at: Size, reader: csv.Reader) -> Value? {
  if reader.row[at].is_empty() { return none }
  value =
    window.parse_value(reader.row[at]) else fail BadTable.bad_value(reader.line, reader.names[at])
  value
}

// The joined table's columns. The prefixes keep the two tables' own apart.
pub fn joined_columns(wanted: Query, shots: Table, defense: Table) -> List<Text> {
  var columns = wanted.key_columns
    + shots.columns.map(column => "shot_{column}")
    + defense.columns.map(column => "defense_{column}")
  if wanted.keep is not none { columns.push("found_in") }
  columns
}

pub fn header(columns: [Text]) -> Text {
  var writer = new_writer()
  for column in columns { writer.write_cell(column) }
  writer.take_text()
}

// A new text for each line would take much of a large join's time.
const lines_at_once = 64

// Passes pairs that share a key to `add`, as lines of the joined table.
pub fn write_pairs<E>(pairs: [Pair], wanted: Query, add: fn([u8]) fails E) {
  first = pairs.first() else return
  key_cells = first.shot.key.cells()
  var writer = new_writer()
  for chunk in pairs.chunks(lines_at_once) {
    for pair in chunk {
      for cell in key_cells { writer.write_cell(cell) }
      for cell in pair.shot.cells { writer.write_cell(cell) }
      for cell in pair.defense.cells { writer.write_cell(cell) }
      if wanted.keep is not none { writer.write_cell("both") }
      writer.end_row()
    }

    add(writer.take_text())
  }
}

// Passes `add` a line for each of these rows that the user wants kept, shots first.
pub fn write_unmatched<E>(
  rows: Rows,
  wanted: Query,
  shots: Table,
  defense: Table,
  add: fn([u8]) fails E,
) {
  if wanted.keep is some(:shots | :both) {
    blanks: List<Text> = List.filled(defense.columns.size, "")
    for row in rows.shots { add(unmatched_line(row.key, row.cells, blanks, "shots")) }
  }

  if wanted.keep is some(:defense | :both) {
    blanks: List<Text> = List.filled(shots.columns.size, "")
    for row in rows.defense { add(unmatched_line(row.key, blanks, row.cells, "defense")) }
  }
}

fn unmatched_line(key: Key, shot_cells: [Text], event_cells: [Text], found_in: Str) -> Text {
  var writer = new_writer()
  for cell in key.cells() { writer.write_cell(cell) }
  for cell in shot_cells { writer.write_cell(cell) }
  for cell in event_cells { writer.write_cell(cell) }
  writer.write_cell(found_in)
  writer.take_text()
}

fn new_writer() -> csv.Writer { csv.Writer.for_programs(',', line_ending: :lf) }
