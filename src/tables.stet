// The two input tables and the joined one, and their form as CSV.
import csv
import ./rectangle { Counts, Rectangle }

pub const key_column = "player"

// A row's cells in the key's columns. They're joined, since a list of them is twice as slow to look
// up.
pub type Key { pub readonly bytes: List<u8> }

// No text has this byte, so two keys are equal only if each of their cells is.
const between_cells: u8 = 0xff

pub fn Key.new(cells: [Str]) -> Key {
  require not cells.is_empty()

  var bytes = copy cells[0].bytes
  for cell in cells[1..] {
    bytes.push(between_cells)
    bytes.extend(cell)
  }

  Key { bytes }
}

fn Key.cells(self) -> List<Str> {
  @bytes.split(between_cells).map(cell => cell.utf8() else panic("a key is made of texts"))
}

// How the report and the trace show a key. Different keys may look alike.
pub fn Key.label(self) -> Text { @cells().join(" / ") }

// `cells` holds every column but the key's.
pub data Row { key: Key, cells: List<Text> }

// Rows never change, so all the simulated copies of one share its memory.
pub data Table { columns: List<Text>, rows: List<Frozen<Row>> }

// Some rows from each table.
pub data Rows { shots: List<Frozen<Row>> = [], defense: List<Frozen<Row>> = [] }

// A row of the joined table.
pub data Pair { shot: Frozen<Row>, defense: Frozen<Row> }

pub spec fn Pair.is_match(self) -> Bool { @shot.key == @defense.key }

pub fn Rows.counts(self) -> Counts { Counts { shots: @shots.size, defense: @defense.size } }

// The rows of one key, in their order.
pub spec fn rows_of(key: Key, rows: [Frozen<Row>]) -> [Frozen<Row>] {
  rows.filter(row => row.key == key)
}

// How many of the rows look just like this one.
pub spec fn copies(row: Frozen<Row>, rows: [Frozen<Row>]) -> Int { rows.count(each => each == row) }

// How many of the pairs look just like this one.
pub spec fn times_made(pair: Pair, pairs: [Pair]) -> Int { pairs.count(each => each == pair) }

// The same, of all the pairs that some rows could make.
pub spec fn Rows.ways_to_make(self, pair: Pair) -> Int {
  copies(pair.shot, @shots) * copies(pair.defense, @defense)
}

// Whether these are just the rows of `all` that lie along the sides of a rectangle.
pub spec fn Rows.are_spanned_by(self, area: Rectangle, all: Rows) -> Bool {
  area.shots.end <= all.shots.size
    and area.defense.end <= all.defense.size
    and @shots == all.shots[area.shots.start..area.shots.end]
    and @defense == all.defense[area.defense.start..area.defense.end]
}

// Given one key's rows, returns those that a rectangle of that key's pairs needs.
pub fn Rows.needed_by(self, area: Rectangle) -> Rows {
  require area.is_within(@counts())

  claim result.shots.size == area.shots.end - area.shots.start
  claim result.defense.size == area.defense.end - area.defense.start
  claim every at, row in result.shots { row == @shots[area.shots.start + at] }
  claim every at, row in result.defense { row == @defense[area.defense.start + at] }

  Rows {
    shots: copy @shots[area.shots.start..area.shots.end],
    defense: copy @defense[area.defense.start..area.defense.end],
  }
}

pub data NoKeyColumn {}

NoKeyColumn is Shown {
  fn text(self) -> LogLine { "the first line has no column named player" }
}

pub fn parse(text: Str) -> Table {
  var reader = csv.named_reader(text, ',')
  key_at = reader.names.find(key_column) else fail NoKeyColumn {}
  var columns = copy reader.names, rows = List<Frozen<Row>>()
  _ = columns.remove(key_at)
  while reader.next() {
    var cells = copy reader.row
    key = Key.new([cells.remove(key_at)])
    rows.push(Frozen.of(Row { key, cells }))
  }

  Table { columns, rows }
}

// The first line of the joined table. The prefixes keep the two tables' columns apart.
pub fn joined_header(shots: Table, defense: Table) -> Text {
  var writer = new_writer()
  writer.write_cell(key_column)
  for column in shots.columns { writer.write_cell("shot_{column}") }
  for column in defense.columns { writer.write_cell("defense_{column}") }
  writer.take_text()
}

// Passes pairs that share a key to `add`, as lines of the joined table.
pub fn write_pairs<E>(pairs: [Pair], add: fn([u8]) fails E) {
  first = pairs.first() else return
  key_cells = first.shot.key.cells()
  var writer = new_writer()
  for pair in pairs {
    for cell in key_cells { writer.write_cell(cell) }
    for cell in pair.shot.cells { writer.write_cell(cell) }
    for cell in pair.defense.cells { writer.write_cell(cell) }
    add(writer.take_text())
  }
}

fn new_writer() -> csv.Writer { csv.Writer.for_programs(',', line_ending: :lf) }
