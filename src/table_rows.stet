// The rows of the two tables, and their pairs, as the workers and the proofs see them.
import ./rectangle { Counts, Rectangle }
import ./window { Value, Window }

// A row's cells in the key's columns. They're joined, since a list of them is twice as slow to look
// up.
pub type Key { pub readonly bytes: List<u8> }

// No text has this byte, so two keys are equal only if each of their cells is.
const between_cells: u8 = 0xff

pub fn Key.new(cells: [Str]) -> Key {
  require not cells.is_empty()

  var bytes = copy cells[0].bytes
  for cell in cells[1..] {
    bytes.push(between_cells)
    bytes.extend(cell)
  }

  Key { bytes }
}

pub fn Key.cells(self) -> List<Str> {
  @bytes.split(between_cells).map(cell => cell.utf8() else panic("a key is made of texts"))
}

// How the report and the trace show a key. Different keys may look alike.
pub fn Key.label(self) -> Text { @cells().join(" / ") }

// Rows never change, so each is `Frozen`, and all the simulated copies of one share its memory.
pub data Row {
  number: Size,  // its position in its table
  key: Key,
  cells: List<Text>,  // every column but the key's, as it came
  window_value: Value? = none,
}

// Some rows from each table.
pub data Rows { shots: List<Frozen<Row>> = [], defense: List<Frozen<Row>> = [] }

// A row of the joined table.
pub data Pair { shot: Frozen<Row>, defense: Frozen<Row> }

// With no window, every pair fits.
pub spec fn Pair.fits(self, within: Window?) -> Bool {
  if within is some(bounds) {
    @shot.window_value is some(shot)
      and @defense.window_value is some(event)
      and shot + bounds.low <= event <= shot + bounds.high
  }
}

pub spec fn Pair.is_match(self, within: Window?) -> Bool {
  @shot.key == @defense.key and @fits(within)
}

pub fn Rows.counts(self) -> Counts { Counts { shots: @shots.size, defense: @defense.size } }

// Whether each row is where its number says, as in two whole tables.
pub fn Rows.is_numbered(self) -> Bool {
  (every at, row in @shots { row.number == at }) and every at, row in @defense { row.number == at }
}

// The rows of one key, in their order.
pub spec fn rows_of(key: Key, rows: [Frozen<Row>]) -> [Frozen<Row>] {
  rows.filter(row => row.key == key)
}

// How many of the rows look just like this one.
pub spec fn copies(row: Frozen<Row>, rows: [Frozen<Row>]) -> Int { rows.count(each => each == row) }

// How many of the pairs look just like this one.
pub spec fn times_made(pair: Pair, pairs: [Pair]) -> Int { pairs.count(each => each == pair) }

// The same, of all the pairs that some rows could make.
pub spec fn Rows.ways_to_make(self, pair: Pair) -> Int {
  copies(pair.shot, @shots) * copies(pair.defense, @defense)
}

// Whether these are just the rows of `all` that lie along the sides of a rectangle.
pub spec fn Rows.are_spanned_by(self, area: Rectangle, all: Rows) -> Bool {
  area.shots.end <= all.shots.size
    and area.defense.end <= all.defense.size
    and @shots == all.shots[area.shots.start..area.shots.end]
    and @defense == all.defense[area.defense.start..area.defense.end]
}

// Given one key's rows, returns those that a rectangle of that key's pairs needs.
pub fn Rows.needed_by(self, area: Rectangle) -> Rows {
  require area.is_within(@counts())

  claim result.shots.size == area.shots.end - area.shots.start
  claim result.defense.size == area.defense.end - area.defense.start
  claim every at, row in result.shots { row == @shots[area.shots.start + at] }
  claim every at, row in result.defense { row == @defense[area.defense.start + at] }

  Rows {
    shots: copy @shots[area.shots.start..area.shots.end],
    defense: copy @defense[area.defense.start..area.defense.end],
  }
}
