// Writes the joined table as CSV.
import csv
import ./input_table { Table }
import ./query { Keep, Query }
import ./table_rows { Pair, Rows }
import ./world { Part }

// The columns of the joined table, by where they come from.
pub type Layout {
  key_columns: List<Text>,
  shot_columns: List<Text>,
  event_columns: List<Text>,
  keep: Keep?,
}

// The prefixes keep the two tables' own columns apart.
pub fn Layout.new(wanted: Query, shots: Table, defense: Table) -> Layout {
  Layout {
    key_columns: wanted.key_columns,
    shot_columns: shots.columns.map(column => "shot_{column}"),
    event_columns: defense.columns.map(column => "defense_{column}"),
    keep: wanted.keep,
  }
}

// What goes in one line: the header, a pair or an unmatched row.
data Line { key: [Str], shot: [Text], event: [Text], found_in: Str }

// Visits a line's cells from left to right.
fn Layout.each_cell(self, line: Line, visit: fn(Str)) {
  for cell in line.key { visit(cell) }
  for cell in line.shot { visit(cell) }
  for cell in line.event { visit(cell) }
  if @keep is not none { visit(line.found_in) }
}

pub fn Layout.columns(self) -> List<Text> {
  key = @key_columns.map(column => column[..])
  header = Line { key, shot: @shot_columns, event: @event_columns, found_in: "found_in" }
  var columns = List<Text>()
  @each_cell(header, column => columns.push(column))
  columns
}

// Passes `add` the header, the pairs, and then those unmatched rows that the user wants kept.
pub fn Layout.write<E>(self, parts: [Part], unmatched: Rows, add: fn([u8]) fails E) {
  var writer = new_writer()
  writer.write_row(@columns())
  add(writer.take_text())
  for part in parts { @write_pairs(part.pairs, add) }
  @write_unmatched(unmatched, add)
}

// A new text for each line would take much of a large join's time.
const lines_at_once = 64

// The pairs have to share a key.
fn Layout.write_pairs<E>(self, pairs: [Pair], add: fn([u8]) fails E) {
  first = pairs.first() else return
  key = first.shot.key.cells()
  var writer = new_writer()
  for chunk in pairs.chunks(lines_at_once) {
    for pair in chunk {
      line = Line { key, shot: pair.shot.cells, event: pair.defense.cells, found_in: "both" }
      @write_line(line, edit writer)
    }

    add(writer.take_text())
  }
}

fn Layout.write_unmatched<E>(self, rows: Rows, add: fn([u8]) fails E) {
  var writer = new_writer()
  if @keep is some(:shots | :both) {
    blanks: List<Text> = List.filled(@event_columns.size, "")
    for row in rows.shots {
      key = row.key.cells()
      @write_line(Line { key, shot: row.cells, event: blanks, found_in: "shots" }, edit writer)
      add(writer.take_text())
    }
  }

  if @keep is some(:defense | :both) {
    blanks: List<Text> = List.filled(@shot_columns.size, "")
    for row in rows.defense {
      key = row.key.cells()
      @write_line(Line { key, shot: blanks, event: row.cells, found_in: "defense" }, edit writer)
      add(writer.take_text())
    }
  }
}

fn Layout.write_line(self, line: Line, edit writer: csv.Writer) {
  @each_cell(line, cell => writer.write_cell(cell))
  writer.end_row()
}

fn new_writer() -> csv.Writer { csv.Writer.for_programs(',', line_ending: :lf) }
