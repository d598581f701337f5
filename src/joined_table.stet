// Writes the joined table as CSV.
import csv
import ./input_table { Table }
import ./query { Query }
import ./table_rows { Key, Pair, Rows }

// The joined table's columns. The prefixes keep the two tables' own apart.
pub fn joined_columns(wanted: Query, shots: Table, defense: Table) -> List<Text> {
  var columns = wanted.key_columns
    + shots.columns.map(column => "shot_{column}")
    + defense.columns.map(column => "defense_{column}")
  if wanted.keep is not none { columns.push("found_in") }
  columns
}

pub fn header(columns: [Text]) -> Text {
  var writer = new_writer()
  for column in columns { writer.write_cell(column) }
  writer.take_text()
}

// A new text for each line would take much of a large join's time.
const lines_at_once = 64

// Passes pairs that share a key to `add`, as lines of the joined table.
pub fn write_pairs<E>(pairs: [Pair], wanted: Query, add: fn([u8]) fails E) {
  first = pairs.first() else return
  key_cells = first.shot.key.cells()
  var writer = new_writer()
  for chunk in pairs.chunks(lines_at_once) {
    for pair in chunk {
      for cell in key_cells { writer.write_cell(cell) }
      for cell in pair.shot.cells { writer.write_cell(cell) }
      for cell in pair.defense.cells { writer.write_cell(cell) }
      if wanted.keep is not none { writer.write_cell("both") }
      writer.end_row()
    }

    add(writer.take_text())
  }
}

// Passes `add` a line for each of these rows that the user wants kept, shots first.
pub fn write_unmatched<E>(
  rows: Rows,
  wanted: Query,
  shots: Table,
  defense: Table,
  add: fn([u8]) fails E,
) {
  if wanted.keep is some(:shots | :both) {
    blanks: List<Text> = List.filled(defense.columns.size, "")
    for row in rows.shots { add(unmatched_line(row.key, row.cells, blanks, "shots")) }
  }

  if wanted.keep is some(:defense | :both) {
    blanks: List<Text> = List.filled(shots.columns.size, "")
    for row in rows.defense { add(unmatched_line(row.key, blanks, row.cells, "defense")) }
  }
}

fn unmatched_line(key: Key, shot_cells: [Text], event_cells: [Text], found_in: Str) -> Text {
  var writer = new_writer()
  for cell in key.cells() { writer.write_cell(cell) }
  for cell in shot_cells { writer.write_cell(cell) }
  for cell in event_cells { writer.write_cell(cell) }
  writer.write_cell(found_in)
  writer.take_text()
}

fn new_writer() -> csv.Writer { csv.Writer.for_programs(',', line_ending: :lf) }
