// Small tables and clusters for the other tests.
import ./grid { Limit }
import ./protocol { Cluster, WorkerCount }
import ./tables { Row, Rows }

// A row for each letter of `players`. Its one cell is its position, so no two rows are alike.
pub fn numbered(players: Str) -> List<Frozen<Row>> {
  var rows = List<Frozen<Row>>()
  for letter in players.chars {
    rows.push(Frozen.of(Row { player: "{letter}", cells: ["{rows.size}"] }))
  }

  rows
}

pub fn rows(shots: Str, defense: Str) -> Rows {
  Rows { shots: numbered(shots), defense: numbered(defense) }
}

// Its workers join two pairs in a turn, and a round trip takes three ticks.
pub fn cluster(workers: WorkerCount, limit: Limit, input: Rows) -> Cluster {
  Cluster { workers, limit, speed: 2, delay: 1, tables: input.counts() }
}
