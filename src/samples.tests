// Small tables and clusters for the other tests.
import ./grid { Limit }
import ./machine { Mishap, MishapKind }
import ./network { Unreliability }
import ./protocol { Cluster, WorkerCount }
import ./simulation { Faults }
import ./table_rows { Key, Row, Rows }
import ./window { Value, Window }

pub fn key(cell: Str) -> Key { Key.new([cell]) }

// A row for each letter of `keys`. Its one cell is its position, so no two rows are alike. Its
// value is its position too, but every seventh is blank.
pub fn numbered(keys: Str) -> List<Frozen<Row>> {
  var rows = List<Frozen<Row>>()
  for letter in keys.chars {
    value: Value? = if rows.size % 7 == 6 { none } else { rows.size }
    rows.push(Frozen.of(Row {
      number: rows.size,
      key: key("{letter}"),
      cells: ["{rows.size}"],
      window_value: value,
    }))
  }

  rows
}

pub fn rows(shots: Str, defense: Str) -> Rows {
  Rows { shots: numbered(shots), defense: numbered(defense) }
}

// Its workers join two pairs in a turn, and a round trip takes three ticks.
pub fn cluster(workers: WorkerCount, limit: Limit, input: Rows) -> Cluster {
  Cluster { workers, limit, speed: 2, delay: 1, tables: input.counts() }
}

// Generated tables are made of streaks, so that early estimates are often far off.
type Name = a | b | c
type StreakLength = Int where 1 <= it <= 14
type Streaks = List<(Name, StreakLength)> where it.size <= 5

pub data Setup { workers: Int, limit: Int, speed: u32, delay: u16, loss: Int, repeats: Int }
  where 1 <= workers <= 6,
    1 <= limit <= 200,
    1 <= speed <= 20,
    1 <= delay <= 4,
    0 <= loss <= 50,
    0 <= repeats <= 100

pub fn Setup.cluster(self, input: Rows) -> Cluster {
  Cluster { workers: @workers, limit: @limit, speed: @speed, delay: @delay, tables: input.counts() }
}

type Trouble { kind: MishapKind, worker: u8, at: Int, ticks: Int }
  where 0 <= at <= 60, 0 <= ticks <= 100

type Troubles = List<Trouble> where it.size <= 8

type Reach { low: Int, width: Int } where -20 <= low <= 20, 0 <= width <= 20

type PieceLimit = Int where 1 <= it <= 40

// All that a test needs for one generated run.
pub type Trial {
  shots: Streaks,
  defense: Streaks,
  setup: Setup,
  reach: Reach?,
  piece_limit: PieceLimit?,
  troubles: Troubles,
  seed: Int,
}

pub fn Trial.input(self) -> Rows { rows(letters(@shots), letters(@defense)) }

pub fn Trial.cluster(self) -> Cluster {
  within = @reach.map(reach => Window { low: reach.low, high: reach.low + reach.width })
  chosen_piece_limit = @piece_limit.map(pairs => min(pairs, @setup.limit))
  Cluster { ..@setup.cluster(@input()), window: within, chosen_piece_limit }
}

fn letters(streaks: Streaks) -> Text {
  streaks.map(((name, length)) => name.name.repeat(length)).join("")
}

pub fn Trial.faults(self) -> Faults {
  mishaps = @troubles.map(each => {
    Mishap { kind: each.kind, worker: each.worker % @setup.workers, at: each.at, ticks: each.ticks }
  })

  Faults {
    seed: @seed,
    network: Unreliability { loss: @setup.loss, repeats: @setup.repeats },
    mishaps,
  }
}
