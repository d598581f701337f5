// Chooses when machines crash and slow down.
import random
import ./machine { Mishap, MishapKind }
import ./protocol { Cluster, Tick }
import ./scanner
import ./table_rows { Key, Rows }

// A mishap lasts up to this many round trips, so some pass unnoticed and some exhaust a home's
// patience.
const longest_mishap = 30

// The mishaps start before the earliest tick at which the join could end, so all of them happen.
pub fn schedule(
  cluster: Cluster,
  input: Rows,
  crashes: Size,
  slowdowns: Size,
  seed: Int,
) -> List<Mishap> {
  var rng = random.stream(seed, 1)  // The network has stream 0.
  horizon = shortest_run(cluster, input)
  if horizon == 0 { return [] }
  List.filled_by(crashes + slowdowns, index => Mishap {
    kind: if index < crashes { MishapKind.crash } else { :slowdown },
    worker: rng.below(cluster.workers),
    at: rng.below(horizon),
    ticks: rng.between(1, longest_mishap * cluster.round_trip()),
  })
}

fn shortest_run(cluster: Cluster, input: Rows) -> Tick {
  var shots_by_key = Map<Key, Int>()
  for row in input.shots { shots_by_key.increment(row.key) }
  pairs = input.defense.sum(row => shots_by_key.get(row.key) else 0)
  longer_table = max(input.shots.size, input.defense.size)
  turns = max(cluster.turns_for(pairs), longer_table.ceil_div(scanner.chunk_rows))
  turns.ceil_div(cluster.workers)
}
