// Runs a cluster of workers on a simulated network, tick by tick, until the join is done.
import random
import ./grid { Grid }
import ./machine { Mishap }
import ./network { Network, Traffic, Unreliability }
import ./protocol { Cluster, Outbox, Tick }
import ./table_rows { Key, Rows }
import ./tally { Tally }
import ./unmatched
import ./world { Part, World }

// What goes wrong in a run. The same faults and input always give the same run.
pub data Faults {
  seed: Int = 0,
  network: Unreliability = Unreliability {},
  mishaps: List<Mishap> = [],
}

pub data Outcome {
  ticks: Tick,
  parts: List<Part>,      // the joined table
  unmatched: Rows,        // the rows that are in none of its pairs
  grids: Map<Key, Grid>,  // by key
  traffic: Traffic,
  counted: Tally,
}

// `watch` sees all that each worker sends and notes at each tick.
pub fn run<E>(
  cluster: Cluster,
  faults: Faults,
  input: Rows,
  watch: fn(Tick, Outbox) fails E,
) -> Outcome {
  require cluster.tables == input.counts(), input.is_numbered()

  // Whatever goes wrong, every matching pair of input rows appears exactly once, and no other does.
  claim if succeeds { world.is_join_of(result.parts, input, cluster.window) }

  // With no window, the load that's credited to the workers is the joined table itself.
  claim if succeeds and cluster.window is none { world.hold_every_compared_pair(result.parts) }

  // Each input row is in some pair or is unmatched, never both, and is listed at most once.
  claim if succeeds {
    unmatched.are_left_out(result.unmatched, result.parts, input)
  }

  // No row that has a partner is called unmatched, and no row that lacks one goes unreported.
  claim if succeeds {
    unmatched.have_no_partner(result.unmatched, input, cluster.window)
  }

  // No worker is ever given more pairs in a rectangle than the user asked for, or than the limit.
  claim if succeeds {
    world.give_at_most(result.counted.letters, cluster.chosen_piece_limit else cluster.limit)
      and result.counted.largest_rectangle <= (cluster.chosen_piece_limit else cluster.limit)
  }

  wires = Network.new(cluster.delay, faults.network, random.new(faults.seed))
  mishaps = faults.mishaps.group_by(mishap => (mishap.at, mishap.worker))
  var whole = World.new(cluster, input, wires), now = 0
  while not whole.is_finished() {
    whole.tick(now, mishaps, watch)
    now += 1
  }

  parts = whole.collect()
  left_out = unmatched.find(parts, input)
  proof unmatched.left_out_have_no_partner(left_out, parts, input, cluster.window)
  Outcome {
    ticks: now,
    parts,
    unmatched: left_out,
    grids: whole.grids(),
    traffic: whole.wires.traffic,
    counted: whole.counted,
  }
}
