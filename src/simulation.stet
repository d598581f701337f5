// Runs a cluster of workers on a simulated network, tick by tick, until the join is done.
import random
import ./grid { Grid, WorkerId }
import ./joiner { Ticket }
import ./network { Network, Traffic, Unreliability }
import ./protocol { Cluster, Outbox, Tick }
import ./tables { Pair, Row, Rows }
import ./worker { Worker }

// What goes wrong in a run. The same faults and input always give the same run.
pub data Faults { seed: Int = 0, network: Unreliability = Unreliability {} }

// An accepted result, and the worker whose disk it came from.
pub data Part { worker: WorkerId, pairs: List<Pair> }

pub data Outcome {
  ticks: Tick,
  parts: List<Part>,       // the joined table
  grids: Map<Text, Grid>,  // by player
  traffic: Traffic,
}

// `watch` sees all that each worker sends and notes at each tick.
pub fn run<E>(
  cluster: Cluster,
  faults: Faults,
  input: Rows,
  watch: fn(Tick, Outbox) fails E,
) -> Outcome {
  require cluster.tables == input.counts()

  var workers =
    List.filled_by(cluster.workers, id => Worker.new(id, cluster, share(input, id, cluster)))
  var wires = Network.new(cluster.delay, faults.network, random.new(faults.seed))
  var now = 0
  while not workers.all(each => each.home.is_finished()) {
    var outboxes = List.filled_by(cluster.workers, id => Outbox { worker: id })
    for letter in wires.deliver(now) {
      workers[letter.to].receive(letter, now, edit outboxes[letter.to])
    }

    for id, edit each in workers {
      each.tick(now, edit outboxes[id])
      each.work(now, edit outboxes[id])
    }

    for out in take outboxes {
      watch(now, out)
      for letter in take out.letters { wires.send(letter, now) }
    }

    now += 1
  }

  grids = final_grids(workers)
  Outcome { ticks: now, parts: collect(grids, edit workers), grids, traffic: wires.traffic }
}

// Each worker starts with one stretch of each table, as if the files were split into blocks.
fn share(input: Rows, id: WorkerId, cluster: Cluster) -> Rows {
  Rows { shots: stretch(input.shots, id, cluster), defense: stretch(input.defense, id, cluster) }
}

fn stretch(rows: [Frozen<Row>], id: WorkerId, cluster: Cluster) -> List<Frozen<Row>> {
  copy rows[rows.size * id / cluster.workers..rows.size * (id + 1) / cluster.workers]
}

fn final_grids(workers: [Worker]) -> Map<Text, Grid> {
  var grids = Map<Text, Grid>()
  for each in workers {
    for name, player in each.home.roster.players { grids[name] = player.grid }
  }

  grids
}

// The joined table is the results that the grids accepted. Any others on the disks are ignored.
fn collect(grids: Map<Text, Grid>, edit workers: List<Worker>) -> List<Part> {
  var parts = List<Part>()
  for _, ledger in grids {
    if not ledger.is_finished() { panic("a home finishes only when all its grids have") }
    for lease in ledger.done {
      pairs =
        workers[lease.worker].joiner.collect(Ticket { home: ledger.home, lease: lease.number })
      parts.push(Part { worker: lease.worker, pairs })
    }
  }

  parts
}
