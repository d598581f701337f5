// Runs a cluster of workers on a simulated network, tick by tick, until the join is done.
import random
import ./grid { Grid, WorkerId }
import ./joiner { Ticket }
import ./machine { Machine, Mishap }
import ./network { Network, Traffic, Unreliability }
import ./protocol { Cluster, Letter, Outbox, Tick }
import ./tables { Pair, Row, Rows }
import ./worker { Worker }

// What goes wrong in a run. The same faults and input always give the same run.
pub data Faults {
  seed: Int = 0,
  network: Unreliability = Unreliability {},
  mishaps: List<Mishap> = [],
}

// An accepted result, and the worker whose disk it came from.
pub data Part { worker: WorkerId, pairs: List<Pair> }

pub data Outcome {
  ticks: Tick,
  parts: List<Part>,       // the joined table
  grids: Map<Text, Grid>,  // by player
  traffic: Traffic,
}

// `watch` sees all that each worker sends and notes at each tick.
pub fn run<E>(
  cluster: Cluster,
  faults: Faults,
  input: Rows,
  watch: fn(Tick, Outbox) fails E,
) -> Outcome {
  require cluster.tables == input.counts()

  var machines = List.filled_by(cluster.workers, id => {
    Machine { worker: Worker.new(id, cluster, share(input, id, cluster)) }
  })

  var wires = Network.new(cluster.delay, faults.network, random.new(faults.seed))
  mishaps = faults.mishaps.group_by(mishap => (mishap.at, mishap.worker))
  var now = 0
  while not machines.all(each => each.is_finished()) {
    var inboxes = List.filled(cluster.workers, List<Letter>())
    for letter in take wires.deliver(now) { inboxes[letter.to].push(letter) }

    for id, edit each in machines {
      var out = Outbox { worker: id }
      if mishaps.get((now, id)) is some(due) {
        for mishap in due { each.suffer(mishap, edit out) }
      }

      each.step(inboxes[id], now, edit out)
      watch(now, out)
      for letter in take out.letters { wires.send(letter, now) }
    }

    now += 1
  }

  grids = final_grids(machines)
  Outcome { ticks: now, parts: collect(grids, edit machines), grids, traffic: wires.traffic }
}

// Each worker starts with one stretch of each table, as if the files were split into blocks.
fn share(input: Rows, id: WorkerId, cluster: Cluster) -> Rows {
  Rows { shots: stretch(input.shots, id, cluster), defense: stretch(input.defense, id, cluster) }
}

fn stretch(rows: [Frozen<Row>], id: WorkerId, cluster: Cluster) -> List<Frozen<Row>> {
  copy rows[rows.size * id / cluster.workers..rows.size * (id + 1) / cluster.workers]
}

fn final_grids(machines: [Machine]) -> Map<Text, Grid> {
  var grids = Map<Text, Grid>()
  for each in machines {
    for name, player in each.worker.home.roster.players { grids[name] = player.grid }
  }

  grids
}

// The joined table is the results that the grids accepted. Any others on the disks are ignored.
fn collect(grids: Map<Text, Grid>, edit machines: List<Machine>) -> List<Part> {
  var parts = List<Part>()
  for _, ledger in grids {
    if not ledger.is_finished() { panic("a home finishes only when all its grids have") }
    for lease in ledger.done {
      ticket = Ticket { home: ledger.home, lease: lease.number }
      pairs = machines[lease.worker].worker.joiner.collect(ticket)
      parts.push(Part { worker: lease.worker, pairs })
    }
  }

  parts
}
