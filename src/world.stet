// All the machines of a cluster, and the network between them. The claims here put the workers'
// own together, so they hold whatever is lost, repeated or delayed, and whoever crashes.
import ./grid { Grid, Lease, WorkerId }
import ./job
import ./joiner { Ticket }
import ./machine { Machine, Mishap }
import ./network { Network }
import ./protocol { Cluster, Letter, Outbox, Tick }
import ./roster { Roster }
import ./tables { Pair, Row, Rows }
import ./worker { Worker }

// An accepted result, and the worker whose disk it came from.
pub data Part { worker: WorkerId, pairs: List<Pair> }

pub type World { machines: List<Machine>, pub readonly wires: Network }
  claim every id, each in @machines { each.worker.home.roster.home == id }
  // Each letter has just the rows that it should, and workers get rows from nowhere else.
  claim every letter in @wires.posted {
    @machines.get(letter.from) is some(sender) and sender.worker.may_send(letter)
  }
  claim every each in @machines { each.worker.has_rows_only_from(@wires.posted) }

spec fn World.rosters(self) -> [Roster] { @machines.map(each => each.worker.home.roster) }

pub fn World.new(cluster: Cluster, input: Rows, take wires: Network) -> World {
  proved require wires.posted.is_empty()

  machines = List.filled_by(cluster.workers, id => {
    Machine { worker: Worker.new(id, cluster, share(input, id, cluster)) }
  })

  World { machines, wires }
}

// Each worker starts with one stretch of each table, as if the files were split into blocks.
fn share(input: Rows, id: WorkerId, cluster: Cluster) -> Rows {
  Rows { shots: stretch(input.shots, id, cluster), defense: stretch(input.defense, id, cluster) }
}

fn stretch(rows: [Frozen<Row>], id: WorkerId, cluster: Cluster) -> List<Frozen<Row>> {
  copy rows[rows.size * id / cluster.workers..rows.size * (id + 1) / cluster.workers]
}

pub fn World.is_finished(self) -> Bool { @machines.all(each => each.is_finished()) }

// Gives each machine its mishaps, its letters and a step. `watch` sees all that it sends and notes.
pub fn World.tick<E>(
  edit self,
  now: Tick,
  mishaps: Map<(Tick, WorkerId), List<Mishap>>,
  watch: fn(Tick, Outbox) fails E,
) {
  inboxes = sort_by_receiver(@wires.deliver(now), @machines.size)
  for id, letters in inboxes {
    invariant (old @wires.posted).is_prefix_of(@wires.posted)

    var out = Outbox { worker: id }
    if mishaps.get((now, id)) is some(due) {
      for mishap in due { @machines[id].suffer(mishap, edit out) }
    }

    @machines[id].step(letters, now, edit out, @wires.posted)
    watch(now, out)
    @wires.send_all(take out.letters, now)
  }
}

fn sort_by_receiver(take letters: List<Letter>, workers: Size) -> List<List<Letter>> {
  claim result.size == workers
  claim every id, inbox in result {
    every letter in inbox { letter.to == id and (old letters).has(letter) }
  }

  var inboxes = List.filled(workers, List<Letter>())
  for letter in take letters { inboxes[letter.to].push(letter) }
  inboxes
}

// Every player's grid, by name.
pub fn World.grids(self) -> Map<Text, Grid> {
  var grids = Map<Text, Grid>()
  for each in @machines {
    for name, player in each.worker.home.roster.players { grids[name] = player.grid }
  }

  grids
}

// The joined table is the results that the grids accepted. Any others on the disks are ignored.
pub fn World.collect(edit self) -> List<Part> {
  var parts = List<Part>()
  for home in 0..@machines.size {
    for name in @machines[home].worker.home.roster.players.keys() {
      @collect_player(home, name, edit parts)
    }
  }

  parts
}

fn World.collect_player(edit self, home: WorkerId, name: Str, edit parts: List<Part>) {
  ledger = @machines[home].worker.home.roster.players[name].grid
  if not ledger.is_finished() { panic("a home finishes only when all its grids have") }
  for lease in copy ledger.done { parts.push(@collect_lease(home, name, lease)) }
}

fn World.collect_lease(edit self, home: WorkerId, _name: Str, lease: Lease) -> Part {
  proved require @rosters().get(home) is some(roster)
    and roster.players.get(_name) is some(player)
    and player.grid.done.has(lease)

  // The result of an accepted lease is the pairs of its rectangle, out of its own player's rows.
  claim identical(@rosters(), (old self).rosters())
  claim result.worker == lease.worker
  claim job.are_pairs_of(
    result.pairs,
    @rosters()[home].players[_name].rows.needed_by(lease.rectangle),
  )

  pairs = @machines[lease.worker].worker.joiner.collect(Ticket { home, lease: lease.number })
  Part { worker: lease.worker, pairs }
}
