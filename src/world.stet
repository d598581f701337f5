// All the machines of a cluster, and the network between them. The claims here put the workers'
// own together, so they hold whatever is lost, repeated or delayed, and whoever crashes.
part proofs/pairs_add_up, proofs/rows_arrive

import ./grid { Grid, Lease, WorkerId }
import ./job { Output }
import ./joiner { Ticket }
import ./machine { Machine, Mishap }
import ./network { Network }
import ./proofs/counting
import ./protocol { Cluster, Letter, Outbox, Tick }
import ./rectangle { Cell }
import ./roster { Batch, Group, Roster, defense_of, shots_of }
import ./scanner { bound_for, chunk_of, chunk_start }
import ./table_rows { Key, Pair, Row, Rows, copies, rows_of, times_made }
import ./tally { Tally }
import ./window { Window }
import ./worker { Worker }

// An accepted result, and the worker whose disk it came from.
pub data Part { worker: WorkerId, compared: Int, pairs: List<Pair> }

// Whether each part's count of pairs compared is its number of rows, as it is with no window.
pub spec fn hold_every_compared_pair(parts: [Part]) -> Bool {
  every part in parts { part.compared == part.pairs.size }
}

pub type World {
  machines: List<Machine>,
  pub readonly wires: Network,
  pub readonly counted: Tally,
  pub readonly cluster: ProofOnly<Cluster>,
  pub readonly input: ProofOnly<Rows>,
}
  // The workers share their settings, and each scans its own stretch of the input.
  claim @machines.size == @cluster.workers and @cluster.tables == @input.counts()
  claim every id, each in @machines {
    each.worker.home.roster.home == id
      and each.worker.home.roster.cluster == @cluster
      and each.worker.scanner.cluster == @cluster
      and each.worker.joiner.cluster == @cluster
      and each.worker.scanner.share.shots == stretch_of(@input.shots, id, @cluster.workers)
      and each.worker.scanner.share.defense == stretch_of(@input.defense, id, @cluster.workers)
  }
  // Each letter has just the rows that it should, and workers get rows from nowhere else.
  claim every letter in @wires.posted {
    @machines.get(letter.from) is some(sender) and sender.worker.may_send(letter)
  }
  claim every each in @machines { each.worker.has_rows_only_from(@wires.posted) }
  // The tally has seen just the letters that the network was given.
  claim @counted.letters == @wires.posted and @counted.loads.size == @machines.size

spec fn World.rosters(self) -> [Roster] { @machines.map(each => each.worker.home.roster) }

// Whether no letter gave a worker a rectangle of more than so many pairs.
pub spec fn give_at_most(letters: [Letter], pairs: Int) -> Bool {
  every letter in letters { tally.pairs_given(letter) <= pairs }
}

pub fn World.new(cluster: Cluster, input: Rows, take wires: Network) -> World {
  require cluster.tables == input.counts()
  proved require wires.posted.is_empty()

  claim result.input == input and result.cluster == cluster

  machines = List.filled_by(cluster.workers, id => {
    Machine { worker: Worker.new(id, cluster, share(input, id, cluster)) }
  })

  World {
    machines,
    wires,
    counted: Tally.new(cluster.workers),
    cluster: proof_only(cluster),
    input: proof_only(input),
  }
}

// Each worker starts with one stretch of each table, as if the files were split into blocks.
fn share(input: Rows, id: WorkerId, cluster: Cluster) -> Rows {
  Rows { shots: stretch(input.shots, id, cluster), defense: stretch(input.defense, id, cluster) }
}

fn stretch(rows: [Frozen<Row>], id: WorkerId, cluster: Cluster) -> List<Frozen<Row>> {
  copy rows[rows.size * id / cluster.workers..rows.size * (id + 1) / cluster.workers]
}

spec fn stretch_of(rows: [Frozen<Row>], id: Int, workers: Int) -> [Frozen<Row>] {
  if 0 <= id < workers {
    rows[rows.size * id / workers..rows.size * (id + 1) / workers]
  } else {
    []
  }
}

pub fn World.is_finished(self) -> Bool {
  claim if result { @is_settled() }

  @machines.all(each => each.is_finished())
}

// Whether every home has heard that both tables were read, and has revised its grids.
pub spec fn World.is_settled(self) -> Bool {
  every home in @rosters() { home.is_settled() }
}

// Gives each machine its mishaps, its letters and a step. `watch` sees all that it sends and notes.
pub fn World.tick<E>(
  edit self,
  now: Tick,
  mishaps: Map<(Tick, WorkerId), List<Mishap>>,
  watch: fn(Tick, Outbox) fails E,
) {
  inboxes = sort_by_receiver(@wires.deliver(now), @machines.size)
  for id, letters in inboxes {
    invariant (old @wires.posted).is_prefix_of(@wires.posted)

    var out = Outbox { worker: id }
    if mishaps.get((now, id)) is some(due) {
      for mishap in due { @machines[id].suffer(mishap, edit out) }
    }

    @machines[id].step(letters, now, edit out, @wires.posted)
    watch(now, out)
    @counted.watch(out)
    @wires.send_all(take out.letters, now)
  }
}

fn sort_by_receiver(take letters: List<Letter>, workers: Size) -> List<List<Letter>> {
  claim result.size == workers
  claim every id, inbox in result {
    every letter in inbox { letter.to == id and (old letters).has(letter) }
  }

  var inboxes = List.filled(workers, List<Letter>())
  for letter in take letters { inboxes[letter.to].push(letter) }
  inboxes
}

// Every key's grid.
pub fn World.grids(self) -> Map<Key, Grid> {
  var grids = Map<Key, Grid>()
  for each in @machines {
    for key, group in each.worker.home.roster.groups { grids[key] = group.grid }
  }

  grids
}

// How many rows of the joined table look just like this one.
pub spec fn times_joined(pair: Pair, parts: [Part]) -> Int {
  parts.sum(part => times_made(pair, part.pairs))
}

// Whether each shot is paired once with each event of its key that fits the window, and with no
// other. Rows that look alike are still separate, so their pairs are counted.
pub spec fn is_join_of(parts: [Part], input: Rows, within: Window?) -> Bool {
  every pair: Pair {
    times_joined(pair, parts) == if pair.is_match(within) { input.ways_to_make(pair) } else { 0 }
  }
}

// The joined table is the results that the grids accepted. Any others on the disks are ignored.
pub fn World.collect(edit self) -> List<Part> {
  proved require @is_settled()

  claim is_join_of(result, @input, @cluster.window)
  claim if @cluster.window is none { hold_every_compared_pair(result) }

  var parts = List<Part>()
  for home in 0..@machines.size {
    invariant every pair: Pair {
      times_joined(pair, parts)
        == if pair.is_match(@cluster.window) and @cluster.home_of(pair.shot.key) < home {
          @input.ways_to_make(pair)
        } else {
          0
        }
    }

    @collect_home(home, edit parts)
  }

  parts
}

// How many times the results that one home accepted should have this pair.
spec fn World.times_owed(self, home: Int, pair: Pair) -> Int {
  if pair.is_match(@cluster.window) and @cluster.home_of(pair.shot.key) == home {
    @input.ways_to_make(pair)
  } else {
    0
  }
}

spec fn World.if_it_fits(self, pair: Pair, times: Int) -> Int {
  if pair.fits(@cluster.window) { times } else { 0 }
}

fn World.collect_home(edit self, home: WorkerId, edit parts: List<Part>) {
  proved require home < @machines.size and @rosters()[home].is_settled()

  claim identical(@rosters(), (old self).rosters())
  claim if @cluster.window is none and hold_every_compared_pair(old parts) {
    hold_every_compared_pair(parts)
  }

  claim every pair: Pair {
    times_joined(pair, parts) == times_joined(pair, old parts) + @times_owed(home, pair)
  }

  spec groups = @rosters()[home].groups
  keys = @machines[home].worker.home.roster.groups.keys()
  for at, key in keys {
    invariant identical(@rosters(), (old self).rosters())
    invariant every pair: Pair {
      times_joined(pair, parts)
        == times_joined(pair, old parts)
          + @if_it_fits(pair, keys[..at].sum(each => ways_for(each, groups, pair)))
    }

    @collect_group(home, key, edit parts)
  }

  prove every pair: Pair {
    @if_it_fits(pair, keys.sum(each => ways_for(each, groups, pair))) == @times_owed(home, pair)
  } by {
    @groups_add_up(home, pair)
  }
}

fn World.collect_group(edit self, home: WorkerId, key: Key, edit parts: List<Part>) {
  proved require home < @machines.size
    and @rosters()[home].is_settled()
    and @rosters()[home].groups.has(key)

  spec group = (old self).rosters()[home].groups[key]
  claim identical(@rosters(), (old self).rosters())
  claim if @cluster.window is none and hold_every_compared_pair(old parts) {
    hold_every_compared_pair(parts)
  }

  claim every pair: Pair {
    times_joined(pair, parts)
      == times_joined(pair, old parts) + @if_it_fits(pair, group.rows.ways_to_make(pair))
  }

  ledger = @machines[home].worker.home.roster.groups[key].grid
  if not ledger.is_finished() { panic("a home finishes only when all its grids have") }
  done = copy ledger.done
  for at, lease in done {
    invariant identical(@rosters(), (old self).rosters())
    invariant every pair: Pair {
      times_joined(pair, parts)
        == times_joined(pair, old parts)
          + @if_it_fits(pair, done[..at].sum(each => ways_in(each, group.rows, pair)))
    }

    part = @collect_lease(home, key, lease)
    prove every pair: Pair {
      times_made(pair, part.pairs) == @if_it_fits(pair, ways_in(lease, group.rows, pair))
    } by {
      lease_adds_up(part.pairs, lease, group.rows, @cluster.window, pair)
    }

    parts.push(part)
  }

  prove every pair: Pair {
    done.sum(each => ways_in(each, group.rows, pair)) == group.rows.ways_to_make(pair)
  } by {
    leases_add_up(done, group.rows, pair)
  }
}

fn World.collect_lease(edit self, home: WorkerId, _key: Key, lease: Lease) -> Part {
  proved require @rosters().get(home) is some(roster)
    and roster.groups.get(_key) is some(group)
    and group.grid.done.has(lease)

  // The result of an accepted lease is the pairs of its rectangle that fit, out of its key's rows.
  claim identical(@rosters(), (old self).rosters())
  claim result.worker == lease.worker
  claim Output { compared: result.compared, pairs: result.pairs }.is_from(
    @rosters()[home].groups[_key].rows.needed_by(lease.rectangle),
    @cluster.window,
  )

  Output { compared, pairs } =
    @machines[lease.worker].worker.joiner.collect(Ticket { home, lease: lease.number })
  Part { worker: lease.worker, compared, pairs }
}
