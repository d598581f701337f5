// A worker's third role: it's the home of some keys. It lends their rectangles out, follows each
// loan, and accepts one result for each rectangle.
import ./grid { Lease, WorkerId }
import ./protocol { Cluster, Outbox, Tick }
import ./rectangle { Counts }
import ./roster { Roster }
import ./table_rows { Key, Rows }

type Loan { key: Key, lease: Lease, sent_at: Tick }

// What this home knows of a worker. A worker owes the rectangles of its open loans.
type Peer {
  rectangles_owed: Int = 0,
  pairs_owed: Int = 0,
  quiet_since: Tick = 0,  // its last letter, or else when it began to owe this home a result
  times_silent: Int = 0,
  avoided_until: Tick = 0,  // it's lent no heavy key's rectangle before then
}

fn Peer.is_trusted(self, now: Tick) -> Bool { now >= @avoided_until }

// The round trips of silence after which a worker's rectangles are first reassigned.
const base_patience = 5

// The most rectangles that a worker may owe a home, unless it needs more for a round trip's work.
// With fewer, it would often stand idle on a network that loses much.
const longest_backlog = 8

// What a crash wipes out. The roster is on disk.
type Memory {
  loans: Map<Int, Loan> = Map(),
  peers: List<Peer>,
  // The keys that may have a rectangle to lend. Light ones can only go to this worker, so they
  // have a queue of their own, and don't hold the heavy ones up.
  light: Deque<Key> = Deque(),
  heavy: Deque<Key> = Deque(),
}

pub type Home { id: WorkerId, cluster: Cluster, pub readonly roster: Roster, memory: Memory }

// Whether the only rows that it has sent since `before` are those of its leases' rectangles, each
// to the worker that holds the lease.
pub spec fn Home.keeps_grants(self, before: Home, out: Outbox, out_before: Outbox) -> Bool {
  before.roster.grants.is_prefix_of(@roster.grants)
    and out.adds_only(
      out_before,
      letter => letter.message is not :batch(..) and roster.keeps_grant(letter, @roster.grants),
    )
}

pub fn Home.new(id: WorkerId, cluster: Cluster) -> Home {
  Home { id, cluster, roster: Roster.new(id, cluster), memory: Memory.new(cluster) }
}

fn Memory.new(cluster: Cluster) -> Memory {
  Memory { peers: List.filled(cluster.workers, Peer {}) }
}

// Rebuilds the loans and queues from the grids, so that work which went on meanwhile still counts.
pub fn Home.restart(edit self, now: Tick) {
  @memory = Memory.new(@cluster)
  for key in @roster.groups.keys() {
    @enqueue(key)
    for lease in @roster.groups[key].grid.running.values() { @open_loan(key, lease, now) }
  }
}

pub fn Home.is_finished(self) -> Bool {
  @roster.is_settled()
    and @memory.loans.is_empty()
    and @memory.light.is_empty()
    and @memory.heavy.is_empty()
}

pub fn Home.heard_from(edit self, worker: WorkerId, now: Tick) {
  @memory.peers[worker].quiet_since = now
}

pub fn Home.on_batch(
  edit self,
  from: WorkerId,
  chunk: Int,
  rows: Rows,
  scanned: Counts,
  edit out: Outbox,
) {
  claim @keeps_grants(old self, out, old out)

  @roster.store(from, chunk, rows, scanned)
  out.send(from, :stored(chunk))
}

pub fn Home.on_finished(edit self, number: Int, edit out: Outbox) {
  claim @keeps_grants(old self, out, old out)

  loan = @close_loan(number) else return
  lease = @roster.accept(loan.key, number) else panic("a loan is running")
  out.note(:accepted(loan.key, lease))
}

// Divides a rectangle that's going too slowly, so that other workers can share it.
pub fn Home.on_working(
  edit self,
  from: WorkerId,
  number: Int,
  ticks_left: Tick,
  now: Tick,
  edit out: Outbox,
) {
  claim @keeps_grants(old self, out, old out)

  loan = @memory.loans.get(number) else {
    out.send(from, :cancel(number))
    return
  }

  if not is_lagging(@cluster, loan.lease, ticks_left) { return }
  @avoid(from, now)
  has_helper = @memory.peers.any(peer => peer.is_trusted(now))
  if has_helper and @roster.divide(loan.key, number) {
    @cancel(loan, edit out)
    out.note(:divided(loan.key, loan.lease))
  }
}

// Whether waiting would take over twice as long as having a healthy worker start from nothing.
fn is_lagging(cluster: Cluster, lease: Lease, ticks_left: Tick) -> Bool {
  ticks_left > 2 * (cluster.turns_for(lease.rectangle.pairs()) + cluster.round_trip())
}

pub fn Home.on_unknown(edit self, number: Int, now: Tick, edit out: Outbox) {
  claim @keeps_grants(old self, out, old out)

  loan = @memory.loans.get(number) else return

  // If the rows were sent lately, this answer may be older than they are.
  if now - loan.sent_at >= @cluster.round_trip() { @send_rows(number, now, edit out) }
}

pub fn Home.tick(edit self, now: Tick, edit out: Outbox) {
  claim @keeps_grants(old self, out, old out)

  for key in @roster.revise(edit out) { @enqueue(key) }
  if now % @cluster.round_trip() == 0 {
    @reassign_from_silent(now, edit out)
    @ask_about_loans(now, edit out)
  }

  @lend_light(now, edit out)
  @lend_heavy(now, edit out)
}

// A silent worker may only be cut off, and may yet finish. That's harmless, since the grid accepts
// no result for a lease that it has taken back.
fn Home.reassign_from_silent(edit self, now: Tick, edit out: Outbox) {
  claim @keeps_grants(old self, out, old out)

  for worker in 0..@cluster.workers {
    invariant @keeps_grants(old self, out, old out)

    peer = @memory.peers[worker]
    if peer.pairs_owed == 0 or now - peer.quiet_since < @patience(worker) { continue }
    @memory.peers[worker].times_silent += 1
    @avoid(worker, now)
    for loan in @memory.loans.values().filter(each => each.lease.worker == worker) {
      @roster.take_back(loan.key, loan.lease.number)
      @cancel(loan, edit out)
      out.note(:reassigned(loan.key, loan.lease))
    }
  }
}

// This grows with each silence, so that a bad network can't keep a long job from ever finishing.
fn Home.patience(self, worker: WorkerId) -> Tick {
  (base_patience + @memory.peers[worker].times_silent) * @cluster.round_trip()
}

fn Home.avoid(edit self, worker: WorkerId, now: Tick) {
  @memory.peers[worker].avoided_until = now + 2 * @patience(worker)
}

// Ends a loan that the grid has taken back.
fn Home.cancel(edit self, loan: Loan, edit out: Outbox) {
  claim @keeps_grants(old self, out, old out)

  _ = @close_loan(loan.lease.number)
  @enqueue(loan.key)
  out.send(loan.lease.worker, :cancel(loan.lease.number))
}

fn Home.ask_about_loans(self, now: Tick, edit out: Outbox) {
  claim @keeps_grants(self, out, old out)

  for number, loan in @memory.loans {
    if now - loan.sent_at >= @cluster.round_trip() { out.send(loan.lease.worker, :ask(number)) }
  }
}

fn Home.enqueue(edit self, key: Key) {
  edit queue = if @is_heavy(key) { @memory.heavy } else { @memory.light }
  queue.push_back(key)
}

fn Home.is_heavy(self, key: Key) -> Bool { @roster.groups[key].grid.is_heavy() }

// A key whose estimate has crossed the limit is in the other queue by now, so in both of these
// loops the old entry is just dropped.
fn Home.lend_light(edit self, now: Tick, edit out: Outbox) {
  claim @keeps_grants(old self, out, old out)

  while @has_room(@id) and @memory.light.pop_front() is some(key) {
    if not @is_heavy(key) and @lend(key, @id, now, edit out) { @enqueue(key) }
  }
}

fn Home.lend_heavy(edit self, now: Tick, edit out: Outbox) {
  claim @keeps_grants(old self, out, old out)

  while not @memory.heavy.is_empty() and @least_loaded(now) is some(worker) {
    key = @memory.heavy.pop_front() else panic("the queue isn't empty")
    if @is_heavy(key) and @lend(key, worker, now, edit out) { @enqueue(key) }
  }
}

// A worker is lent enough to stay busy while it waits for more. The rest is held back, so that it
// can still be reshaped, and so that it goes to whoever finishes first. Every loan is asked about
// at each round trip, and may be divided, so a high limit mustn't let small ones pile up.
fn Home.has_room(self, worker: WorkerId) -> Bool {
  peer = @memory.peers[worker]
  peer.pairs_owed < @cluster.speed * @cluster.round_trip()
    or (peer.pairs_owed < @cluster.piece_limit() and peer.rectangles_owed < longest_backlog)
}

// Ties rotate. Otherwise the same few workers would get every rectangle that's ready while the
// tables are still being read, when most workers are idle.
fn Home.least_loaded(self, now: Tick) -> WorkerId? {
  var best: WorkerId? = none
  for offset in 0..@cluster.workers {
    worker = (@id + @roster.next_lease + offset) % @cluster.workers
    load = @memory.peers[worker].pairs_owed
    is_lighter = if best is some(other) { load < @memory.peers[other].pairs_owed } else { true }
    if is_lighter and @has_room(worker) and @memory.peers[worker].is_trusted(now) { best = worker }
  }

  best
}

// Returns false if none of the key's rectangles is ready.
fn Home.lend(edit self, key: Key, worker: WorkerId, now: Tick, edit out: Outbox) -> Bool {
  claim @keeps_grants(old self, out, old out)

  // Each new lease is sent once and noted once, with the estimate that it was made on.
  claim out.letters.size == (old out.letters).size + Int(result)
  claim if result {
    ledger = @roster.groups[key].grid
    lease = ledger.running[old @roster.next_lease]
    out.events == old out.events + [:lent(key, lease, ledger.sizes.estimate)]
  } else {
    out.events == old out.events
  }

  lease = @roster.lend(key, worker) else return false
  @open_loan(key, lease, now)
  @send_rows(lease.number, now, edit out)
  out.note(:lent(key, lease, @roster.groups[key].grid.sizes.estimate))
  true
}

fn Home.send_rows(edit self, number: Int, now: Tick, edit out: Outbox) {
  edit loan = @memory.loans[number]
  @roster.send_rows(loan.key, number, edit out)
  loan.sent_at = now
}

fn Home.open_loan(edit self, key: Key, lease: Lease, now: Tick) {
  @memory.loans[lease.number] = Loan { key, lease, sent_at: now }
  edit peer = @memory.peers[lease.worker]
  if peer.pairs_owed == 0 { peer.quiet_since = now }
  peer.rectangles_owed += 1
  peer.pairs_owed += lease.rectangle.pairs()
}

fn Home.close_loan(edit self, number: Int) -> Loan? {
  loan = try @memory.loans.swap_remove(number)
  edit peer = @memory.peers[loan.lease.worker]
  peer.rectangles_owed -= 1
  peer.pairs_owed -= loan.lease.rectangle.pairs()
  loan
}
