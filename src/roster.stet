// What a home keeps on its disk about its keys: their rows, in the order that they arrived, and
// their grids. This is where heavy keys are detected.
import ./estimate
import ./grid { Grid, Lease, WorkerId }
import ./protocol { Cluster, Letter, Outbox }
import ./rectangle { Counts, no_rows }
import ./table_rows { Key, Row, Rows, rows_of }

// The rows that share a key. A row's position in `rows` is its position in the grid, so rows are
// only ever appended.
pub data Group { rows: Rows, grid: Grid }

// For proofs: who was given a lease, and the rows that its rectangle spanned at the time.
pub spec data Grant { worker: WorkerId, rows: Rows }

// For proofs: a batch that was stored.
pub spec data Batch { scanner: WorkerId, chunk: Int, rows: Rows, scanned: Counts }

pub type Roster {
  pub readonly home: WorkerId,
  pub readonly cluster: Cluster,
  pub readonly groups: Map<Key, Group> = Map(),
  batches: Set<(WorkerId, Int)> = Set(),   // those that are stored, by scanner and chunk
  pub readonly scanned: Counts = no_rows,  // the rows, of any home, that those batches stand for
  stale: Set<Key> = Set(),                 // the keys whose grids need revising
  pub readonly next_lease: Size = 0,
  pub readonly grants: ProofOnly<List<Grant>> = proof_only([]),  // by lease number
  pub readonly stored: ProofOnly<List<Batch>> = proof_only([]),
}
  // No batch is stored twice, and each key has just its own rows of those that were.
  claim every batch in @stored { @batches.has((batch.scanner, batch.chunk)) }
  claim @stored.all_distinct(batch => (batch.scanner, batch.chunk))
  claim every key: Key {
    shots_of(key, @groups) == @stored.flat_map(batch => rows_of(key, batch.rows.shots))
      and defense_of(key, @groups) == @stored.flat_map(batch => rows_of(key, batch.rows.defense))
  }
  claim every key, group in @groups {
    every row in group.rows.shots + group.rows.defense { row.key == key }
  }
  claim @scanned.shots == @stored.sum(batch => batch.scanned.shots)
  claim @scanned.defense == @stored.sum(batch => batch.scanned.defense)
  // No two leases share a number, and a lease's rectangle spans the same rows for ever.
  claim @grants.size == @next_lease
  claim every _, group in @groups { group.agrees_with(@grants) }
  // No lease was ever for more pairs than the user allows in a rectangle.
  claim every grant in @grants {
    grant.rows.shots.size * grant.rows.defense.size <= @cluster.piece_limit()
  }
  // Each grid has the limits that the user chose.
  claim every _, group in @groups {
    group.grid.home == @home
      and group.grid.limit == @cluster.limit
      and group.grid.piece_limit == @cluster.piece_limit()
  }
  // A grid counts only rows that are here. Unless it's due for revising, it counts them all, and
  // its estimate is exact once both tables are read.
  claim every _, group in @groups { group.grid.sizes.seen.is_within(group.rows.counts()) }
  claim every key, group in @groups {
    @stale.has(key) or group.is_up_to_date(@scanned, @cluster.tables)
  }

pub spec fn Group.agrees_with(self, grants: [Grant]) -> Bool {
  (every number, lease in @grid.running {
    lease.number == number and is_granted(lease, @rows, grants)
  }) and every lease in @grid.done { is_granted(lease, @rows, grants) }
}

pub spec fn is_granted(lease: Lease, rows: Rows, grants: [Grant]) -> Bool {
  grants.get(lease.number) is some(grant)
    and grant.worker == lease.worker
    and grant.rows.are_spanned_by(lease.rectangle, rows)
}

spec fn Group.is_up_to_date(self, scanned: Counts, tables: Counts) -> Bool {
  @grid.sizes.seen == @rows.counts()
    and (scanned != tables or @grid.sizes.estimate == @rows.counts())
}

pub spec fn shots_of(key: Key, groups: Map<Key, Group>) -> [Frozen<Row>] {
  if groups.get(key) is some(group) { group.rows.shots } else { [] }
}

pub spec fn defense_of(key: Key, groups: Map<Key, Group>) -> [Frozen<Row>] {
  if groups.get(key) is some(group) { group.rows.defense } else { [] }
}

// Whether each of these rows was appended once, to its own key, with the earlier rows left put.
spec fn has_gained(
  after: Map<Key, Group>,
  before: Map<Key, Group>,
  shots: [Frozen<Row>],
  defense: [Frozen<Row>],
) -> Bool {
  every key: Key {
    shots_of(key, after) == shots_of(key, before) + rows_of(key, shots)
      and defense_of(key, after) == defense_of(key, before) + rows_of(key, defense)
  }
}

// Whether the earlier keys still have the same grids, and any others have blank ones.
spec fn keeps_grids(
  after: Map<Key, Group>,
  before: Map<Key, Group>,
  home: WorkerId,
  cluster: Cluster,
) -> Bool {
  (every key, _ in before { after.has(key) }) and every key, group in after {
    if before.get(key) is some(earlier) {
      identical(group.grid, earlier.grid)
    } else {
      group.grid.is_blank(home, cluster.limit, cluster.piece_limit())
    }
  }
}

pub fn Roster.new(home: WorkerId, cluster: Cluster) -> Roster { Roster { home, cluster } }

// Stores a batch, unless it's a repeat.
pub fn Roster.store(edit self, scanner: WorkerId, chunk: Int, rows: Rows, scanned: Counts) {
  require @batches.has((scanner, chunk)) or @scanned.plus(scanned).is_within(@cluster.tables)

  claim @batches.has((scanner, chunk))
  claim if (old @batches).has((scanner, chunk)) {
    identical(self, old self)
  } else {
    has_gained(@groups, old @groups, rows.shots, rows.defense)
      and keeps_grids(@groups, old @groups, @home, @cluster)
      and @scanned == (old @scanned).plus(scanned)
      and @stored == old @stored + [Batch { scanner, chunk, rows, scanned }]
  }

  if @batches.has((scanner, chunk)) { return }
  @batches.add((scanner, chunk))
  @stored = proof_only(@stored + [Batch { scanner, chunk, rows, scanned }])
  append_rows(edit @groups, edit @stale, rows, @home, @cluster)
  @scanned = @scanned.plus(scanned)
  if @scanned == @cluster.tables { @stale.extend(@groups.keys()) }
}

fn append_rows(
  edit groups: Map<Key, Group>,
  edit stale: Set<Key>,
  rows: Rows,
  home: WorkerId,
  cluster: Cluster,
) {
  claim has_gained(groups, old groups, rows.shots, rows.defense)
  claim keeps_grids(groups, old groups, home, cluster)
  claim marks_changes(stale, old stale, groups, old groups)

  for at, row in rows.shots {
    invariant has_gained(groups, old groups, rows.shots[..at], [])
    invariant keeps_grids(groups, old groups, home, cluster)
    invariant marks_changes(stale, old stale, groups, old groups)

    stale.add(row.key)
    if not groups.has(row.key) { groups[row.key] = Group.new(home, cluster) }
    groups[row.key].rows.shots.push(row)
  }

  for at, row in rows.defense {
    invariant has_gained(groups, old groups, rows.shots, rows.defense[..at])
    invariant keeps_grids(groups, old groups, home, cluster)
    invariant marks_changes(stale, old stale, groups, old groups)

    stale.add(row.key)
    if not groups.has(row.key) { groups[row.key] = Group.new(home, cluster) }
    groups[row.key].rows.defense.push(row)
  }
}

// Whether each key that isn't marked stale wasn't before, and hasn't changed.
spec fn marks_changes(
  stale: Set<Key>,
  stale_before: Set<Key>,
  after: Map<Key, Group>,
  before: Map<Key, Group>,
) -> Bool {
  every key, group in after {
    stale.has(key) or (not stale_before.has(key) and identical(before.get(key), some(group)))
  }
}

fn Group.new(home: WorkerId, cluster: Cluster) -> Group {
  Group {
    rows: Rows {},
    grid: Grid.new(home, cluster.limit, cluster.piece_limit(), cluster.tables),
  }
}

// Reshapes the grid of each key that has new rows, or of every key once the last row is in.
// Returns those keys.
pub fn Roster.revise(edit self, edit out: Outbox) -> List<Key> {
  claim result == (old @stale).keys() and @stale.is_empty()

  // The new estimates are scaled from the rows that have really arrived.
  claim every key in result {
    @groups[key].grid.sizes.follow_from(@scanned, @cluster.tables)
  }

  keys = @stale.keys()
  for at, key in keys {
    invariant every earlier in keys[..at] {
      @groups.get(earlier) is some(revised)
        and revised.is_up_to_date(@scanned, @cluster.tables)
        and revised.grid.sizes.follow_from(@scanned, @cluster.tables)
    }

    @revise_group(key, edit out)
  }

  @stale.clear()
  keys
}

fn Roster.revise_group(edit self, key: Key, edit out: Outbox) {
  edit group = @groups[key]
  sizes = estimate.sizes(group.rows.counts(), @scanned, @cluster.tables)
  rectangles_before = group.grid.waiting.size
  needed_cutting = group.grid.needs_cutting()
  group.grid.reshape(sizes)
  if group.grid.waiting.size != rectangles_before
      and (needed_cutting or group.grid.needs_cutting()) {
    out.note(:reshaped(key, sizes.estimate, group.grid.waiting.size))
  }
}

// Whether every grid has its true size.
pub fn Roster.is_settled(self) -> Bool {
  claim if result {
    every _, group in @groups { group.grid.sizes.seen == group.rows.counts() }
  }

  @scanned == @cluster.tables and @stale.is_empty()
}

// Sends a running lease's worker the rows of its rectangle.
pub fn Roster.send_rows(self, key: Key, number: Int, edit out: Outbox) {
  claim out.letters.size == (old out.letters).size + 1
  claim out.adds_only(old out, letter => {
    letter.message is :assign(sent, _) and sent == number and keeps_grant(letter, @grants)
  })

  group = @groups[key]
  lease = group.grid.running[number]
  out.send(lease.worker, :assign(number, group.rows.needed_by(lease.rectangle)))
}

// Whether a letter that assigns a lease goes to that lease's worker, with just its rectangle's
// rows.
pub spec fn keeps_grant(letter: Letter, grants: [Grant]) -> Bool {
  if letter.message is :assign(number, rows) {
    grants.get(number) is some(grant) and letter.to == grant.worker and rows == grant.rows
  }
}

// These four change one key's grid, as the grid's own methods do.

pub fn Roster.lend(edit self, key: Key, worker: WorkerId) -> Lease? {
  claim (old @grants).is_prefix_of(@grants)

  // Pairs leave their home only if their estimated count exceeds the user's limit.
  claim if result is not none and worker != @home {
    @groups[key].grid.sizes.estimate.shots * @groups[key].grid.sizes.estimate.defense
      > @cluster.limit
  }

  lease = try @groups[key].grid.lend(@next_lease, worker)
  @next_lease += 1
  @grants =
    proof_only(@grants + [Grant { worker, rows: @groups[key].rows.needed_by(lease.rectangle) }])
  lease
}

pub fn Roster.accept(edit self, key: Key, number: Int) -> Lease? {
  @groups[key].grid.accept(number)
}

pub fn Roster.take_back(edit self, key: Key, number: Int) { @groups[key].grid.take_back(number) }

pub fn Roster.divide(edit self, key: Key, number: Int) -> Bool { @groups[key].grid.divide(number) }
