// What a home keeps on its disk about its players: their rows, in the order that they arrived, and
// their grids. This is where heavy players are detected.
import ./estimate
import ./grid { Grid, Lease, WorkerId }
import ./protocol { Cluster, Letter, Outbox }
import ./rectangle { Counts, no_rows }
import ./tables { Row, Rows, rows_of }

// A row's position in `rows` is its position in the grid, so rows are only ever appended.
pub data Player { rows: Rows, grid: Grid }

// For proofs: who was given a lease, and the rows that its rectangle spanned at the time.
pub spec data Grant { worker: WorkerId, rows: Rows }

// For proofs: a batch that was stored.
pub spec data Batch { scanner: WorkerId, chunk: Int, rows: Rows, scanned: Counts }

pub type Roster {
  pub readonly home: WorkerId,
  pub readonly cluster: Cluster,
  pub readonly players: Map<Text, Player> = Map(),
  batches: Set<(WorkerId, Int)> = Set(),   // those that are stored, by scanner and chunk
  pub readonly scanned: Counts = no_rows,  // the rows, of any home, that those batches stand for
  stale: Set<Text> = Set(),                // the players whose grids need revising
  pub readonly next_lease: Size = 0,
  pub readonly grants: ProofOnly<List<Grant>> = proof_only([]),  // by lease number
  pub readonly stored: ProofOnly<List<Batch>> = proof_only([]),
}
  // No batch is stored twice, and each player has just their own rows of those that were.
  claim every batch in @stored { @batches.has((batch.scanner, batch.chunk)) }
  claim @stored.all_distinct(batch => (batch.scanner, batch.chunk))
  claim every name: Text {
    shots_of(name, @players) == @stored.flat_map(batch => rows_of(name, batch.rows.shots))
      and defense_of(name, @players) == @stored.flat_map(batch => rows_of(name, batch.rows.defense))
  }
  claim every name, player in @players {
    every row in player.rows.shots + player.rows.defense { row.player == name }
  }
  claim @scanned.shots == @stored.sum(batch => batch.scanned.shots)
  claim @scanned.defense == @stored.sum(batch => batch.scanned.defense)
  // No two leases share a number, and a lease's rectangle spans the same rows for ever.
  claim @grants.size == @next_lease
  claim every _, player in @players { player.agrees_with(@grants) }
  // Each grid has the limit that the user chose.
  claim every _, player in @players {
    player.grid.home == @home and player.grid.limit == @cluster.limit
  }
  // A grid counts only rows that are here. Unless it's due for revising, it counts them all, and
  // its estimate is exact once both tables are read.
  claim every _, player in @players { player.grid.sizes.seen.is_within(player.rows.counts()) }
  claim every name, player in @players {
    @stale.has(name) or player.is_up_to_date(@scanned, @cluster.tables)
  }

pub spec fn Player.agrees_with(self, grants: [Grant]) -> Bool {
  (every number, lease in @grid.running {
    lease.number == number and is_granted(lease, @rows, grants)
  }) and every lease in @grid.done { is_granted(lease, @rows, grants) }
}

pub spec fn is_granted(lease: Lease, rows: Rows, grants: [Grant]) -> Bool {
  grants.get(lease.number) is some(grant)
    and grant.worker == lease.worker
    and grant.rows.are_spanned_by(lease.rectangle, rows)
}

spec fn Player.is_up_to_date(self, scanned: Counts, tables: Counts) -> Bool {
  @grid.sizes.seen == @rows.counts()
    and (scanned != tables or @grid.sizes.estimate == @rows.counts())
}

pub spec fn shots_of(name: Str, players: Map<Text, Player>) -> [Frozen<Row>] {
  if players.get(name) is some(player) { player.rows.shots } else { [] }
}

pub spec fn defense_of(name: Str, players: Map<Text, Player>) -> [Frozen<Row>] {
  if players.get(name) is some(player) { player.rows.defense } else { [] }
}

// Whether each of these rows was appended once, to its own player, with the earlier rows left put.
spec fn has_gained(
  after: Map<Text, Player>,
  before: Map<Text, Player>,
  shots: [Frozen<Row>],
  defense: [Frozen<Row>],
) -> Bool {
  every name: Text {
    shots_of(name, after) == shots_of(name, before) + rows_of(name, shots)
      and defense_of(name, after) == defense_of(name, before) + rows_of(name, defense)
  }
}

// Whether the earlier players still have the same grids, and any others have blank ones.
spec fn keeps_grids(
  after: Map<Text, Player>,
  before: Map<Text, Player>,
  home: WorkerId,
  cluster: Cluster,
) -> Bool {
  (every name, _ in before { after.has(name) }) and every name, player in after {
    if before.get(name) is some(earlier) {
      identical(player.grid, earlier.grid)
    } else {
      player.grid.is_blank(home, cluster.limit)
    }
  }
}

pub fn Roster.new(home: WorkerId, cluster: Cluster) -> Roster { Roster { home, cluster } }

// Stores a batch, unless it's a repeat.
pub fn Roster.store(edit self, scanner: WorkerId, chunk: Int, rows: Rows, scanned: Counts) {
  require @batches.has((scanner, chunk)) or @scanned.plus(scanned).is_within(@cluster.tables)

  claim @batches.has((scanner, chunk))
  claim if (old @batches).has((scanner, chunk)) {
    identical(self, old self)
  } else {
    has_gained(@players, old @players, rows.shots, rows.defense)
      and keeps_grids(@players, old @players, @home, @cluster)
      and @scanned == (old @scanned).plus(scanned)
      and @stored == old @stored + [Batch { scanner, chunk, rows, scanned }]
  }

  if @batches.has((scanner, chunk)) { return }
  @batches.add((scanner, chunk))
  @stored = proof_only(@stored + [Batch { scanner, chunk, rows, scanned }])
  append_rows(edit @players, edit @stale, rows, @home, @cluster)
  @scanned = @scanned.plus(scanned)
  if @scanned == @cluster.tables { @stale.extend(@players.keys()) }
}

fn append_rows(
  edit players: Map<Text, Player>,
  edit stale: Set<Text>,
  rows: Rows,
  home: WorkerId,
  cluster: Cluster,
) {
  claim has_gained(players, old players, rows.shots, rows.defense)
  claim keeps_grids(players, old players, home, cluster)
  claim marks_changes(stale, old stale, players, old players)

  for at, row in rows.shots {
    invariant has_gained(players, old players, rows.shots[..at], [])
    invariant keeps_grids(players, old players, home, cluster)
    invariant marks_changes(stale, old stale, players, old players)

    stale.add(row.player)
    if not players.has(row.player) { players[row.player] = Player.new(home, cluster) }
    players[row.player].rows.shots.push(row)
  }

  for at, row in rows.defense {
    invariant has_gained(players, old players, rows.shots, rows.defense[..at])
    invariant keeps_grids(players, old players, home, cluster)
    invariant marks_changes(stale, old stale, players, old players)

    stale.add(row.player)
    if not players.has(row.player) { players[row.player] = Player.new(home, cluster) }
    players[row.player].rows.defense.push(row)
  }
}

// Whether each player who isn't marked stale wasn't before, and hasn't changed.
spec fn marks_changes(
  stale: Set<Text>,
  stale_before: Set<Text>,
  after: Map<Text, Player>,
  before: Map<Text, Player>,
) -> Bool {
  every name, player in after {
    stale.has(name) or (not stale_before.has(name) and identical(before.get(name), some(player)))
  }
}

fn Player.new(home: WorkerId, cluster: Cluster) -> Player {
  Player { rows: Rows {}, grid: Grid.new(home, cluster.limit, cluster.tables) }
}

// Reshapes the grid of each player who has new rows, or of every player once the last row is in.
// Returns their names.
pub fn Roster.revise(edit self, edit out: Outbox) -> List<Text> {
  claim result == (old @stale).keys() and @stale.is_empty()

  // The new estimates are scaled from the rows that have really arrived.
  claim every name in result {
    @players[name].grid.sizes.follow_from(@scanned, @cluster.tables)
  }

  names = @stale.keys()
  for at, name in names {
    invariant every earlier in names[..at] {
      @players.get(earlier) is some(revised)
        and revised.is_up_to_date(@scanned, @cluster.tables)
        and revised.grid.sizes.follow_from(@scanned, @cluster.tables)
    }

    @revise_player(name, edit out)
  }

  @stale.clear()
  names
}

fn Roster.revise_player(edit self, name: Str, edit out: Outbox) {
  edit player = @players[name]
  sizes = estimate.sizes(player.rows.counts(), @scanned, @cluster.tables)
  rectangles_before = player.grid.waiting.size
  was_heavy = player.grid.is_heavy()
  player.grid.reshape(sizes)
  if player.grid.waiting.size != rectangles_before and (was_heavy or player.grid.is_heavy()) {
    out.note(:reshaped(name, sizes.estimate, player.grid.waiting.size))
  }
}

// Whether every grid has its true size.
pub fn Roster.is_settled(self) -> Bool {
  claim if result {
    every _, player in @players { player.grid.sizes.seen == player.rows.counts() }
  }

  @scanned == @cluster.tables and @stale.is_empty()
}

// Sends a running lease's worker the rows of its rectangle.
pub fn Roster.send_rows(self, name: Str, number: Int, edit out: Outbox) {
  claim out.letters.size == (old out.letters).size + 1
  claim out.adds_only(old out, letter => {
    letter.message is :assign(sent, _) and sent == number and keeps_grant(letter, @grants)
  })

  player = @players[name]
  lease = player.grid.running[number]
  out.send(lease.worker, :assign(number, player.rows.needed_by(lease.rectangle)))
}

// Whether a letter that assigns a lease goes to that lease's worker, with just its rectangle's
// rows.
pub spec fn keeps_grant(letter: Letter, grants: [Grant]) -> Bool {
  if letter.message is :assign(number, rows) {
    grants.get(number) is some(grant) and letter.to == grant.worker and rows == grant.rows
  }
}

// These four change one player's grid, as the grid's own methods do.

pub fn Roster.lend(edit self, name: Str, worker: WorkerId) -> Lease? {
  claim (old @grants).is_prefix_of(@grants)

  // Pairs leave their home only if their estimated count exceeds the user's limit.
  claim if result is not none and worker != @home {
    @players[name].grid.sizes.estimate.shots * @players[name].grid.sizes.estimate.defense
      > @cluster.limit
  }

  lease = try @players[name].grid.lend(@next_lease, worker)
  @next_lease += 1
  @grants =
    proof_only(@grants + [Grant { worker, rows: @players[name].rows.needed_by(lease.rectangle) }])
  lease
}

pub fn Roster.accept(edit self, name: Str, number: Int) -> Lease? {
  @players[name].grid.accept(number)
}

pub fn Roster.take_back(edit self, name: Str, number: Int) { @players[name].grid.take_back(number) }

pub fn Roster.divide(edit self, name: Str, number: Int) -> Bool {
  @players[name].grid.divide(number)
}
