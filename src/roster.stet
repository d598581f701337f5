// What a home keeps on its disk about its players: their rows, in the order that they arrived, and
// their grids. This is where heavy players are detected.
import ./estimate
import ./grid { Grid, WorkerId }
import ./protocol { Cluster, Outbox }
import ./rectangle { Counts, no_rows }
import ./tables { Rows }

// A row's position in `rows` is its position in the grid, so rows are only ever appended.
pub data Player { rows: Rows, grid: Grid }

pub type Roster {
  home: WorkerId,
  cluster: Cluster,
  pub players: Map<Text, Player> = Map(),
  batches: Set<(WorkerId, Int)> = Set(),  // those that are stored, by scanner and chunk
  scanned: Counts = no_rows,              // the rows, of any home, that those batches stand for
  stale: Set<Text> = Set(),               // the players whose grids need revising
}

pub fn Roster.new(home: WorkerId, cluster: Cluster) -> Roster { Roster { home, cluster } }

// Stores a batch, unless it's a repeat.
pub fn Roster.store(edit self, scanner: WorkerId, chunk: Int, rows: Rows, scanned: Counts) {
  require @batches.has((scanner, chunk)) or @scanned.plus(scanned).is_within(@cluster.tables)

  claim @batches.has((scanner, chunk))
  claim if (old @batches).has((scanner, chunk)) { identical(self, old self) }

  if @batches.has((scanner, chunk)) { return }
  @batches.add((scanner, chunk))
  for row in rows.shots {
    @touch(row.player)
    @players[row.player].rows.shots.push(row)
  }

  for row in rows.defense {
    @touch(row.player)
    @players[row.player].rows.defense.push(row)
  }

  @scanned = @scanned.plus(scanned)
  if @scanned == @cluster.tables { @stale.extend(@players.keys()) }
}

fn Roster.touch(edit self, name: Str) {
  @stale.add(name)
  if not @players.has(name) {
    @players[name] = Player {
      rows: Rows {},
      grid: Grid.new(@home, @cluster.limit, @cluster.tables),
    }
  }
}

// Reshapes the grid of each player who has new rows, or of every player once the last row is in.
// Returns their names.
pub fn Roster.revise(edit self, edit out: Outbox) -> List<Text> {
  names = @stale.keys()
  @stale.clear()
  for name in names {
    edit player = @players[name]
    sizes = estimate.sizes(player.rows.counts(), @scanned, @cluster.tables)
    rectangles_before = player.grid.waiting.size
    was_heavy = player.grid.is_heavy()
    player.grid.reshape(sizes)
    if player.grid.waiting.size != rectangles_before and (was_heavy or player.grid.is_heavy()) {
      out.note(:reshaped(name, sizes.estimate, player.grid.waiting.size))
    }
  }

  names
}

// Whether every grid has its true size.
pub fn Roster.is_settled(self) -> Bool { @scanned == @cluster.tables and @stale.is_empty() }
