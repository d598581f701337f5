// A worker's first role: it reads its share of the two tables, and sends each row to its player's
// home. All of its state is on disk, so it carries on where it was after a crash.
import ./grid { WorkerId }
import ./protocol { Cluster, Message, Outbox, Tick }
import ./rectangle { Counts }
import ./tables { Row, Rows }

// The rows of each table that a worker reads in one turn.
pub const chunk_rows = 8

type Unconfirmed { batch: Message, sent_at: Tick }

pub type Scanner {
  cluster: Cluster,
  share: Rows,
  next_chunk: Size = 0,
  unconfirmed: Map<(WorkerId, Int), Unconfirmed> = Map(),  // by home and chunk
}

pub fn Scanner.new(cluster: Cluster, take share: Rows) -> Scanner { Scanner { cluster, share } }

// Reads the next chunk. Every home gets a batch, even an empty one, since its estimates depend on
// how much has been read.
pub fn Scanner.work(edit self, now: Tick, edit out: Outbox) {
  chunk = @next_chunk
  shots = rows_in_chunk(@share.shots, chunk)
  defense = rows_in_chunk(@share.defense, chunk)
  if shots.is_empty() and defense.is_empty() { return }

  var by_home = List.filled(@cluster.workers, Rows {})
  for row in shots { by_home[@cluster.home_of(row.player)].shots.push(row) }
  for row in defense { by_home[@cluster.home_of(row.player)].defense.push(row) }

  scanned = Counts { shots: shots.size, defense: defense.size }
  for home, rows in take by_home {
    batch = Message.batch(chunk, rows, scanned)
    out.send(home, batch)
    @unconfirmed[(home, chunk)] = Unconfirmed { batch, sent_at: now }
  }

  @next_chunk += 1
}

fn rows_in_chunk(rows: [Frozen<Row>], chunk: Size) -> [Frozen<Row>] {
  rows[min(chunk * chunk_rows, rows.size)..].first_items(chunk_rows)
}

pub fn Scanner.on_stored(edit self, home: WorkerId, chunk: Int) {
  _ = @unconfirmed.swap_remove((home, chunk))
}

pub fn Scanner.resend_overdue(edit self, now: Tick, edit out: Outbox) {
  for (home, _), edit entry in @unconfirmed {
    if now - entry.sent_at >= @cluster.round_trip() {
      out.send(home, entry.batch)
      entry.sent_at = now
    }
  }
}
