// A worker's first role: it reads its share of the two tables, and sends each row to its key's
// home. All of its state is on disk, so it carries on where it was after a crash.
import ./grid { WorkerId }
import ./protocol { Cluster, Message, Outbox, Tick }
import ./rectangle { Counts }
import ./table_rows { Row, Rows }

// The rows of each table that a worker reads in one turn.
pub const chunk_rows = 8

type Unconfirmed { batch: Message, sent_at: Tick }

pub type Scanner {
  pub readonly cluster: Cluster,
  pub readonly share: Rows,
  next_chunk: Size = 0,
  unconfirmed: Map<(WorkerId, Int), Unconfirmed> = Map(),  // by home and chunk
}
  claim every (home, _), entry in @unconfirmed { is_batch_for(home, entry.batch, @share, @cluster) }

// Whether a message has just the rows of its chunk that belong at this home, and truly says how
// many the whole chunk has.
pub spec fn is_batch_for(home: Int, message: Message, share: Rows, cluster: Cluster) -> Bool {
  message is :batch(number, rows, scanned)
    and number >= 0
    and rows.shots == bound_for(home, chunk_of(share.shots, number), cluster)
    and rows.defense == bound_for(home, chunk_of(share.defense, number), cluster)
    and scanned.shots == chunk_of(share.shots, number).size
    and scanned.defense == chunk_of(share.defense, number).size
}

pub spec fn chunk_of(rows: [Frozen<Row>], number: Int) -> [Frozen<Row>] {
  rows[chunk_start(rows, number)..chunk_start(rows, number + 1)]
}

pub spec fn chunk_start(rows: [Frozen<Row>], number: Int) -> Int {
  min(max(number, 0) * chunk_rows, rows.size)
}

pub spec fn bound_for(home: Int, rows: [Frozen<Row>], cluster: Cluster) -> [Frozen<Row>] {
  rows.filter(row => cluster.home_of(row.key) == home)
}

pub fn Scanner.new(cluster: Cluster, take share: Rows) -> Scanner { Scanner { cluster, share } }

// Reads the next chunk. Every home gets a batch, even an empty one, since its estimates depend on
// how much has been read.
pub fn Scanner.work(edit self, now: Tick, edit out: Outbox) {
  claim out.adds_only(old out, letter => is_batch_for(letter.to, letter.message, @share, @cluster))

  chunk = @next_chunk
  shots = rows_in_chunk(@share.shots, chunk)
  defense = rows_in_chunk(@share.defense, chunk)
  if shots.is_empty() and defense.is_empty() { return }

  by_home = sort_by_home(shots, defense, @cluster)
  scanned = Counts { shots: shots.size, defense: defense.size }
  for home, rows in take by_home {
    batch = Message.batch(chunk, rows, scanned)
    out.send(home, batch)
    @unconfirmed[(home, chunk)] = Unconfirmed { batch, sent_at: now }
  }

  @next_chunk += 1
}

fn sort_by_home(shots: [Frozen<Row>], defense: [Frozen<Row>], cluster: Cluster) -> List<Rows> {
  claim result.size == cluster.workers
  claim every home, rows in result {
    rows.shots == bound_for(home, shots, cluster)
      and rows.defense == bound_for(home, defense, cluster)
  }

  var by_home = List.filled(cluster.workers, Rows {})
  for row in shots { by_home[cluster.home_of(row.key)].shots.push(row) }
  for row in defense { by_home[cluster.home_of(row.key)].defense.push(row) }
  by_home
}

fn rows_in_chunk(rows: [Frozen<Row>], chunk: Size) -> [Frozen<Row>] {
  claim result == chunk_of(rows, chunk)

  rows[min(chunk * chunk_rows, rows.size)..].first_items(chunk_rows)
}

pub fn Scanner.on_stored(edit self, home: WorkerId, chunk: Int) {
  _ = @unconfirmed.swap_remove((home, chunk))
}

pub fn Scanner.resend_overdue(edit self, now: Tick, edit out: Outbox) {
  claim out.adds_only(old out, letter => is_batch_for(letter.to, letter.message, @share, @cluster))

  for (home, _), edit entry in @unconfirmed {
    if now - entry.sent_at >= @cluster.round_trip() {
      out.send(home, entry.batch)
      entry.sent_at = now
    }
  }
}
