// The rules that every node follows. All workers are alike, and none is in charge: each one scans a
// share of the input, is home to some players, and joins rectangles.
import ./grid { WorkerId }
import ./home { Home }
import ./joiner { Joiner, Ticket }
import ./protocol { Cluster, Letter, Outbox, Tick }
import ./scanner { Scanner }
import ./tables { Rows }

pub data Worker { scanner: Scanner, home: Home, joiner: Joiner }

pub fn Worker.new(id: WorkerId, cluster: Cluster, take share: Rows) -> Worker {
  Worker {
    scanner: Scanner.new(cluster, share),
    home: Home.new(id, cluster),
    joiner: Joiner.new(cluster),
  }
}

// Starts again after a crash, with only what was on disk.
pub fn Worker.restart(edit self, now: Tick) {
  @home.restart(now)
  @joiner.restart()
}

pub fn Worker.receive(edit self, letter: Letter, now: Tick, edit out: Outbox) {
  from = letter.from
  @home.heard_from(from, now)
  match letter.message {
    :batch(chunk, rows, scanned) => @home.on_batch(from, chunk, rows, scanned, edit out)
    :stored(chunk) => @scanner.on_stored(from, chunk)
    :assign(lease, rows) => @joiner.on_assign(Ticket { home: from, lease }, rows)
    :ask(lease) => @joiner.on_ask(Ticket { home: from, lease }, edit out)
    :cancel(lease) => @joiner.on_cancel(Ticket { home: from, lease })
    :working(lease, ticks_left) => @home.on_working(from, lease, ticks_left, now, edit out)
    :finished(lease) => @home.on_finished(lease, edit out)
    :unknown(lease) => @home.on_unknown(lease, now, edit out)
  }
}

// Follows the clock, which a worker does at every tick.
pub fn Worker.tick(edit self, now: Tick, edit out: Outbox) {
  @scanner.resend_overdue(now, edit out)
  @home.tick(now, edit out)
}

// Takes a turn at reading and joining rows. A slow machine gets fewer turns.
pub fn Worker.work(edit self, now: Tick, edit out: Outbox) {
  @scanner.work(now, edit out)
  pairs = @joiner.work(now, edit out)
  if pairs > 0 { out.note(:joined(pairs)) }
}
