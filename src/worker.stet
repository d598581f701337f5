// The rules that every node follows. All workers are alike, and none is in charge: each one scans a
// share of the input, is home to some keys, and joins rectangles.
import ./grid { WorkerId }
import ./home { Home }
import ./joiner { Joiner, Ticket }
import ./protocol { Cluster, Letter, Outbox, Tick }
import ./roster { Batch }
import ./scanner { Scanner }
import ./table_rows { Rows }

pub data Worker { scanner: Scanner, home: Home, joiner: Joiner }

// Whether any rows in this letter are the right ones for this worker to send.
pub spec fn Worker.may_send(self, letter: Letter) -> Bool {
  roster.keeps_grant(letter, @home.roster.grants)
    and (letter.message is not :batch(..)
      or scanner.is_batch_for(letter.to, letter.message, @scanner.share, @scanner.cluster))
}

// Whether all the rows that it has taken in came in these letters.
pub spec fn Worker.has_rows_only_from(self, letters: [Letter]) -> Bool {
  (every ticket, rows in @joiner.assigned {
    any letter in letters { assigns(letter, ticket, rows) }
  })
    and every batch in @home.roster.stored {
      any letter in letters { letter.to == @home.roster.home and carries(letter, batch) }
    }
}

pub spec fn assigns(letter: Letter, ticket: Ticket, rows: Rows) -> Bool {
  letter.message is :assign(lease, sent)
    and letter.from == ticket.home
    and lease == ticket.lease
    and sent == rows
}

pub spec fn carries(letter: Letter, batch: Batch) -> Bool {
  letter.message is :batch(chunk, rows, scanned)
    and batch == Batch { scanner: letter.from, chunk, rows, scanned }
}

// Whether it has kept its share and its past leases since `before`, and has sent only what it may.
pub spec fn Worker.carries_on(self, before: Worker, out: Outbox, out_before: Outbox) -> Bool {
  @scanner.share == before.scanner.share
    and @scanner.cluster == before.scanner.cluster
    and @joiner.cluster == before.joiner.cluster
    and before.home.roster.grants.is_prefix_of(@home.roster.grants)
    and @home.roster.home == before.home.roster.home
    and @home.roster.cluster == before.home.roster.cluster
    and out.adds_only(out_before, letter => @may_send(letter))
}

pub fn Worker.new(id: WorkerId, cluster: Cluster, take share: Rows) -> Worker {
  Worker {
    scanner: Scanner.new(cluster, share),
    home: Home.new(id, cluster),
    joiner: Joiner.new(cluster),
  }
}

// Starts again after a crash, with only what was on disk.
pub fn Worker.restart(edit self, now: Tick) {
  @home.restart(now)
  @joiner.restart()
}

pub fn Worker.receive(edit self, letter: Letter, now: Tick, edit out: Outbox) {
  claim @carries_on(old self, out, old out)
  claim identical(@joiner.assigned, old @joiner.assigned)
    or (letter.message is :assign(lease, rows)
      and identical(
        @joiner.assigned,
        (old @joiner.assigned).with_entry(Ticket { home: letter.from, lease }, rows),
      ))
  claim every batch in @home.roster.stored {
    (old @home.roster.stored).has(batch) or carries(letter, batch)
  }

  from = letter.from
  @home.heard_from(from, now)
  match letter.message {
    :batch(chunk, rows, scanned) => @home.on_batch(from, chunk, rows, scanned, edit out)
    :stored(chunk) => @scanner.on_stored(from, chunk)
    :assign(lease, rows) => @joiner.on_assign(Ticket { home: from, lease }, rows)
    :ask(lease) => @joiner.on_ask(Ticket { home: from, lease }, edit out)
    :cancel(lease) => @joiner.on_cancel(Ticket { home: from, lease })
    :working(lease, ticks_left) => @home.on_working(from, lease, ticks_left, now, edit out)
    :finished(lease) => @home.on_finished(lease, edit out)
    :unknown(lease) => @home.on_unknown(lease, now, edit out)
  }
}

// Follows the clock, which a worker does at every tick.
pub fn Worker.tick(edit self, now: Tick, edit out: Outbox) {
  claim @carries_on(old self, out, old out)

  @scanner.resend_overdue(now, edit out)
  @home.tick(now, edit out)
}

// Takes a turn at reading and joining rows. A slow machine gets fewer turns.
pub fn Worker.work(edit self, now: Tick, edit out: Outbox) {
  claim @carries_on(old self, out, old out)

  // It notes just the pairs that it compared.
  claim out.pairs_noted() - (old out).pairs_noted()
    == @joiner.pairs_compared() - (old @joiner).pairs_compared()

  @scanner.work(now, edit out)
  pairs = @joiner.work(now, edit out)
  if pairs > 0 { out.note(:compared(pairs)) }
}
