// A worker's second role: it joins the rectangles that homes lend it, oldest first. A result stays
// on this worker's disk, and is part of the joined table only if its home accepts it.
import ./grid { WorkerId }
import ./job { Job, Output }
import ./protocol { Cluster, Letter, Outbox, Tick }
import ./table_rows { Rows }

// Each home numbers its own leases.
pub data Ticket { home: WorkerId, lease: Int }

// What a crash wipes out.
type Memory {
  jobs: Map<Ticket, Job> = Map(),
  queue: Deque<Ticket> = Deque(),
  last_turn: Tick? = none,
  ticks_per_turn: Tick = 1,
}

pub type Joiner {
  pub readonly cluster: Cluster,
  saved: Map<Ticket, Output> = Map(),
  memory: Memory = Memory {},
  // For proofs: the rows that came with each ticket.
  pub readonly assigned: ProofOnly<SpecMap<Ticket, Rows>> = proof_only(SpecMap()),
}
  // Each job is on its own ticket's rows, and each saved result is all of their pairs that fit.
  claim every ticket, current in @memory.jobs {
    @assigned.get(ticket) == current.rows and current.window == @cluster.window
  }
  claim every ticket, output in @saved {
    @assigned.get(ticket) is some(rows) and output.is_from(rows, @cluster.window)
  }
  // Saved work is never done again.
  claim every ticket, _ in @saved { not @memory.jobs.has(ticket) }

// The pairs that it has compared for the work that it still has, whether saved or not.
pub spec fn Joiner.pairs_compared(self) -> Int {
  @saved.values().sum(each => each.compared) + @memory.jobs.values().sum(each => each.compared)
}

// Whether a letter is an answer about a lease, which says "finished" only of a result that's saved.
pub spec fn Joiner.is_true_answer(self, letter: Letter) -> Bool {
  letter.message is :working(..) | :unknown(_)
    or (letter.message is :finished(lease) and @saved.has(Ticket { home: letter.to, lease }))
}

pub fn Joiner.new(cluster: Cluster) -> Joiner { Joiner { cluster } }

pub fn Joiner.restart(edit self) {
  // A crash loses no result.
  claim identical(@saved, old @saved)

  @memory = Memory {}
}

pub fn Joiner.on_assign(edit self, ticket: Ticket, rows: Rows) {
  claim @saved.has(ticket) or @memory.jobs.has(ticket)
  claim identical(@assigned, old @assigned)
    or identical(@assigned, (old @assigned).with_entry(ticket, rows))

  if @saved.has(ticket) or @memory.jobs.has(ticket) { return }
  @memory.jobs[ticket] = Job.new(rows, @cluster.window)
  @memory.queue.push_back(ticket)
  @assigned = proof_only(@assigned.with_entry(ticket, rows))
}

pub fn Joiner.on_ask(self, ticket: Ticket, edit out: Outbox) {
  claim out.adds_only(old out, letter => @is_true_answer(letter))

  if @saved.has(ticket) {
    out.send(ticket.home, :finished(ticket.lease))
  } else if @memory.jobs.get(ticket) is some(current) {
    ticks_left = @cluster.turns_for(current.pairs_left()) * @memory.ticks_per_turn
    out.send(ticket.home, :working(ticket.lease, ticks_left))
  } else {
    out.send(ticket.home, :unknown(ticket.lease))
  }
}

// Its ticket is left in the queue, and skipped when it reaches the front.
pub fn Joiner.on_cancel(edit self, ticket: Ticket) { _ = @memory.jobs.swap_remove(ticket) }

// Takes one turn, and returns the number of pairs that it compared.
pub fn Joiner.work(edit self, now: Tick, edit out: Outbox) -> Int {
  claim out.adds_only(old out, letter => @is_true_answer(letter))
  claim every ticket, _ in old @saved { @saved.has(ticket) }
  claim result == @pairs_compared() - (old self).pairs_compared() and 0 <= result <= @cluster.speed

  if @memory.last_turn is some(last) { @memory.ticks_per_turn = now - last }
  @memory.last_turn = now

  var compared = 0
  while compared < @cluster.speed and @memory.queue.pop_front() is some(ticket) {
    var current = @memory.jobs.swap_remove(ticket) else continue
    compared += current.advance(@cluster.speed - compared)
    if current.pairs_left() == 0 {
      @saved[ticket] = Output { compared: current.compared, pairs: current.pairs }
      out.send(ticket.home, :finished(ticket.lease))
    } else {
      @memory.jobs[ticket] = current
      @memory.queue.push_front(ticket)
    }
  }

  compared
}

// Hands over a saved result, once the join has ended.
pub fn Joiner.collect(edit self, ticket: Ticket) -> Output {
  claim @assigned.get(ticket) is some(rows) and result.is_from(rows, @cluster.window)

  @saved.swap_remove(ticket) else panic("an accepted result is saved, and is collected once")
}
