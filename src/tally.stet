// Counts the work, copying and trouble in a run, by watching what the workers send and note.
import ./grid { Lease, WorkerId }
import ./protocol { Event, Letter, Outbox }
import ./table_rows { Key }

// Rows are counted each time that they're sent from one worker to another, even if they're lost.
pub data Load { pairs_compared: Int = 0, rows_sent_to_it: Int = 0 }

pub data KeyTally {
  spread_at: Int? = none,  // the estimated pairs when a rectangle first left home
  reshapes: Int = 0,
  rows_lent: Int = 0,  // the rows of every rectangle that left home
}

// For proofs: an event, and the worker who noted it.
pub spec data Note { worker: WorkerId, event: Event }

pub type Tally {
  pub readonly loads: List<Load>,
  pub readonly by_key: Map<Key, KeyTally> = Map(),
  pub readonly rows_to_homes: Int = 0,
  pub readonly rows_to_joiners: Int = 0,
  pub readonly rows_accepted: Int = 0,      // the rows of the accepted rectangles that left home
  pub readonly largest_rectangle: Int = 0,  // the most pairs that any worker was given at once
  pub readonly crashes: Int = 0,
  pub readonly slowdowns: Int = 0,
  pub readonly reassigned: Int = 0,
  pub readonly divided: Int = 0,
  // For proofs: all that it has watched.
  pub readonly letters: ProofOnly<List<Letter>> = proof_only([]),
  pub readonly notes: ProofOnly<List<Note>> = proof_only([]),
}
  // Each row that went from one worker to another is counted once by kind, and once by receiver.
  claim @rows_to_homes + @rows_to_joiners == @letters.sum(rows_copied)
  claim @rows_to_homes
    == @letters.sum(letter => if letter.message is :batch(..) { rows_copied(letter) } else { 0 })
  claim every id, load in @loads {
    load.rows_sent_to_it
      == @letters.sum(letter => if letter.to == id { rows_copied(letter) } else { 0 })
  }
  // The largest rectangle is one that a worker was given, unless none was.
  claim every letter in @letters { pairs_given(letter) <= @largest_rectangle }
  claim @largest_rectangle == 0
    or any letter in @letters { pairs_given(letter) == @largest_rectangle }
  // Each event is counted once, for the right worker or key.
  claim every id, load in @loads {
    load.pairs_compared == @notes.sum(note => pairs_compared_by(id, note))
  }
  claim every key: Key {
    (@by_key.get(key) else KeyTally {}).follows_from(key, @notes)
  }
  claim @rows_accepted == @notes.sum(note => if note.event is :accepted(_, lease) {
    rows_away(lease, note.worker)
  } else {
    0
  })
  claim @crashes == @notes.count(note => note.event is :crashed)
  claim @slowdowns == @notes.count(note => note.event is :slowed)
  claim @reassigned == @notes.count(note => note.event is :reassigned(..))
  claim @divided == @notes.count(note => note.event is :divided(..))

pub spec fn rows_copied(letter: Letter) -> Int {
  if letter.from != letter.to and letter.message is :batch(_, rows, _) | :assign(_, rows) {
    rows.shots.size + rows.defense.size
  } else {
    0
  }
}

// The pairs that a letter asks its receiver to compare.
pub spec fn pairs_given(letter: Letter) -> Int {
  if letter.message is :assign(_, rows) { rows.shots.size * rows.defense.size } else { 0 }
}

spec fn pairs_compared_by(worker: Int, note: Note) -> Int {
  if note.worker == worker and note.event is :compared(pairs) { pairs } else { 0 }
}

// The rows of a lease's rectangle, if it's away from its home.
spec fn rows_away(lease: Lease, home: Int) -> Int {
  area = lease.rectangle
  if lease.worker == home {
    0
  } else {
    area.shots.end - area.shots.start + area.defense.end - area.defense.start
  }
}

spec fn KeyTally.follows_from(self, key: Key, notes: [Note]) -> Bool {
  @reshapes == notes.count(note => note.event is :reshaped(noted, _, _) and noted == key)
    and @rows_lent == notes.sum(note => if note.event is :lent(noted, lease, _) and noted == key {
      rows_away(lease, note.worker)
    } else {
      0
    })
    and @spread_at == first_spread(key, notes)
}

// The estimated pairs when one of this key's rectangles first left home.
spec fn first_spread(key: Key, notes: [Note]) -> Int? {
  last = try notes.last()
  if first_spread(key, notes[..notes.size - 1]) is some(pairs) { return pairs }
  :lent(noted, lease, estimate) = last.event else return none
  if noted == key and lease.worker != last.worker {
    estimate.shots * estimate.defense
  } else {
    none
  }
}

pub fn Tally.new(workers: Size) -> Tally { Tally { loads: List.filled(workers, Load {}) } }

pub fn Tally.watch(edit self, out: Outbox) {
  claim @letters == old @letters + out.letters
  claim @notes == old @notes + out.events.map(event => Note { worker: out.worker, event })

  for letter in out.letters { @count_letter(letter) }
  for event in out.events { @count_event(out.worker, event) }
}

fn Tally.count_letter(edit self, letter: Letter) {
  @letters = proof_only(@letters + [letter])
  if letter.message is :assign(_, rows) {
    @largest_rectangle = max(@largest_rectangle, rows.counts().pairs())
  }

  // A worker's letters to itself copy no rows.
  if letter.from == letter.to { return }
  match letter.message {
    :batch(_, rows, _) => {
      @rows_to_homes += rows.counts().rows()
      @loads[letter.to].rows_sent_to_it += rows.counts().rows()
    }
    :assign(_, rows) => {
      @rows_to_joiners += rows.counts().rows()
      @loads[letter.to].rows_sent_to_it += rows.counts().rows()
    }
    :stored(_) | :ask(_) | :working(..) | :finished(_) | :unknown(_) | :cancel(_) => {}
  }
}

fn Tally.count_event(edit self, worker: WorkerId, event: Event) {
  @notes = proof_only(@notes + [Note { worker, event }])
  match event {
    :reshaped(key, _, _) => @by_key.get_or_insert(key, KeyTally {}).reshapes += 1
    :lent(key, lease, estimate) => if lease.worker != worker {
      edit counted = @by_key.get_or_insert(key, KeyTally {})
      if counted.spread_at is none { counted.spread_at = estimate.pairs() }
      counted.rows_lent += lease.rectangle.sides().rows()
    }
    :accepted(_, lease) => if lease.worker != worker {
      @rows_accepted += lease.rectangle.sides().rows()
    }
    :reassigned(..) => @reassigned += 1
    :divided(..) => @divided += 1
    :compared(pairs) => @loads[worker].pairs_compared += pairs
    :crashed => @crashes += 1
    :slowed => @slowdowns += 1
    :restarted => {}
  }
}

// The rows of the rectangles that left home, and then were divided or reassigned.
pub fn Tally.rows_taken_back(self) -> Int { @rows_lent() - @rows_accepted }

// The rows that were sent again for the same lease, after a loss or a crash.
pub fn Tally.rows_resent(self) -> Int { @rows_to_joiners - @rows_lent() }

fn Tally.rows_lent(self) -> Int { @by_key.values().sum(counted => counted.rows_lent) }
