// Counts the work, copying and trouble in a run, by watching what the workers send and note.
import ./grid { WorkerId }
import ./protocol { Event, Letter, Outbox }

// Rows are counted each time that they're sent from one worker to another, even if they're lost.
pub data Load { pairs_made: Int = 0, rows_sent_to_it: Int = 0 }

pub data PlayerTally {
  spread_at: Int? = none,  // the estimated pairs when a rectangle first left home
  reshapes: Int = 0,
  rows_lent: Int = 0,  // the rows of every rectangle that left home
}

pub data Tally {
  loads: List<Load>,
  players: Map<Text, PlayerTally> = Map(),
  rows_to_homes: Int = 0,
  rows_to_joiners: Int = 0,
  rows_accepted: Int = 0,  // the rows of the accepted rectangles that left home
  crashes: Int = 0,
  slowdowns: Int = 0,
  reassigned: Int = 0,
  divided: Int = 0,
}

pub fn Tally.new(workers: Size) -> Tally { Tally { loads: List.filled(workers, Load {}) } }

pub fn Tally.watch(edit self, out: Outbox) {
  for letter in out.letters { @count_letter(letter) }
  for event in out.events { @count_event(out.worker, event) }
}

fn Tally.count_letter(edit self, letter: Letter) {
  if letter.from == letter.to { return }
  match letter.message {
    :batch(_, rows, _) => {
      @rows_to_homes += rows.counts().rows()
      @loads[letter.to].rows_sent_to_it += rows.counts().rows()
    }
    :assign(_, rows) => {
      @rows_to_joiners += rows.counts().rows()
      @loads[letter.to].rows_sent_to_it += rows.counts().rows()
    }
    :stored(_) | :ask(_) | :working(..) | :finished(_) | :unknown(_) | :cancel(_) => {}
  }
}

fn Tally.count_event(edit self, worker: WorkerId, event: Event) {
  match event {
    :reshaped(name, _, _) => @players.get_or_insert(name, PlayerTally {}).reshapes += 1
    :lent(name, lease, estimate) => if lease.worker != worker {
      edit player = @players.get_or_insert(name, PlayerTally {})
      if player.spread_at is none { player.spread_at = estimate.pairs() }
      player.rows_lent += lease.rectangle.sides().rows()
    }
    :accepted(_, lease) => if lease.worker != worker {
      @rows_accepted += lease.rectangle.sides().rows()
    }
    :reassigned(..) => @reassigned += 1
    :divided(..) => @divided += 1
    :joined(pairs) => @loads[worker].pairs_made += pairs
    :crashed => @crashes += 1
    :slowed => @slowdowns += 1
    :restarted => {}
  }
}

// The rows of the rectangles that left home, and then were divided or reassigned.
pub fn Tally.rows_taken_back(self) -> Int { @rows_lent() - @rows_accepted }

// The rows that were sent again for the same lease, after a loss or a crash.
pub fn Tally.rows_resent(self) -> Int { @rows_to_joiners - @rows_lent() }

fn Tally.rows_lent(self) -> Int { @players.values().sum(player => player.rows_lent) }
