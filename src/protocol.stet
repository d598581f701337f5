// What workers say to each other, and the settings that they all share. Any message may be lost,
// repeated, or overtaken by a later one.
import fnv
import ./grid { Lease, Limit, WorkerId }
import ./rectangle { Counts }
import ./table_rows { Key, Rows }
import ./window { Window }

// A moment of simulated time.
pub type Tick = Int

// Each is an Int with both of its bounds, so that a refused option is told its whole range.
pub type WorkerCount = Int where 1 <= it <= 1000
pub type Speed = Int where 1 <= it <= 4_294_967_295
pub type Delay = Int where 1 <= it <= 65_535

pub data Cluster {
  workers: WorkerCount,
  limit: Limit,
  speed: Speed,    // the pairs that a worker compares in one turn
  delay: Delay,    // the most ticks that a message takes
  tables: Counts,  // the rows in each whole table
  window: Window? = none,
  chosen_piece_limit: Limit? = none,  // the value of --piece, if it was given
} where (chosen_piece_limit else limit) <= limit

// The most pairs that a worker may be given in one rectangle.
pub fn Cluster.piece_limit(self) -> Limit { @chosen_piece_limit else @limit }

// The worker that ordinary division by key would give all of this key's pairs to. Here it
// collects the key's rows and keeps the key's grid.
pub fn Cluster.home_of(self, key: Key) -> WorkerId {
  // FNV's low bits depend only on the low bits of each byte, so the high ones are folded in.
  hash = fnv.hash_32(key.bytes)
  Int(hash ^ (hash >> 16)) % @workers
}

// The turns that it takes to compare so many pairs. A healthy worker has a turn at every tick.
pub fn Cluster.turns_for(self, pairs: Int) -> Int { pairs.ceil_div(@speed) }

// An answer that takes longer than this has been lost.
pub fn Cluster.round_trip(self) -> Tick { 2 * @delay + 1 }

pub type Message =
  | batch(chunk: Int, rows: Rows, scanned: Counts)  // a home's rows, of so many that were scanned
  | stored(chunk: Int)                              // the home has that batch on its disk
  | assign(lease: Int, rows: Rows)                  // pair each of these shots with each event
  | ask(lease: Int)                                 // how is it going? One of these three answers:
  | working(lease: Int, ticks_left: Tick)           // at the joiner's present pace
  | finished(lease: Int)                            // the result is on the joiner's disk
  | unknown(lease: Int)                             // the rows never came, or were lost in a crash
  | cancel(lease: Int)                              // the result is no longer wanted

pub data Letter { from: WorkerId, to: WorkerId, message: Message }

// What a worker tells the simulation for its report. No other worker hears of it.
pub type Event =
  | reshaped(key: Key, estimate: Counts, waiting: Size)
  | lent(key: Key, lease: Lease, estimate: Counts)
  | accepted(key: Key, lease: Lease)
  | reassigned(key: Key, lease: Lease)
  | divided(key: Key, lease: Lease)
  | compared(pairs: Int)
  | crashed
  | restarted
  | slowed

// Collects what a worker sends in one step. It leaves only after the step's changes are on disk.
pub data Outbox { worker: WorkerId, letters: List<Letter> = [], events: List<Event> = [] }

pub fn Outbox.send(edit self, to: WorkerId, take message: Message) {
  @letters.push(Letter { from: @worker, to, message })
}

pub fn Outbox.note(edit self, take event: Event) { @events.push(event) }

// Whether this is the outbox `before`, with only more letters from its worker that pass a test.
pub spec fn Outbox.adds_only(self, before: Outbox, is_allowed: fn(Letter) -> Bool) -> Bool {
  @worker == before.worker
    and before.letters.is_prefix_of(@letters)
    and every at in before.letters.size..@letters.size {
      @letters[at].from == @worker and is_allowed(@letters[at])
    }
}

pub spec fn Outbox.pairs_noted(self) -> Int {
  @events.sum(event => if event is :compared(pairs) { pairs } else { 0 })
}
