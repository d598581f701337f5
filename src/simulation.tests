import ./chaos
import ./joiner { Ticket }
import ./protocol { Event }
import ./rectangle { Counts }
import ./samples
import ./table_rows { Row }
import ./window { Window }

// `letters` includes those that a worker sends to itself, which take time too.
data Run { outcome: Outcome, events: List<Event>, letters: Int }

fn label(shot: Row, event: Row) -> Text {
  "{shot.key.label()}{shot.cells[0]} {event.key.label()}{event.cells[0]}"
}

fn is_partner(shot: Row, event: Row, within: Window?) -> Bool {
  if shot.key != event.key { return false }
  bounds = within else return true
  (some(shot_value), some(event_value)) = (shot.window_value, event.window_value) else return false
  event_value - shot_value >= bounds.low and event_value - shot_value <= bounds.high
}

// The join as the spec defines it.
fn nested_loops(input: Rows, within: Window?) -> List<Text> {
  var labels = List<Text>()
  for shot in input.shots {
    for event in input.defense {
      if is_partner(shot, event, within) { labels.push(label(shot, event)) }
    }
  }

  labels.sorted()
}

// Runs a join, and checks the rules in NOTES.md at each tick and at the end.
fn checked_run(cluster: Cluster, faults: Faults, input: Rows) -> Run {
  var events = List<Event>(), lent = Map<Ticket, (Key, grid.Lease)>(), letters = 0
  outcome = run(cluster, faults, input, (now, out) => {
    expect now < 100_000
    events.extend(out.events)
    letters += out.letters.size
    for event in out.events {
      :lent(key, lease, estimate) = event else continue
      ticket = Ticket { home: out.worker, lease: lease.number }
      expect not lent.has(ticket)
      lent[ticket] = (key, lease)
      expect lease.rectangle.pairs() <= cluster.limit
      if cluster.chosen_piece_limit is some(most) { expect lease.rectangle.pairs() <= most }
      expect lease.worker == out.worker or estimate.shots * estimate.defense > cluster.limit
    }

    for letter in out.letters {
      :assign(number, rows) = letter.message else continue
      (key, lease) = lent[Ticket { home: letter.from, lease: number }]
      expect letter.to == lease.worker and rows.counts() == lease.rectangle.sides()
      expect (rows.shots + rows.defense).all(row => row.key == key)
    }
  })

  joined = outcome.parts.flat_map(part => part.pairs.map(pair => label(pair.shot, pair.defense)))
  expect joined.sorted() == nested_loops(input, cluster.window)
  expect outcome.unmatched == Rows {
    shots: input.shots.filter(shot => {
      not input.defense.any(event => is_partner(shot, event, cluster.window))
    }),
    defense: input.defense.filter(event => {
      not input.shots.any(shot => is_partner(shot, event, cluster.window))
    }),
  }

  Run { outcome, events, letters }
}

// Key a has 30 shots and 20 defensive events, and b, c and d have a few each.
fn one_star() -> Rows {
  samples.rows("aaabaaac".repeat(5), "aabad".repeat(5) + "aaaaa")
}

test "a star's pairs are shared evenly among all the workers" {
  input = one_star()
  result = checked_run(samples.cluster(4, 25, input), Faults {}, input)
  for id in 0..4 {
    kept = result.outcome.parts.sum(part => if part.worker == id { part.pairs.size } else { 0 })
    expect 120 <= kept <= 190
  }
}

test "with a limit that nobody reaches, it's ordinary division by key" {
  input = one_star()
  result = checked_run(samples.cluster(4, 40 * 30, input), Faults {}, input)
  expect result.outcome.parts.map(part => part.pairs.size).sorted() == [25, 600]
  expect result.outcome.grids.all((_, each) => each.done.all(lease => lease.worker == each.home))
}

test "a small piece limit doesn't spread a key that's under the limit" {
  input = one_star()
  cluster = Cluster { ..samples.cluster(4, 40 * 30, input), chosen_piece_limit: 10 }
  result = checked_run(cluster, Faults {}, input)
  expect result.outcome.grids.all((_, each) => each.done.all(lease => lease.worker == each.home))
  expect result.events.any(event => event is :reshaped(key, _, _) and key == samples.key("b"))
}

test "a piece limit as large as the limit changes nothing" (trial: samples.Trial) {
  set_time_limit(120s)
  input = trial.input()
  plain = Cluster { ..trial.cluster(), chosen_piece_limit: none }
  at_limit = Cluster { ..plain, chosen_piece_limit: plain.limit }
  expect checked_run(at_limit, trial.faults(), input).events
    == checked_run(plain, trial.faults(), input).events
}

test "work starts before the tables are read, and the grid is reshaped around it" {
  input = samples.rows("ab".repeat(20) + "a".repeat(40), "a".repeat(40) + "c".repeat(40))
  result = checked_run(samples.cluster(1, 30, input), Faults {}, input)
  truth = Counts { shots: 60, defense: 40 }
  first_loan = result.events.find_where(event => event is :lent(..)) else panic("nothing was lent")
  expect result.events[first_loan] is :lent(_, _, estimate) and estimate != truth
  expect result.events[first_loan..].any(
    event => event is :reshaped(key, _, _) and key == samples.key("a")
  )
}

test "a window changes which pairs are kept, and nothing that the workers do" {
  input = one_star()
  cluster = samples.cluster(4, 25, input)
  faults = Faults {
    seed: each(0..3),
    network: Unreliability { loss: 30, repeats: 30 },
    mishaps: [Mishap { kind: each(:crash, :slowdown), worker: 1, at: 8, ticks: 60 }],
  }

  narrow = checked_run(Cluster { ..cluster, window: Window { low: -3, high: 0 } }, faults, input)
  expect narrow.events == checked_run(cluster, faults, input).events
  expect narrow.outcome.parts.sum(part => part.compared) == 625
  expect 0 < narrow.outcome.parts.sum(part => part.pairs.size) < 100
}

test "a row that's copied to many rectangles is unmatched only if it has a partner in none" {
  input = samples.rows("aaaaaaaab", "aaaac")
  cluster = Cluster { ..samples.cluster(3, 1, input), window: Window { low: -4, high: -4 } }
  left_out = checked_run(cluster, Faults {}, input).outcome.unmatched
  expect left_out.shots.map(row => row.number) == [0, 1, 2, 3, 6, 8]
  expect left_out.defense.map(row => row.number) == [2, 4]
}

test "empty tables, and tables with no key in common, have no pairs" {
  input = samples.rows(each("", "aab"), each("", "cc"))
  expect checked_run(samples.cluster(3, 1, input), Faults {}, input).outcome.parts.is_empty()
}

test "a network that loses nearly everything only delays the join" {
  input = samples.rows("aaaaab", "aaab")
  faults = Faults { seed: each(0..3), network: Unreliability { loss: 90, repeats: 100 } }
  result = checked_run(samples.cluster(3, 2, input), faults, input)
  expect result.events.any(event => event is :reassigned(..))
}

test "at the highest loss, a job that outlasts a home's first patience still ends" {
  set_time_limit(120s)
  input = samples.rows("a".repeat(20), "a".repeat(10))
  faults = Faults { seed: each(0..3), network: Unreliability { loss: 99 } }
  _ = checked_run(samples.cluster(each(2, 3), 100, input), faults, input)
}

fn two_stars() -> Rows { samples.rows("aaab".repeat(4) + "bbbbc", "cab".repeat(4)) }

test "any worker may crash at any tick, briefly or for long" {
  set_time_limit(120s)
  input = two_stars()
  cluster = Cluster { ..samples.cluster(3, 12, input), chosen_piece_limit: each(none, 2) }
  worker_id = each(0..3)
  ticks = each(0, 2, 40)
  for at in 0..checked_run(cluster, Faults {}, input).outcome.ticks {
    mishap = Mishap { kind: :crash, worker: worker_id, at, ticks }
    expect checked_run(cluster, Faults { mishaps: [mishap] }, input).events.has(:restarted)
  }
}

test "all the workers may crash at once" {
  input = two_stars()
  at = each(0..15)
  mishaps = List.filled_by(3, id => Mishap { kind: :crash, worker: id, at, ticks: 5 + id })
  _ = checked_run(samples.cluster(3, 12, input), Faults { mishaps }, input)
}

test "the others take over the rectangles of a worker that stays down" {
  input = samples.rows("a".repeat(30), "a".repeat(20))
  cluster = samples.cluster(4, 25, input)
  victim = (cluster.home_of(samples.key("a")) + 1) % 4
  faults = Faults { mishaps: [Mishap { kind: :crash, worker: victim, at: 5, ticks: 1000 }] }
  result = checked_run(cluster, faults, input)
  expect result.events.any(event => event is :reassigned(_, lease) and lease.worker == victim)
  expect result.outcome.parts.all(part => part.worker != victim)
}

test "a slow worker's rectangles are divided, so that the join doesn't wait for it" {
  input = samples.rows("a".repeat(30), "a".repeat(20))
  cluster = samples.cluster(4, 150, input)
  victim = each(0..4)
  faults = Faults { mishaps: [Mishap { kind: :slowdown, worker: victim, at: 0, ticks: 10_000 }] }
  result = checked_run(cluster, faults, input)
  expect result.events.any(event => event is :divided(_, lease) and lease.worker == victim)
  expect result.outcome.ticks < 200  // One rectangle would take the slow worker 600.
}

test "nothing is divided or reassigned when nothing goes wrong" (setup: samples.Setup, seed: Int) {
  input = two_stars()
  result = checked_run(setup.cluster(input), Faults { seed }, input)
  expect not result.events.any(event => event is :divided(..) | :reassigned(..))
}

test "the join ends though every worker is slow" {
  input = one_star()
  workers = each(1, 3)
  mishaps =
    List.filled_by(workers, id => Mishap { kind: :slowdown, worker: id, at: 0, ticks: 100_000 })
  _ = checked_run(samples.cluster(workers, 100, input), Faults { mishaps }, input)
}

test "any run agrees with nested loops" (trial: samples.Trial) {
  set_time_limit(120s)
  input = trial.input()
  _ = checked_run(trial.cluster(), trial.faults(), input)
}

// Few slow workers, on whom rectangles pile up the most.
type SlowSetup = samples.Setup where it.workers <= 4 and it.speed <= 3 and it.delay <= 3

// A rectangle takes two letters, and two more for each round trip that it waits. At the lowest
// speed and delay, a short backlog lasts up to three round trips.
test "many small keys take only a few times the letters at any limit" (
  setup: SlowSetup,
  seed: Int,
) {
  set_time_limit(120s)
  var keys = ""
  for number in 0..200 {
    keys.push_char(Char.of(u32(0x100 + number)) else panic("it's a letter"))
  }

  input = samples.rows(keys, keys)
  cluster = setup.cluster(input)
  faults = Faults { seed }
  lowest = checked_run(Cluster { ..cluster, limit: 1 }, faults, input)
  for limit in [7, 100, 1_000_000] {
    expect checked_run(Cluster { ..cluster, limit }, faults, input).letters <= 4 * lowest.letters
  }
}

test "slowdowns make a run longer, but don't flood it with letters" {
  set_time_limit(120s)
  input = samples.rows("a".repeat(200), "a".repeat(150))
  cluster = Cluster {
    ..samples.cluster(each(2, 4), each(100, 5000), input),
    speed: each(1, 3),
    delay: each(1, 3),
    window: Window { low: 0, high: 0 },
  }

  seed = each(0..2)
  calm = checked_run(cluster, Faults { seed }, input)
  for slowdowns in [60, 250] {
    mishaps = chaos.schedule(cluster, input, 0, slowdowns, seed)
    slowed = checked_run(cluster, Faults { seed, mishaps }, input)
    expect slowed.letters * calm.outcome.ticks <= 10 * calm.letters * slowed.outcome.ticks
  }
}
