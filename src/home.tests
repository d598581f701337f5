import ./grid { Limit }
import ./samples

data Assignment { to: WorkerId, lease: Int, rows: Rows }

fn assignments(out: Outbox) -> List<Assignment> {
  out.letters.filter_map(letter => {
    :assign(lease, rows) = letter.message else return none
    Assignment { to: letter.to, lease, rows }
  })
}

// Worker 0 of three, which has received both tables whole.
fn home_with(input: Rows, limit: Limit, piece_limit: Limit? = none) -> Home {
  var home =
    Home.new(0, Cluster { ..samples.cluster(3, limit, input), chosen_piece_limit: piece_limit })
  var out = Outbox { worker: 0 }
  home.on_batch(1, 0, input, input.counts(), edit out)
  home
}

fn Home.step(edit self, now: Tick) -> Outbox {
  var out = Outbox { worker: 0 }
  @tick(now, edit out)
  out
}

test "light keys are joined at home, though other workers are idle" {
  var home = home_with(samples.rows("aabc", "aabd"), 4)
  expect assignments(home.step(0)).map(each => each.to) == [0, 0]
}

test "a heavy key is spread, and each worker gets just its rectangle's rows" {
  input = samples.rows("aaaaaa", "aa")
  var home = home_with(input, 6)
  expect assignments(home.step(0)) == [
    Assignment {
      to: 0,
      lease: 0,
      rows: Rows { shots: copy input.shots[3..], defense: input.defense },
    },
    Assignment {
      to: 1,
      lease: 1,
      rows: Rows { shots: copy input.shots[..3], defense: input.defense },
    },
  ]
}

test "rectangles are held back until a worker finishes one" {
  var home = home_with(samples.rows("aaaaaaaa", "aaaa"), 8), out = Outbox { worker: 0 }
  expect assignments(home.step(0)).map(each => each.to) == [0, 1, 2]
  expect assignments(home.step(1)).is_empty()
  home.on_finished(1, edit out)
  expect assignments(home.step(2)).map(each => each.to) == [1]

  expect not home.is_finished()
  for number in 0..4 { home.on_finished(number, edit out) }
  _ = home.step(3)
  expect home.is_finished() and out.events.size == 4
}

test "small rectangles are held back too, however high the limit is" {
  var spread = home_with(samples.rows("aaaaaaaa", "aaaa"), 31, piece_limit: 8)
  expect assignments(spread.step(0)).map(each => each.to) == [0, 1, 2]
  var at_home = home_with(samples.rows("aaaaaaaa", "aaaa"), 32, piece_limit: 8)
  expect assignments(at_home.step(0)).map(each => each.to) == [0]
}

test "a worker owes at most eight rectangles, unless a round trip's work takes more" {
  (speed, lent) = each((1, 8), (2, 8), (4, 12))
  input = samples.rows("abcdefghijklmnopqrst", "abcdefghijklmnopqrst")
  var home = Home.new(0, Cluster { ..samples.cluster(3, 1000, input), speed })
  var out = Outbox { worker: 0 }
  home.on_batch(1, 0, input, input.counts(), edit out)
  expect assignments(home.step(0)).size == lent
  home.on_finished(0, edit out)
  expect assignments(home.step(1)).size == 1
  home.restart(2)
  expect assignments(home.step(2)).is_empty()
}

test "rows that never came are sent again, once for a repeated answer" {
  var home = home_with(samples.rows("a", "a"), 4), out = Outbox { worker: 0 }
  first = assignments(home.step(0))
  expect home.step(3).letters.map(letter => letter.message) == [:ask(0)]
  home.on_unknown(0, 5, edit out)
  home.on_unknown(0, 5, edit out)
  expect assignments(out) == first
}

test "a silent worker's rectangle is reassigned, and its late result is ignored" {
  var home = home_with(samples.rows("aaaaaa", "aa"), 6), out = Outbox { worker: 0 }
  lost = assignments(home.step(0))[1]
  home.on_finished(0, edit out)
  for now in 1..15 { expect assignments(home.step(now)).is_empty() }
  expect assignments(home.step(15)) == [Assignment { to: 2, lease: 2, rows: lost.rows }]

  home.on_working(lost.to, lost.lease, 1, 16, edit out)
  expect out.letters.map(letter => letter.message) == [:cancel(lost.lease)]
  home.on_finished(lost.lease, edit out)
  home.on_finished(2, edit out)
  expect home.roster.groups[samples.key("a")].grid.done.map(lease => lease.number) == [0, 2]
}

test "a worker that keeps answering keeps its rectangle" {
  var home = home_with(samples.rows("aaaaaa", "aa"), 6)
  _ = home.step(0)
  for now in 1..100 {
    for worker in 0..2 { home.heard_from(worker, now) }
    expect assignments(home.step(now)).is_empty()
  }
}

test "a lagging rectangle is cut across its longer side, and shared by the other workers" {
  input = samples.rows("aaaaaaaa", "aaa")
  var home = home_with(input, 12), out = Outbox { worker: 0 }
  slow = assignments(home.step(0))[1]
  home.on_finished(0, edit out)
  home.on_working(slow.to, slow.lease, 18, 1, edit out)
  expect assignments(home.step(1)).is_empty()

  home.on_working(slow.to, slow.lease, 19, 2, edit out)
  expect assignments(home.step(2)).map(each => (each.to, each.rows)) == [
    (2, Rows { shots: copy input.shots[2..4], defense: input.defense }),
    (0, Rows { shots: copy input.shots[..2], defense: input.defense }),
  ]

  home.on_finished(slow.lease, edit out)
  expect home.roster.groups[samples.key("a")].grid.done.size == 1
}

test "a canceled lease's worker is told, whether it was silent or slow" {
  var home = home_with(samples.rows("aaaaaa", "aa"), 6), out = Outbox { worker: 0 }
  _ = home.step(0)
  home.on_finished(0, edit out)
  if each(true, false) { home.on_working(1, 1, 1000, 1, edit out) } else { out = home.step(15) }
  expect out.letters.filter(letter => letter.to == 1).map(letter => letter.message) == [:cancel(1)]
}

// Otherwise a job that outlasts the patience could be started again for ever.
test "each silence earns a worker one more round trip" {
  var home = home_with(samples.rows("a", "a"), 4), waits = List<Tick>(), lent_at = 0
  _ = home.step(0)
  for now in 1..=78 {
    if not assignments(home.step(now)).is_empty() {
      waits.push(now - lent_at)
      lent_at = now
    }
  }

  expect waits == [15, 18, 21, 24]
}

test "silence is counted from when a worker began to owe a result" {
  var home = home_with(samples.rows("aaaaaa", "aa"), 6)
  expect assignments(home.step(300)).size == 2
  for now in 301..315 { expect assignments(home.step(now)).is_empty() }
  expect not assignments(home.step(315)).is_empty()
}

test "a lagging rectangle isn't divided when nobody could help" {
  var home = home_with(samples.rows("aaaaaaaaaaaa", "aaa"), 9), out = Outbox { worker: 0 }
  for loan in assignments(home.step(0)) { home.on_working(loan.to, loan.lease, 1000, 1, edit out) }
  expect out.events.map(event => if event is :divided(_, lease) { lease.worker } else { -1 })
    == [0, 1]
}
