import ./protocol { Message }
import ./samples
import ./window { Window }

const first = Ticket { home: 1, lease: 0 }
const second = Ticket { home: 2, lease: 0 }

fn new_joiner() -> Joiner { Joiner.new(samples.cluster(3, 10, Rows {})) }

fn Joiner.answer(self, ticket: Ticket) -> Message {
  var out = Outbox { worker: 0 }
  @on_ask(ticket, edit out)
  out.letters[0].message
}

test "a rectangle is joined over several turns, and then saved and reported" {
  var joiner = new_joiner(), out = Outbox { worker: 0 }
  expect joiner.answer(first) == :unknown(0)
  joiner.on_assign(first, samples.rows("aa", "aa"))
  expect joiner.work(0, edit out) == 2
  expect joiner.answer(first) is :working(..) and out.letters.is_empty()
  expect joiner.work(1, edit out) == 2
  expect out.letters.map(letter => (letter.to, letter.message)) == [(1, :finished(0))]
  expect joiner.answer(first) == :finished(0)
  expect joiner.saved[first].pairs.map(pair => pair.shot.cells[0] + pair.defense.cells[0])
    == ["00", "01", "10", "11"]
}

test "what's left of a turn goes to the next job, though its number is the same" {
  var joiner = new_joiner(), out = Outbox { worker: 0 }
  joiner.on_assign(first, samples.rows("a", "a"))
  joiner.on_assign(second, samples.rows("b", "b"))
  expect joiner.work(0, edit out) == 2
  expect out.letters.map(letter => letter.to) == [1, 2]
}

test "a repeated assignment doesn't start the work again" {
  var joiner = new_joiner(), out = Outbox { worker: 0 }, made = 0
  for now in 0..5 {
    joiner.on_assign(first, samples.rows("aa", "aa"))
    made += joiner.work(now, edit out)
  }

  expect made == 4 and joiner.saved[first].pairs.size == 4
}

test "a canceled job is dropped, and a late repeat of it is joined once" {
  var joiner = new_joiner(), out = Outbox { worker: 0 }
  joiner.on_assign(first, samples.rows("a", "a"))
  joiner.on_cancel(first)
  expect joiner.answer(first) == :unknown(0)
  joiner.on_assign(first, samples.rows("a", "a"))
  expect joiner.work(0, edit out) == 1 and out.letters.size == 1
}

test "the forecast follows the pace of the latest turns" {
  var joiner = new_joiner(), out = Outbox { worker: 0 }
  joiner.on_assign(first, samples.rows("aaaa", "aaa"))
  _ = joiner.work(0, edit out)
  expect joiner.answer(first) == :working(0, 5)
  _ = joiner.work(8, edit out)
  expect joiner.answer(first) == :working(0, 32)
}

test "every pair takes its turn to be compared, but only those that fit are ever held" {
  cluster = Cluster { ..samples.cluster(3, 10, Rows {}), window: Window { low: 1, high: 1 } }
  var joiner = Joiner.new(cluster), out = Outbox { worker: 0 }
  joiner.on_assign(first, samples.rows("aa", "aaa"))
  for now in 0..2 {
    expect joiner.work(now, edit out) == 2 and joiner.memory.jobs[first].pairs.size == 1
    expect joiner.answer(first) == :working(0, 2 - now)
  }

  expect joiner.work(2, edit out) == 2
  output = joiner.collect(first)
  expect output.compared == 6
  expect output.pairs.map(pair => pair.shot.cells[0] + pair.defense.cells[0]) == ["01", "12"]
}
