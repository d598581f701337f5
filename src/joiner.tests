import ./protocol { Message }
import ./samples

const first = Ticket { home: 1, lease: 0 }
const second = Ticket { home: 2, lease: 0 }

fn new_joiner() -> Joiner { Joiner.new(samples.cluster(3, 10, Rows {})) }

fn Joiner.answer(self, ticket: Ticket) -> Message {
  var out = Outbox { worker: 0 }
  @on_ask(ticket, edit out)
  out.letters[0].message
}

test "a rectangle is joined over several turns, and then saved and reported" {
  var joiner = new_joiner(), out = Outbox { worker: 0 }
  expect joiner.answer(first) == :unknown(0)
  joiner.on_assign(first, samples.rows("aa", "aa"))
  expect joiner.work(0, edit out) == 2
  expect joiner.answer(first) is :working(..) and out.letters.is_empty()
  expect joiner.work(1, edit out) == 2
  expect out.letters.map(letter => (letter.to, letter.message)) == [(1, :finished(0))]
  expect joiner.answer(first) == :finished(0)
  expect joiner.saved[first].map(pair => pair.shot.cells[0] + pair.defense.cells[0])
    == ["00", "01", "10", "11"]
}

test "what's left of a turn goes to the next job, though its number is the same" {
  var joiner = new_joiner(), out = Outbox { worker: 0 }
  joiner.on_assign(first, samples.rows("a", "a"))
  joiner.on_assign(second, samples.rows("b", "b"))
  expect joiner.work(0, edit out) == 2
  expect out.letters.map(letter => letter.to) == [1, 2]
}

test "a repeated assignment doesn't start the work again" {
  var joiner = new_joiner(), out = Outbox { worker: 0 }, made = 0
  for now in 0..5 {
    joiner.on_assign(first, samples.rows("aa", "aa"))
    made += joiner.work(now, edit out)
  }

  expect made == 4 and joiner.saved[first].size == 4
}

test "a canceled job is dropped, and a late repeat of it is joined once" {
  var joiner = new_joiner(), out = Outbox { worker: 0 }
  joiner.on_assign(first, samples.rows("a", "a"))
  joiner.on_cancel(first)
  expect joiner.answer(first) == :unknown(0)
  joiner.on_assign(first, samples.rows("a", "a"))
  expect joiner.work(0, edit out) == 1 and out.letters.size == 1
}

test "the forecast follows the pace of the latest turns" {
  var joiner = new_joiner(), out = Outbox { worker: 0 }
  joiner.on_assign(first, samples.rows("aaaa", "aaa"))
  _ = joiner.work(0, edit out)
  expect joiner.answer(first) == :working(0, 5)
  _ = joiner.work(8, edit out)
  expect joiner.answer(first) == :working(0, 32)
}
