import ./machine { Mishap }
import ./rectangle { Counts }
import ./samples
import ./simulation { Faults }

// Two workers each start with 6 shots and 3 events of one key, whose grid is two squares of 6
// by 6. The home joins one and lends the other. The mishap befalls the other worker.
fn tally_of(mishap: machine.MishapKind?, ticks: Int) -> (Tally, WorkerId) {
  input = samples.rows("a".repeat(12), "a".repeat(6))
  cluster = samples.cluster(2, 36, input)
  helper = 1 - cluster.home_of(samples.key("a"))
  var faults = Faults {}
  if mishap is some(kind) {
    faults.mishaps.push(Mishap { kind, worker: helper, at: 4, ticks })
  }

  (simulation.run(cluster, faults, input, (_, _) => {}).counted, helper)
}

test "a calm run copies one share to the home, and one rectangle back" {
  (counted, helper) = tally_of(none, 0)
  expect counted.loads[helper] == Load { pairs_compared: 36, rows_sent_to_it: 12 }
  expect counted.loads[1 - helper] == Load { pairs_compared: 36, rows_sent_to_it: 9 }
  expect counted.by_key[samples.key("a")] == KeyTally { spread_at: 72, reshapes: 1, rows_lent: 12 }
  expect (counted.rows_to_homes, counted.rows_accepted) == (9, 12)
  expect (counted.rows_taken_back(), counted.rows_resent()) == (0, 0)
}

test "a short crash costs two turns' work, and a second copy of the rows" {
  (counted, helper) = tally_of(:crash, 1)
  expect counted.loads[helper] == Load { pairs_compared: 40, rows_sent_to_it: 24 }
  expect (counted.rows_accepted, counted.rows_taken_back(), counted.rows_resent()) == (12, 0, 12)
  expect (counted.crashes, counted.reassigned) == (1, 0)
}

test "a long crash wastes the copy, and leaves the home with all the work" {
  (counted, helper) = tally_of(:crash, 500)
  expect counted.loads[helper].pairs_compared == 4
    and counted.loads[1 - helper].pairs_compared == 72
  expect (counted.rows_accepted, counted.rows_taken_back(), counted.rows_resent()) == (0, 12, 0)
  expect (counted.reassigned, counted.divided) == (1, 0)
}

test "a slowdown is counted, with the division that it causes" {
  (counted, _) = tally_of(:slowdown, 20)
  expect (counted.slowdowns, counted.divided, counted.rows_taken_back()) == (1, 1, 12)
}

test "the largest rectangle counts though it was taken back, wherever it went" {
  var counted = Tally.new(2), out = Outbox { worker: 0 }
  to = each(0, 1)
  out.send(1, :batch(0, samples.rows("aaaaa", "aaaaa"), Counts { shots: 5, defense: 5 }))
  out.send(to, :assign(0, samples.rows("aaaa", "aaa")))
  out.send(to, :cancel(0))
  out.send(to, :assign(1, samples.rows("aa", "aaa")))
  counted.watch(out)
  expect counted.largest_rectangle == 12
}
