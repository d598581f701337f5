import ./samples

fn new_roster(limit: Int) -> Roster {
  Roster.new(0, samples.cluster(1, limit, samples.rows("aaabbbbb", "aabb")))
}

fn Roster.receive(edit self, chunk: Int, shots: Str, defense: Str) -> Outbox {
  var out = Outbox { worker: 0 }
  rows = samples.rows(shots, defense)
  @store(0, chunk, rows, rows.counts())
  _ = @revise(edit out)
  out
}

test "an early lead looks heavy, until the true sizes show who the star is" {
  var roster = new_roster(8)
  out = roster.receive(0, "aaab", "aa")
  expect roster.groups[samples.key("a")].grid.is_heavy()
    and not roster.groups[samples.key("b")].grid.is_heavy()
  expect out.events == [:reshaped(samples.key("a"), Counts { shots: 6, defense: 4 }, 3)]
  expect not roster.is_settled()

  expect roster.receive(1, "bbbb", "bb").events == [
    :reshaped(samples.key("b"), Counts { shots: 5, defense: 2 }, 2),
    :reshaped(samples.key("a"), Counts { shots: 3, defense: 2 }, 1),
  ]
  expect roster.groups[samples.key("b")].grid.is_heavy()
    and not roster.groups[samples.key("a")].grid.is_heavy()
  expect roster.groups[samples.key("a")].grid.waiting.size == 1
  expect roster.is_settled()
}

test "a repeated batch adds no rows" {
  var roster = new_roster(8)
  _ = roster.receive(1, "aaab", "aa")
  _ = roster.receive(1, "aaab", "aa")
  expect roster.groups[samples.key("a")].rows.counts() == Counts { shots: 3, defense: 2 }
  expect not roster.is_settled()
}

test "a key that never looks heavy isn't said to be reshaped" {
  var roster = new_roster(100)
  expect roster.receive(0, "aaabbbbb", "aaaa").events.is_empty()
  expect roster.groups[samples.key("b")].grid.waiting.is_empty()
}
