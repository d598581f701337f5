import ./protocol { Event }
import ./samples

// The only worker of a cluster, which has both tables of a key with one pair.
fn lone_machine() -> Machine {
  input = samples.rows("a", "a")
  Machine { worker: Worker.new(0, samples.cluster(1, 4, input), input) }
}

fn Machine.outbox_at(edit self, now: Tick, letters: [Letter] = []) -> Outbox {
  var out = Outbox { worker: 0 }
  @step(letters, now, edit out, proof_only(letters))
  out
}

fn Machine.crash(edit self, at: Tick, ticks: Tick) {
  var out = Outbox { worker: 0 }
  @suffer(Mishap { kind: :crash, worker: 0, at, ticks }, edit out)
}

test "a short crash during a long one doesn't end it early" {
  var machine = lone_machine()
  machine.crash(0, 10)
  machine.crash(0, 2)
  for now in 0..10 { expect machine.outbox_at(now) == Outbox { worker: 0 } }
  expect machine.outbox_at(10).events == [:restarted]
}

// If it didn't, the tests of crashes would say nothing about a home's recovery.
test "a crash makes a home forget how long a worker has been silent" {
  var machine = lone_machine(), events = List<Event>()
  batches = machine.outbox_at(0).letters
  expect machine.outbox_at(1, batches).events.any(event => event is :lent(..))

  has_crashed = each(false, true)
  if has_crashed { machine.crash(2, 10) }
  for now in 2..=18 { events.extend(machine.outbox_at(now).events) }
  expect events.any(event => event is :reassigned(..)) == not has_crashed
}
