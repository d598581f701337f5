// Words the events of a run, for --trace.
import printf
import ./grid { Lease }
import ./protocol { Event, Outbox, Tick }

// A line for each thing that a worker did at this tick, apart from plain joining.
pub fn lines(now: Tick, out: Outbox) -> List<Text> {
  out.events.filter_map(describe).map(words => {
    "tick {now}: worker {out.worker} {printf.replace_control_chars(words)}"
  })
}

fn describe(event: Event) -> Text? {
  match event {
    :reshaped(key, estimate, waiting) => {
      "expects {key.label()} to be {estimate.shots} x {estimate.defense}, "
        + "and reshapes what's waiting into {waiting.with_noun("rectangle", "rectangles")}"
    }
    :lent(key, lease, _) => "lends {key.label()} {place(lease)} to worker {lease.worker}"
    :accepted(key, lease) => "accepts {key.label()} {place(lease)} from worker {lease.worker}"
    :reassigned(key, lease) =>
      "takes {key.label()} {place(lease)} from silent worker {lease.worker}"
    :divided(key, lease) => "divides {key.label()} {place(lease)} of slow worker {lease.worker}"
    :crashed => "crashes"
    :restarted => "restarts"
    :slowed => "slows down"
    :compared(_) => none
  }
}

fn place(lease: Lease) -> Text {
  shots = lease.rectangle.shots
  defense = lease.rectangle.defense
  "[{shots.start}..{shots.end} x {defense.start}..{defense.end}]"
}
