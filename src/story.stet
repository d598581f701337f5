// Words the events of a run, for --trace.
import printf
import ./grid { Lease }
import ./protocol { Event, Outbox, Tick }

// A line for each thing that a worker did at this tick, apart from plain joining.
pub fn lines(now: Tick, out: Outbox) -> List<Text> {
  out.events.filter_map(describe).map(words => {
    "tick {now}: worker {out.worker} {printf.replace_control_chars(words)}"
  })
}

fn describe(event: Event) -> Text? {
  match event {
    :reshaped(player, estimate, waiting) => {
      "expects {player} to be {estimate.shots} x {estimate.defense}, "
        + "and reshapes what's waiting into {waiting.with_noun("rectangle", "rectangles")}"
    }
    :lent(player, lease, _) => "lends {player} {place(lease)} to worker {lease.worker}"
    :accepted(player, lease) => "accepts {player} {place(lease)} from worker {lease.worker}"
    :reassigned(player, lease) => "takes {player} {place(lease)} from silent worker {lease.worker}"
    :divided(player, lease) => "divides {player} {place(lease)} of slow worker {lease.worker}"
    :crashed => "crashes"
    :restarted => "restarts"
    :slowed => "slows down"
    :joined(_) => none
  }
}

fn place(lease: Lease) -> Text {
  shots = lease.rectangle.shots
  defense = lease.rectangle.defense
  "[{shots.start}..{shots.end} x {defense.start}..{defense.end}]"
}
