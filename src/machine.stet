// The simulated machine that a worker runs on, and what can go wrong with it.
import ./grid { WorkerId }
import ./protocol { Letter, Outbox, Tick }
import ./worker { Worker }

pub type MishapKind = crash

pub data Mishap { kind: MishapKind, worker: WorkerId, at: Tick, ticks: Tick }

pub data Machine { worker: Worker, down_until: Tick? = none }

pub fn Machine.is_finished(self) -> Bool { @down_until is none and @worker.home.is_finished() }

pub fn Machine.suffer(edit self, mishap: Mishap, edit out: Outbox) {
  end = mishap.at + mishap.ticks
  match mishap.kind {
    :crash => {
      @down_until = max(end, @down_until else end)
      out.note(:crashed)
    }
  }
}

// A machine that's down misses its letters.
pub fn Machine.step(edit self, letters: [Letter], now: Tick, edit out: Outbox) {
  if @down_until is some(end) {
    if now < end { return }
    @down_until = none
    @worker.restart(now)
    out.note(:restarted)
  }

  for letter in letters { @worker.receive(letter, now, edit out) }
  @worker.tick(now, edit out)
  @worker.work(now, edit out)
}
