// The simulated machine that a worker runs on, and what can go wrong with it.
import ./grid { WorkerId }
import ./protocol { Letter, Outbox, Tick }
import ./worker { Worker }

pub type MishapKind = crash | slowdown

// A slow machine takes one turn at its work in this many ticks, but answers letters as usual.
const slowness = 8

pub data Mishap { kind: MishapKind, worker: WorkerId, at: Tick, ticks: Tick }

pub data Machine { worker: Worker, down_until: Tick? = none, slow_until: Tick = 0 }

pub fn Machine.is_finished(self) -> Bool { @down_until is none and @worker.home.is_finished() }

pub fn Machine.suffer(edit self, mishap: Mishap, edit out: Outbox) {
  end = mishap.at + mishap.ticks
  match mishap.kind {
    :crash => {
      @down_until = max(end, @down_until else end)
      out.note(:crashed)
    }
    :slowdown => {
      @slow_until = max(end, @slow_until)
      out.note(:slowed)
    }
  }
}

// A machine that's down misses its letters.
pub fn Machine.step(
  edit self,
  letters: [Letter],
  now: Tick,
  edit out: Outbox,
  posted: ProofOnly<List<Letter>>,
) {
  proved require @worker.has_rows_only_from(posted),
    every letter in letters { letter.to == @worker.home.roster.home and posted.has(letter) }

  claim @worker.has_rows_only_from(posted)
  claim @worker.carries_on(old @worker, out, old out)

  if @down_until is some(end) {
    if now < end { return }
    @down_until = none
    @worker.restart(now)
    out.note(:restarted)
  }

  for letter in letters {
    invariant @worker.has_rows_only_from(posted)
    invariant @worker.carries_on(old @worker, out, old out)

    @worker.receive(letter, now, edit out)
  }

  @worker.tick(now, edit out)
  if now >= @slow_until or now % slowness == 0 { @worker.work(now, edit out) }
}
