// A simulated network, which delays, loses and repeats letters. A seed fixes all of its choices.
import random
import ./protocol { Delay, Letter, Tick }

pub type Percent = Int where 0 <= it <= 100

// A network that lost everything would never let the join end.
pub type LossPercent = Int where 0 <= it <= 99

pub data Unreliability { loss: LossPercent = 0, repeats: Percent = 0 }

// A worker's letters to itself don't cross the network, and aren't counted.
pub data Traffic { sent: Int = 0, lost: Int = 0, repeated: Int = 0 }

pub type Network {
  delay: Delay,
  unreliability: Unreliability,
  rng: random.Rng,
  arrivals: Map<Tick, List<Letter>> = Map(),
  pub readonly traffic: Traffic = Traffic {},
}

// A repeat can come this many times as late as a letter can, long after its sender has moved on.
const repeat_lateness = 20

pub fn Network.new(delay: Delay, unreliability: Unreliability, take rng: random.Rng) -> Network {
  Network { delay, unreliability, rng }
}

pub fn Network.send(edit self, take letter: Letter, now: Tick) {
  if letter.from == letter.to {
    @schedule(letter, now + 1)
    return
  }

  @traffic.sent += 1
  if @rng.below(100) < @unreliability.loss {
    @traffic.lost += 1
    return
  }

  if @rng.below(100) < @unreliability.repeats {
    @traffic.repeated += 1
    @schedule(letter, now + @rng.between(1, Int(@delay) * repeat_lateness))
  }

  @schedule(letter, now + @rng.between(1, @delay))
}

fn Network.schedule(edit self, take letter: Letter, at: Tick) {
  @arrivals.get_or_insert(at, []).push(letter)
}

// Removes and returns the letters that arrive at this tick.
pub fn Network.deliver(edit self, now: Tick) -> List<Letter> { @arrivals.swap_remove(now) else [] }
