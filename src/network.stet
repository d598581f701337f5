// A simulated network, which delays, loses and repeats letters. A seed fixes all of its choices.
import random
import ./protocol { Delay, Letter, Tick }

pub type Percent = Int where 0 <= it <= 100

// A network that lost everything would never let the join end.
pub type LossPercent = Int where 0 <= it <= 99

pub data Unreliability { loss: LossPercent = 0, repeats: Percent = 0 }

// A worker's letters to itself don't cross the network, and aren't counted.
pub data Traffic { sent: Int = 0, lost: Int = 0, repeated: Int = 0 }

pub type Network {
  delay: Delay,
  unreliability: Unreliability,
  rng: random.Rng,
  arrivals: Map<Tick, List<Letter>> = Map(),
  pub readonly traffic: Traffic = Traffic {},
  // For proofs: every letter that it was ever given.
  pub readonly posted: ProofOnly<List<Letter>> = proof_only([]),
}
  // It never alters a letter, or makes one up.
  claim every _, letters in @arrivals {
    every letter in letters { @posted.has(letter) }
  }
  claim @traffic.sent == @posted.count(letter => letter.from != letter.to)

spec fn Network.in_flight(self) -> Int { @arrivals.values().sum(letters => letters.size) }

// A repeat can come this many times as late as a letter can, long after its sender has moved on.
const repeat_lateness = 20

pub fn Network.new(delay: Delay, unreliability: Unreliability, take rng: random.Rng) -> Network {
  Network { delay, unreliability, rng }
}

pub fn Network.send(edit self, take letter: Letter, now: Tick) {
  claim @posted == old @posted + [old letter]

  // A letter is counted as lost if it won't arrive, and as repeated if it will arrive twice.
  claim @traffic.lost - old @traffic.lost == Int(@in_flight() == (old self).in_flight())
  claim @traffic.repeated - old @traffic.repeated == Int(@in_flight() == (old self).in_flight() + 2)

  @posted = proof_only(@posted + [letter])
  if letter.from == letter.to {
    @schedule(letter, now + 1)
    return
  }

  @traffic.sent += 1
  if @rng.below(100) < @unreliability.loss {
    @traffic.lost += 1
    return
  }

  if @rng.below(100) < @unreliability.repeats {
    @traffic.repeated += 1
    @schedule(letter, now + @rng.between(1, @delay * repeat_lateness))
  }

  @schedule(letter, now + @rng.between(1, @delay))
}

pub fn Network.send_all(edit self, take letters: List<Letter>, now: Tick) {
  claim @posted == old @posted + old letters

  for letter in take letters { @send(letter, now) }
}

fn Network.schedule(edit self, take letter: Letter, at: Tick) {
  proved require @posted.has(letter)

  @arrivals.get_or_insert(at, []).push(letter)
}

// Removes and returns the letters that arrive at this tick.
pub fn Network.deliver(edit self, now: Tick) -> List<Letter> {
  claim every letter in result { @posted.has(letter) }

  @arrivals.swap_remove(now) else []
}
