// Pairs up the rows of one rectangle, a little at a time.
import ./tables { Pair, Rows }

pub type Job { pub readonly rows: Rows, pub readonly pairs: List<Pair> = [] }
  // The pairs so far are the rectangle's first cells, shot by shot, with none skipped or repeated.
  claim @pairs.size <= @rows.shots.size * @rows.defense.size
  claim every at, pair in @pairs {
    pair.shot == @rows.shots[at / @rows.defense.size]
      and pair.defense == @rows.defense[at % @rows.defense.size]
  }

// Whether these are all the pairs of some rows, shot by shot, with none skipped or repeated.
pub spec fn are_pairs_of(pairs: [Pair], rows: Rows) -> Bool {
  pairs.size == rows.shots.size * rows.defense.size and every at, pair in pairs {
    pair.shot == rows.shots[at / rows.defense.size]
      and pair.defense == rows.defense[at % rows.defense.size]
  }
}

pub fn Job.new(take rows: Rows) -> Job { Job { rows } }

pub fn Job.pairs_left(self) -> Int {
  claim result == @rows.shots.size * @rows.defense.size - @pairs.size

  @rows.counts().pairs() - @pairs.size
}

// Makes up to `budget` more pairs, and returns how many it made.
pub fn Job.advance(edit self, budget: Size) -> Int {
  claim result == min(budget, (old self).pairs_left())
  claim @pairs.size == (old @pairs).size + result and @rows == old @rows

  count = min(budget, @pairs_left())
  width = @rows.defense.size
  for at in @pairs.size..@pairs.size + count {
    @pairs.push(Pair { shot: @rows.shots[at / width], defense: @rows.defense[at % width] })
  }

  count
}
