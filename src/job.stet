// Compares the rows of one rectangle, a little at a time, and keeps the pairs that fit the window.
import ./table_rows { Pair, Rows }
import ./window { Window }

pub type Job {
  pub readonly rows: Rows,
  pub readonly window: Window?,
  pub readonly compared: Int = 0,
  pub readonly pairs: List<Pair> = [],
}
  // It has compared the rectangle's first cells, and holds just those of them that fit.
  claim 0 <= @compared <= @rows.shots.size * @rows.defense.size
  claim @pairs == first_pairs(@rows, @compared).filter(pair => pair.fits(@window))

// The first so many pairs of some rows, shot by shot, with none skipped or repeated.
pub spec fn first_pairs(rows: Rows, count: Int) -> [Pair] {
  decreases count

  claim if 0 <= count <= rows.shots.size * rows.defense.size { result.size == count }
  claim every at, pair in result {
    pair.shot == rows.shots[at / rows.defense.size]
      and pair.defense == rows.defense[at % rows.defense.size]
  }

  width = rows.defense.size
  if count <= 0 or count > rows.shots.size * width { return [] }
  last = Pair { shot: rows.shots[(count - 1) / width], defense: rows.defense[(count - 1) % width] }
  first_pairs(rows, count - 1) + [last]
}

pub spec fn all_pairs(rows: Rows) -> [Pair] {
  first_pairs(rows, rows.shots.size * rows.defense.size)
}

// What's left of a job once it's done.
pub data Output { compared: Int, pairs: List<Pair> }

// Whether all the pairs of these rows were compared, and just those that fit were kept.
pub spec fn Output.is_from(self, rows: Rows, within: Window?) -> Bool {
  @compared == rows.shots.size * rows.defense.size
    and @pairs == all_pairs(rows).filter(pair => pair.fits(within))
}

pub fn Job.new(take rows: Rows, within: Window?) -> Job { Job { rows, window: within } }

pub fn Job.pairs_left(self) -> Int {
  claim result == @rows.shots.size * @rows.defense.size - @compared

  @rows.counts().pairs() - @compared
}

// Compares up to `budget` more pairs, and returns how many it compared.
pub fn Job.advance(edit self, budget: Size) -> Int {
  claim result == min(budget, (old self).pairs_left())
  claim @compared == old @compared + result and @rows == old @rows and @window == old @window

  count = min(budget, @pairs_left())
  width = @rows.defense.size
  for at in @compared..@compared + count {
    invariant @pairs == first_pairs(@rows, at).filter(pair => pair.fits(@window))

    shot = @rows.shots[at / width]
    defense = @rows.defense[at % width]
    if @window is some(within) and not within.admits(shot.window_value, defense.window_value) {
      continue
    }

    @pairs.push(Pair { shot, defense })
  }

  @compared += count
  count
}
