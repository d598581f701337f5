// The ledger of one key's pairs: which rectangles are waiting, which are lent to a worker, and
// which are done. Every change to it is here, so that its claims hold whatever the network does.
import ./estimate { Sizes }
import ./rectangle { Cell, Counts, Rectangle }

pub type WorkerId = Size

// A number of pairs. A grid has two of these: its `limit` decides whether the key is spread, and
// its `piece_limit` decides how small its rectangles are cut.
pub type Limit = Int where it >= 1

// One attempt to have a worker join a rectangle. Its number is never used again.
pub data Lease { number: Int, worker: WorkerId, rectangle: Rectangle }

pub type Grid {
  pub readonly home: WorkerId,
  pub readonly limit: Limit,        // the key is spread if it's expected to have more pairs
  pub readonly piece_limit: Limit,  // the most pairs in a rectangle, even one that stays at home
  pub readonly sizes: Sizes,
  pub readonly waiting: List<Rectangle>,
  pub readonly running: Map<Int, Lease> = Map(),
  pub readonly done: List<Lease> = [],
}
  // Each pair that the key may yet have is in exactly one rectangle, and no other pair is.
  claim every cell: Cell {
    holders(@waiting, cell) + leases_of(@running.values(), cell) + leases_of(@done, cell)
      == Int(@sizes.ceiling.has(cell))
  }
  // No work is started before all of its rows have arrived.
  claim every _, lease in @running { lease.rectangle.is_within(@sizes.seen) }
  claim every lease in @done { lease.rectangle.is_within(@sizes.seen) }
  // Nobody is ever lent more pairs at once than either limit.
  claim @piece_limit <= @limit
  claim every area in @waiting { fits(area, @sizes, @piece_limit) }
  claim every _, lease in @running { lease.rectangle.pairs_within(@sizes.seen) <= @piece_limit }
  claim every lease in @done { lease.rectangle.pairs_within(@sizes.seen) <= @piece_limit }

spec fn holders(rectangles: [Rectangle], cell: Cell) -> Int {
  rectangles.count(each => each.has(cell))
}

pub spec fn leases_of(leases: [Lease], cell: Cell) -> Int {
  leases.count(lease => lease.rectangle.has(cell))
}

spec fn exceeds(rows: Counts, pairs: Int) -> Bool { rows.shots * rows.defense > pairs }

// Whether a rectangle needs no more cuts for now.
spec fn fits(area: Rectangle, sizes: Sizes, piece_limit: Int) -> Bool {
  area.pairs_within(sizes.seen) == 0 or area.pairs_within(sizes.estimate) <= piece_limit
}

// Whether `area` is `whole`, or comes from it by a series of cuts, each across the longer side of
// a rectangle that was expected to exceed the piece limit.
spec fn is_cut_from(area: Rectangle, whole: Rectangle, expected: Counts, piece_limit: Int) -> Bool {
  decreases whole.shots.end - whole.shots.start + whole.defense.end - whole.defense.start

  area == whole
    or (whole.pairs_within(expected) > piece_limit
      and whole.cut(expected) is some((first, second))
      and (is_cut_from(area, first, expected, piece_limit)
        or is_cut_from(area, second, expected, piece_limit)))
}

// Whether it has these settings, and hasn't counted a row or made a lease.
pub spec fn Grid.is_blank(self, home: WorkerId, limit: Limit, piece_limit: Limit) -> Bool {
  @home == home
    and @limit == limit
    and @piece_limit == piece_limit
    and @sizes.seen == rectangle.no_rows
    and @running.is_empty()
    and @done.is_empty()
}

pub fn Grid.new(home: WorkerId, limit: Limit, piece_limit: Limit, tables: Counts) -> Grid {
  require piece_limit <= limit

  claim result.is_blank(home, limit, piece_limit) and result.waiting.size <= 1

  var waiting = List<Rectangle>()
  if rectangle.covering(tables) is some(whole) { waiting.push(whole) }
  Grid { home, limit, piece_limit, sizes: estimate.unknown(tables), waiting }
}

pub fn Grid.is_heavy(self) -> Bool { @sizes.estimate.pairs() > @limit }

pub fn Grid.needs_cutting(self) -> Bool { needs_cutting(@sizes, @piece_limit) }

// This takes just the fields, since `reshape` asks it while the grid's claims don't hold.
fn needs_cutting(sizes: Sizes, piece_limit: Limit) -> Bool { sizes.estimate.pairs() > piece_limit }

pub fn Grid.is_finished(self) -> Bool {
  // In a finished grid, each of the key's pairs is in exactly one accepted result.
  claim if result {
    every cell: Cell { leases_of(@done, cell) == Int(@sizes.seen.has(cell)) }
  }

  @sizes.seen == @sizes.ceiling and @waiting.is_empty() and @running.is_empty()
}

// Redraws the waiting rectangles for new sizes. None of their rows has been copied yet, so their
// old cuts are undone and made afresh. Rectangles that are running or done stay as they are.
pub fn Grid.reshape(edit self, sizes: Sizes) {
  require @sizes.seen.is_within(sizes.seen), sizes.ceiling.is_within(@sizes.ceiling)

  claim @sizes == sizes and @done == old @done and identical(@running, old @running)

  // Nothing is cut unless the estimate is too large for one rectangle.
  claim exceeds(sizes.estimate, @piece_limit) or @waiting.size <= (old @waiting).size

  // Merging cuts nothing, and each cut after that is across the longer side.
  claim every area in @waiting {
    any whole in merge_neighbors(old @waiting, sizes.ceiling) {
      is_cut_from(area, whole, sizes.estimate, @piece_limit)
    }
  }

  wholes = merge_neighbors(@waiting, sizes.ceiling)
  @sizes = sizes
  @waiting = if needs_cutting(sizes, @piece_limit) {
    cut_all(wholes, sizes, @piece_limit)
  } else {
    wholes
  }
}

// Drops what lies beyond the ceiling, and merges what's left. Cutting leaves two halves next to
// each other in the list, so only neighbors in the list are tried.
fn merge_neighbors(rectangles: [Rectangle], ceiling: Counts) -> List<Rectangle> {
  claim result.size <= rectangles.size
  claim every cell: Cell {
    holders(result, cell) == if ceiling.has(cell) { holders(rectangles, cell) } else { 0 }
  }

  // No rectangle is split.
  claim every each in rectangles { is_kept_whole(each, ceiling, result) }

  var wholes = List<Rectangle>()
  for at, next in rectangles {
    invariant every each in rectangles[..at] { is_kept_whole(each, ceiling, wholes) }
    invariant every cell: Cell {
      holders(wholes, cell) == if ceiling.has(cell) { holders(rectangles[..at], cell) } else { 0 }
    }

    var whole = next.clipped(ceiling) else continue
    while wholes.last() is some(last) and last.merged(whole) is some(larger) {
      invariant every cell: Cell {
        holders(wholes, cell) + Int(whole.has(cell))
          == if ceiling.has(cell) { holders(rectangles[..at + 1], cell) } else { 0 }
      }

      whole = larger
      _ = wholes.pop()
    }

    wholes.push(whole)
  }

  wholes
}

spec fn is_kept_whole(area: Rectangle, ceiling: Counts, wholes: [Rectangle]) -> Bool {
  if area.clipped(ceiling) is some(part) {
    any whole in wholes { whole.contains(part) }
  }
}

fn cut_all(wholes: [Rectangle], sizes: Sizes, piece_limit: Limit) -> List<Rectangle> {
  claim every cell: Cell { holders(result, cell) == holders(wholes, cell) }
  claim every area in result { fits(area, sizes, piece_limit) }
  claim every area in result {
    any whole in wholes { is_cut_from(area, whole, sizes.estimate, piece_limit) }
  }

  var areas = List<Rectangle>()
  for whole in wholes { cut_to_fit(whole, sizes, piece_limit, edit areas) }
  areas
}

// Halves a rectangle until none of the results is expected to exceed the piece limit. One that no
// pair has arrived in is left whole for now, since an early estimate can be far too high.
fn cut_to_fit(whole: Rectangle, sizes: Sizes, piece_limit: Limit, edit areas: List<Rectangle>) {
  claim every cell: Cell {
    holders(areas, cell) == holders(old areas, cell) + Int(whole.has(cell))
  }

  claim (old areas).is_prefix_of(areas)
  claim every at in (old areas).size..areas.size {
    fits(areas[at], sizes, piece_limit)
      and is_cut_from(areas[at], whole, sizes.estimate, piece_limit)
  }

  is_too_large = whole.clipped(sizes.estimate) is some(expected) and expected.pairs() > piece_limit
  has_arrivals = whole.clipped(sizes.seen) is not none
  if is_too_large and has_arrivals and whole.cut(sizes.estimate) is some((first, second)) {
    cut_to_fit(first, sizes, piece_limit, edit areas)
    cut_to_fit(second, sizes, piece_limit, edit areas)
  } else {
    areas.push(whole)
  }
}

// Lends a rectangle whose rows have all arrived, if there is one and this worker may have it.
pub fn Grid.lend(edit self, number: Int, worker: WorkerId) -> Lease? {
  require not @running.has(number)

  // Pairs leave their home only if their estimated count exceeds the limit.
  claim (result is not none)
    == ((worker == @home or exceeds(@sizes.estimate, @limit))
      and (old @waiting).any(each => each.is_within(@sizes.seen)))
  claim @running.get(number) == result
  claim if result is some(lease) { lease.worker == worker and lease.number == number }

  // Lending cuts nothing.
  claim if result is some(lease) {
    any at, area in old @waiting {
      area == lease.rectangle and @waiting == (old @waiting).without(at)
    }
  } else {
    identical(self, old self)
  }

  if worker != @home and not @is_heavy() { return none }
  at = try @waiting.find_last_where(each => each.is_within(@sizes.seen))
  lease = Lease { number, worker, rectangle: @waiting.remove(at) }
  @running[number] = lease
  lease
}

// Accepts a lease's result. Returns none if it was already accepted, or was taken back.
pub fn Grid.accept(edit self, number: Int) -> Lease? {
  claim result == (old @running).get(number) and not @running.has(number)
  claim @waiting == old @waiting
  claim @done == if result is some(lease) { old @done + [lease] } else { old @done }

  lease = try @running.swap_remove(number)
  @done.push(lease)
  lease
}

// Ends a lease without a result, so that its rectangle can be lent again.
pub fn Grid.take_back(edit self, number: Int) {
  require @running.has(number)

  claim not @running.has(number) and @done == old @done
  claim @waiting == old @waiting + [(old @running)[number].rectangle]

  lease = @running.swap_remove(number) else panic("the lease is running")
  @waiting.push(lease.rectangle)
}

// Ends a lease without a result, and cuts its rectangle in two. Returns false, and leaves the lease
// running, if the key isn't heavy or the rectangle is a single pair.
pub fn Grid.divide(edit self, number: Int) -> Bool {
  require @running.has(number)

  claim @done == old @done
  claim result
    == (exceeds(@sizes.estimate, @limit)
      and (old @running)[number].rectangle.pairs_within(@sizes.seen) >= 2)
  claim if result {
    not @running.has(number)
      and (old @running)[number].rectangle.cut(@sizes.estimate) is some((first, second))
      and @waiting == old @waiting + [first, second]
  } else {
    identical(self, old self)
  }

  if not @is_heavy() { return false }
  (first, second) = @running[number].rectangle.cut(@sizes.estimate) else return false
  _ = @running.swap_remove(number)
  @waiting.push(first)
  @waiting.push(second)
  true
}
