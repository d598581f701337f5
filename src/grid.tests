fn counts(shots: Size, defense: Size) -> Counts { Counts { shots, defense } }

// A grid at worker 0, for a key whose rows have all arrived.
fn settled(seen: Counts, limit: Limit, piece_limit: Limit? = none) -> Grid {
  var grid = Grid.new(0, limit, piece_limit else limit, seen)
  grid.reshape(estimate.sizes(seen, seen, seen))
  grid
}

fn Grid.shapes(self) -> List<Counts> { @waiting.map(each => each.sides()) }

test "a key at the limit stays whole and at home" {
  var grid = settled(counts(6, 4), 24)
  expect grid.shapes() == [counts(6, 4)]
  expect grid.lend(0, 1) is none
  expect grid.lend(0, 0) is not none
}

test "a key one pair over the limit is cut and may be spread" {
  var grid = settled(counts(6, 4), 23)
  expect grid.shapes() == [counts(3, 4), counts(3, 4)]
  expect grid.lend(0, 1) is not none
}

test "a key at the limit is cut to fit a smaller piece limit, and still stays at home" {
  var grid = settled(counts(6, 4), 24, piece_limit: 11)
  expect grid.shapes() == List.filled(4, counts(3, 2))
  expect grid.lend(0, 1) is none
  expect grid.lend(0, 0) is not none and not grid.divide(0)
}

test "a rectangle of just the piece limit stays whole" {
  expect settled(counts(6, 4), 100, piece_limit: 24).shapes() == [counts(6, 4)]
  expect settled(counts(6, 4), 23, piece_limit: 12).shapes() == [counts(3, 4), counts(3, 4)]
}

test "the grid turns when the other side proves to be the longer one" {
  tables = counts(100, 100)
  var grid = Grid.new(0, 40, 40, tables)
  grid.reshape(estimate.sizes(counts(4, 1), counts(25, 25), tables))
  expect grid.shapes() == [counts(8, 76), counts(71, 76)]
  grid.reshape(estimate.sizes(counts(4, 20), tables, tables))
  expect grid.shapes() == [counts(4, 10), counts(4, 10)]
}

test "a key that only looked heavy is put back together" {
  tables = counts(100, 100)
  var grid = Grid.new(0, 40, 40, tables)
  grid.reshape(estimate.sizes(counts(2, 2), counts(2, 2), tables))
  expect grid.is_heavy() and grid.waiting.size > 1
  grid.reshape(estimate.sizes(counts(5, 8), tables, tables))
  expect not grid.is_heavy() and grid.shapes() == [counts(5, 8)]
}

test "a wild early estimate makes few rectangles" {
  tables = counts(1_000_000, 1_000_000)
  var grid = Grid.new(0, 1, 1, tables)
  grid.reshape(estimate.sizes(counts(1, 1), counts(1, 1), tables))
  expect grid.waiting.size <= 41
}

// A sliver copies many rows for few pairs, which is the harm that cutting the longer side prevents.
test "no rectangle is a sliver, unless the key's whole one is that thin" {
  limit = each(1, 7, 30, 100)
  for shots in 1..30 {
    for defense in 1..30 {
      for shape in settled(counts(shots, defense), limit).shapes() {
        expect shape.shots == shots or shape.defense <= 2 * shape.shots + 1
        expect shape.defense == defense or shape.shots <= 2 * shape.defense + 1
      }
    }
  }
}

test "a result is accepted once" {
  var grid = settled(counts(2, 2), 4)
  lease = grid.lend(7, 0)
  expect not grid.is_finished()
  expect grid.accept(7) == lease
  expect grid.accept(7) is none
  expect grid.is_finished()
}

test "neither a light key's rectangle nor a single pair is divided" {
  var light = settled(counts(2, 2), 4), tiny = settled(counts(2, 2), 1)
  expect light.lend(0, 0) is not none and not light.divide(0)
  expect tiny.lend(0, 0) is not none and not tiny.divide(0)
}

type Few = Int where 0 <= it <= 5
type SmallLimit = Int where 1 <= it <= 30

type Step =
  | arrive(mine: (Few, Few), others: (Few, Few))
  | lend
  | accept(Few)
  | take_back(Few)
  | divide(Few)

type Steps = List<Step> where it.size <= 20

test "any history ends with each pair done once, within both limits" (
  steps: Steps,
  limit: SmallLimit,
  chosen: SmallLimit,
) {
  piece_limit = min(chosen, limit)
  var tables = rectangle.no_rows
  for step in steps {
    if step is :arrive(mine, others) {
      tables = tables.plus(counts(mine.0 + others.0, mine.1 + others.1))
    }
  }

  var grid = Grid.new(0, limit, piece_limit, tables)
  var seen = rectangle.no_rows, scanned = seen, next = 0
  for step in steps {
    match step {
      :arrive(mine, others) => {
        seen = seen.plus(counts(mine.0, mine.1))
        scanned = scanned.plus(counts(mine.0 + others.0, mine.1 + others.1))
        grid.reshape(estimate.sizes(seen, scanned, tables))
      }
      :lend => if grid.lend(next, 1) is not none { next += 1 }
      :accept(number) => _ = grid.accept(number)
      :take_back(number) => if grid.running.has(number) { grid.take_back(number) }
      :divide(number) => if grid.running.has(number) { _ = grid.divide(number) }
    }
  }

  while grid.lend(next, 0) is not none { next += 1 }
  for number in 0..next { _ = grid.accept(number) }

  expect grid.is_finished()
  expect grid.done.all(lease => lease.rectangle.pairs() <= piece_limit)
  expect grid.done.sum(lease => lease.rectangle.pairs()) == seen.shots * seen.defense
  for shot in 0..seen.shots {
    for defense in 0..seen.defense {
      expect grid.done.count(lease => lease.rectangle.has(Cell { shot, defense })) == 1
    }
  }
}
