// The geometry of one key's pairs. Number the key's shots along one side and the defensive
// events along the other, and each pair is a cell.

// The pair of a key's nth shot and mth defensive event, counting from 0.
pub data Cell { shot: Int, defense: Int }

// A number of rows from each table.
pub data Counts { shots: Size, defense: Size }

pub const no_rows = Counts { shots: 0, defense: 0 }

pub fn Counts.pairs(self) -> Int { @shots * @defense }
pub fn Counts.rows(self) -> Int { @shots + @defense }

pub fn Counts.plus(self, other: Counts) -> Counts {
  Counts { shots: @shots + other.shots, defense: @defense + other.defense }
}

pub fn Counts.is_within(self, other: Counts) -> Bool {
  @shots <= other.shots and @defense <= other.defense
}

// Whether a key with this many rows has this pair.
pub fn Counts.has(self, cell: Cell) -> Bool {
  0 <= cell.shot < @shots and 0 <= cell.defense < @defense
}

// The positions from `start` up to `end`, which is left out.
pub data Span { start: Size, end: Size } where start < end

pub fn Span.length(self) -> Size { @end - @start }

pub data Rectangle { shots: Span, defense: Span }

// Returns the rectangle of all the pairs of so many rows, or none if they have no pairs.
pub fn covering(counts: Counts) -> Rectangle? {
  if counts.shots == 0 or counts.defense == 0 { return none }
  Rectangle {
    shots: Span { start: 0, end: counts.shots },
    defense: Span { start: 0, end: counts.defense },
  }
}

pub fn Rectangle.has(self, cell: Cell) -> Bool {
  @shots.start <= cell.shot < @shots.end and @defense.start <= cell.defense < @defense.end
}

pub fn Rectangle.sides(self) -> Counts {
  Counts { shots: @shots.length(), defense: @defense.length() }
}

pub fn Rectangle.pairs(self) -> Int { @sides().pairs() }

pub fn Rectangle.is_within(self, counts: Counts) -> Bool {
  @shots.end <= counts.shots and @defense.end <= counts.defense
}

pub spec fn Rectangle.contains(self, part: Rectangle) -> Bool {
  @shots.start <= part.shots.start
    and part.shots.end <= @shots.end
    and @defense.start <= part.defense.start
    and part.defense.end <= @defense.end
}

// The pairs that it would have if the key had only so many rows.
pub spec fn Rectangle.pairs_within(self, counts: Counts) -> Int {
  max(min(@shots.end, counts.shots) - @shots.start, 0)
    * max(min(@defense.end, counts.defense) - @defense.start, 0)
}

// Returns the part that would be left if the key had only so many rows.
pub fn Rectangle.clipped(self, counts: Counts) -> Rectangle? {
  claim every cell: Cell {
    (result is some(part) and part.has(cell)) == (@has(cell) and counts.has(cell))
  }

  if @shots.start >= counts.shots or @defense.start >= counts.defense { return none }
  Rectangle {
    shots: Span { start: @shots.start, end: min(@shots.end, counts.shots) },
    defense: Span { start: @defense.start, end: min(@defense.end, counts.defense) },
  }
}

// Cuts the rectangle in half across its longer side, or across the shots if it's square. A
// rectangle at the edge of a grid reaches past the estimate, in case more rows come, so the sides
// are measured within the estimate. Returns none if that leaves fewer than two pairs.
pub fn Rectangle.cut(self, estimate: Counts) -> (Rectangle, Rectangle)? {
  // No pair is lost, added or in both halves.
  claim if result is some((first, second)) {
    every cell: Cell {
      Int(first.has(cell)) + Int(second.has(cell)) == Int(@has(cell))
    }
  }

  // The longer side is halved, and the shorter one is left whole.
  spec shots = min(@shots.end, estimate.shots) - @shots.start
  spec defense = min(@defense.end, estimate.defense) - @defense.start
  claim (result is not none) == (min(shots, defense) >= 1 and max(shots, defense) >= 2)
  claim if result is some((first, second)) {
    if shots >= defense {
      first.shots.length() == shots / 2 and first.defense == @defense and second.defense == @defense
    } else {
      first.defense.length() == defense / 2 and first.shots == @shots and second.shots == @shots
    }
  }

  sides = (try @clipped(estimate)).sides()
  if max(sides.shots, sides.defense) < 2 { return none }
  if sides.shots >= sides.defense {
    (first, second) = @shots.split(sides.shots / 2)
    (Rectangle { ..self, shots: first }, Rectangle { ..self, shots: second })
  } else {
    (first, second) = @defense.split(sides.defense / 2)
    (Rectangle { ..self, defense: first }, Rectangle { ..self, defense: second })
  }
}

fn Span.split(self, length: Size) -> (Span, Span) {
  middle = @start + length
  (Span { start: @start, end: middle }, Span { start: middle, end: @end })
}

// Undoes a cut. Returns none unless `next` continues this rectangle along a whole side.
pub fn Rectangle.merged(self, next: Rectangle) -> Rectangle? {
  claim if result is some(whole) {
    every cell: Cell {
      Int(whole.has(cell)) == Int(@has(cell)) + Int(next.has(cell))
    }
  }

  if @defense == next.defense and @shots.end == next.shots.start {
    Rectangle { ..self, shots: Span { start: @shots.start, end: next.shots.end } }
  } else if @shots == next.shots and @defense.end == next.defense.start {
    Rectangle { ..self, defense: Span { start: @defense.start, end: next.defense.end } }
  } else {
    none
  }
}
