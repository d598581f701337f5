fn between(first_shot: Size, shot_end: Size, first_event: Size, event_end: Size) -> Rectangle {
  Rectangle {
    shots: Span { start: first_shot, end: shot_end },
    defense: Span { start: first_event, end: event_end },
  }
}

const plenty = Counts { shots: 1000, defense: 1000 }

test "a rectangle is cut across its longer side" {
  expect between(0, 9, 0, 4).cut(plenty) == (between(0, 4, 0, 4), between(4, 9, 0, 4))
  expect between(2, 5, 10, 20).cut(plenty) == (between(2, 5, 10, 15), between(2, 5, 15, 20))
}

test "a square is cut across its shots, and a single pair isn't cut" {
  expect between(0, 2, 0, 2).cut(plenty) == (between(0, 1, 0, 2), between(1, 2, 0, 2))
  expect between(3, 4, 7, 8).cut(plenty) is none
}

test "sides are measured within the estimate" {
  estimate = Counts { shots: 4, defense: 10 }
  expect between(0, 900, 0, 50).cut(estimate) == (between(0, 900, 0, 5), between(0, 900, 5, 50))
  expect between(4, 900, 0, 50).cut(estimate) is none
}

test "merging undoes a cut" (whole: Rectangle, estimate: Counts) {
  if whole.cut(estimate) is some((first, second)) { expect first.merged(second) == whole }
}

test "rectangles that share only part of a side aren't merged" {
  expect between(0, 2, 0, 4).merged(between(2, 4, 0, 3)) is none
  expect between(0, 2, 0, 4).merged(between(3, 4, 0, 4)) is none
}
