test "a key's share of the rows read is scaled up to the whole table" {
  result = sizes(
    Counts { shots: 30, defense: 1 },
    Counts { shots: 100, defense: 3 },
    Counts { shots: 1000, defense: 10 },
  )
  expect result.estimate == Counts { shots: 300, defense: 3 }
  expect result.ceiling == Counts { shots: 930, defense: 8 }
}

test "before any row is read, nothing is expected and anything is possible" {
  tables = Counts { shots: 5, defense: 7 }
  expect unknown(tables) == Sizes { seen: no_rows, estimate: no_rows, ceiling: tables }
}
