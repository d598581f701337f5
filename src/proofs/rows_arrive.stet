// Why a settled home has all of its rows. The chunks that it has stored don't overlap, so if their
// sizes add up to a table's, they are the whole of that table.
part of world

// Once a home is settled, it has each input row of its own keys once, and no other row.
proof fn World.rows_arrive_once(self, home: Int, row: Frozen<Row>) {
  require 0 <= home < @machines.size, @rosters()[home].is_settled()

  spec groups = @rosters()[home].groups
  spec belongs = @cluster.home_of(row.key) == home
  claim copies(row, shots_of(row.key, groups))
    == if belongs { copies(row, @input.shots) } else { 0 }
  claim copies(row, defense_of(row.key, groups))
    == if belongs { copies(row, @input.defense) } else { 0 }

  stored = @rosters()[home].stored
  @batches_are_true(home)

  // A home is settled when the chunks that it has stored are as large as the tables.
  prove stored.sum(batch => batch.scanned.shots) == @input.shots.size
  prove stored.sum(batch => batch.scanned.defense) == @input.defense.size
  prove stored.sum(batch => source(batch, @input.shots, @cluster.workers).size) == @input.shots.size
  prove stored.sum(batch => source(batch, @input.defense, @cluster.workers).size)
    == @input.defense.size

  batches_add_up(stored, batch => batch.rows.shots, @input.shots, @cluster, home, row)
  batches_add_up(stored, batch => batch.rows.defense, @input.defense, @cluster, home, row)
}

// The rows of a table that a batch stands for, whichever home they belong at.
spec fn source(batch: Batch, table: [Frozen<Row>], workers: Int) -> [Frozen<Row>] {
  chunk_of(stretch_of(table, batch.scanner, workers), batch.chunk)
}

// Where in the table one of a scanner's chunks starts.
spec fn position(scanner_id: Int, chunk: Int, table: [Frozen<Row>], workers: Int) -> Int {
  table.size * scanner_id / max(workers, 1)
    + chunk_start(stretch_of(table, scanner_id, workers), chunk)
}

spec fn covers(batch: Batch, at: Int, table: [Frozen<Row>], workers: Int) -> Bool {
  position(batch.scanner, batch.chunk, table, workers)
    <= at
    < position(batch.scanner, batch.chunk + 1, table, workers)
}

spec fn are_different_chunks(batches: [Batch], workers: Int) -> Bool {
  batches.all_distinct(batch => (batch.scanner, batch.chunk))
    and every batch in batches { batch.scanner < workers and batch.chunk >= 0 }
}

proof fn World.batches_are_true(self, home: Int) {
  require 0 <= home < @machines.size

  claim are_different_chunks(@rosters()[home].stored, @cluster.workers)
  claim every batch in @rosters()[home].stored {
    batch.rows.shots == bound_for(home, source(batch, @input.shots, @cluster.workers), @cluster)
      and batch.rows.defense
        == bound_for(home, source(batch, @input.defense, @cluster.workers), @cluster)
      and batch.scanned.shots == source(batch, @input.shots, @cluster.workers).size
      and batch.scanned.defense == source(batch, @input.defense, @cluster.workers).size
  }
}

proof fn chunks_are_apart(a: Batch, b: Batch, at: Int, table: [Frozen<Row>], workers: Int) {
  require a.scanner < workers, b.scanner < workers, a.chunk >= 0, b.chunk >= 0
  require covers(a, at, table, workers), covers(b, at, table, workers)

  claim a.scanner == b.scanner and a.chunk == b.chunk

  stretches_are_in_order(a.scanner + 1, b.scanner, table.size, workers)
  stretches_are_in_order(b.scanner + 1, a.scanner, table.size, workers)
}

proof fn stretches_are_in_order(first: Int, second: Int, size: Int, workers: Int) {
  require first >= 0, size >= 0, workers >= 1

  claim if first <= second { size * first / workers <= size * second / workers }
}

proof fn no_row_is_in_two_chunks(batches: [Batch], at: Int, table: [Frozen<Row>], workers: Int) {
  require are_different_chunks(batches, workers)

  claim batches.count(batch => covers(batch, at, table, workers)) <= 1

  if batches.last() is some(last) {
    earlier = batches[..batches.size - 1]
    no_row_is_in_two_chunks(earlier, at, table, workers)
    prove every batch in earlier {
      if covers(batch, at, table, workers) and covers(last, at, table, workers) {
        batch.scanner == last.scanner and batch.chunk == last.chunk
      }
    } by {
      chunks_are_apart(batch, last, at, table, workers)
    }
  }
}

proof fn chunks_hold_no_more(
  batches: [Batch],
  table: [Frozen<Row>],
  workers: Int,
  is_counted: fn(Frozen<Row>) -> Bool,
) {
  require are_different_chunks(batches, workers)

  claim batches.sum(batch => source(batch, table, workers).count(is_counted))
    <= table.count(is_counted)

  prove every at in 0..table.size {
    batches.count(batch => covers(batch, at, table, workers)) <= 1
  } by {
    no_row_is_in_two_chunks(batches, at, table, workers)
  }

  counting.layers_add_up(
    batches,
    batch => position(batch.scanner, batch.chunk, table, workers),
    batch => position(batch.scanner, batch.chunk + 1, table, workers),
    _ => 1,
    table,
    is_counted,
    0,
    1,
  )
}

// They hold no extra copy of this row, nor of the others, so if the total is right, none is
// missing.
proof fn chunks_are_the_table(
  batches: [Batch],
  table: [Frozen<Row>],
  workers: Int,
  row: Frozen<Row>,
) {
  require are_different_chunks(batches, workers)
  require batches.sum(batch => source(batch, table, workers).size) == table.size

  claim batches.sum(batch => copies(row, source(batch, table, workers))) == copies(row, table)

  chunks_hold_no_more(batches, table, workers, each => each == row)
  chunks_hold_no_more(batches, table, workers, each => each != row)
  prove table.size == copies(row, table) + table.count(each => each != row)
  prove every batch in batches {
    source(batch, table, workers).size
      == copies(row, source(batch, table, workers))
        + source(batch, table, workers).count(each => each != row)
  }
}

proof fn batches_add_up(
  batches: [Batch],
  rows_in: fn(Batch) -> List<Frozen<Row>>,
  table: [Frozen<Row>],
  cluster: Cluster,
  home: Int,
  row: Frozen<Row>,
) {
  require are_different_chunks(batches, cluster.workers)
  require batches.sum(batch => source(batch, table, cluster.workers).size) == table.size
  require every batch in batches {
    rows_in(batch) == bound_for(home, source(batch, table, cluster.workers), cluster)
  }

  claim copies(row, batches.flat_map(batch => rows_of(row.key, rows_in(batch))))
    == if cluster.home_of(row.key) == home { copies(row, table) } else { 0 }

  chunks_are_the_table(batches, table, cluster.workers, row)
  counting.copies_in_batches(row, batches, batch => rows_of(row.key, rows_in(batch)))
  prove every batch in batches {
    copies(row, rows_of(row.key, rows_in(batch)))
      == if cluster.home_of(row.key) == home {
        copies(row, source(batch, table, cluster.workers))
      } else {
        0
      }
  } by {
    routing_keeps_copies(row, source(batch, table, cluster.workers), home, cluster)
  }
}

proof fn routing_keeps_copies(row: Frozen<Row>, rows: [Frozen<Row>], home: Int, cluster: Cluster) {
  claim copies(row, rows_of(row.key, bound_for(home, rows, cluster)))
    == if cluster.home_of(row.key) == home { copies(row, rows) } else { 0 }
}
