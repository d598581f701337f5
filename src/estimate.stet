// How many rows a key is thought to have while the tables are still being read.
import ./rectangle { Counts, no_rows }

// The true counts are somewhere from `seen` to `ceiling`. All three agree in the end.
pub data Sizes {
  seen: Counts,      // the key's rows that have arrived
  estimate: Counts,  // if the unread rows are like those read so far
  ceiling: Counts,   // if every unread row is this key's
} where seen.is_within(estimate) and estimate.is_within(ceiling)

// Whether these sizes are right for the moment when `scanned` rows of the tables had been read.
pub spec fn Sizes.follow_from(self, scanned: Counts, tables: Counts) -> Bool {
  is_in_proportion(@estimate.shots, tables.shots, @seen.shots, scanned.shots)
    and is_in_proportion(@estimate.defense, tables.defense, @seen.defense, scanned.defense)
    and @ceiling.shots - @seen.shots == tables.shots - scanned.shots
    and @ceiling.defense - @seen.defense == tables.defense - scanned.defense
}

// Whether `estimate` is the largest number that's no greater a share of `total` than `seen` is of
// `scanned`. Nothing is expected of a key that has no rows yet.
spec fn is_in_proportion(estimate: Int, total: Int, seen: Int, scanned: Int) -> Bool {
  if seen == 0 {
    estimate == 0
  } else {
    estimate * scanned <= seen * total < (estimate + 1) * scanned
  }
}

// The sizes of a key that had `seen` of the first `scanned` rows of the two tables.
pub fn sizes(seen: Counts, scanned: Counts, tables: Counts) -> Sizes {
  require seen.is_within(scanned), scanned.is_within(tables)

  claim result.seen == seen and result.follow_from(scanned, tables)
  claim if scanned == tables { result.estimate == seen and result.ceiling == seen }

  Sizes {
    seen,
    estimate: Counts {
      shots: scaled_up(seen.shots, scanned.shots, tables.shots),
      defense: scaled_up(seen.defense, scanned.defense, tables.defense),
    },
    ceiling: Counts {
      shots: seen.shots + (tables.shots - scanned.shots),
      defense: seen.defense + (tables.defense - scanned.defense),
    },
  }
}

// An estimate is too high only if the key has had more than its true share of the rows read.
// So no other key is spread by mistake.
pub proof fn fair_sample_never_overestimates(
  guess: Sizes,
  scanned: Counts,
  tables: Counts,
  truth: Counts,
) {
  require guess.follow_from(scanned, tables)
  require guess.seen.shots * tables.shots <= truth.shots * scanned.shots
  require guess.seen.defense * tables.defense <= truth.defense * scanned.defense

  claim guess.estimate.shots * guess.estimate.defense <= truth.shots * truth.defense
}

// The sizes of any key before a row has been read.
pub fn unknown(tables: Counts) -> Sizes { sizes(no_rows, no_rows, tables) }

fn scaled_up(seen: Size, scanned: Size, total: Size) -> Size {
  if scanned == 0 { 0 } else { seen * total / scanned }
}
