// Facts about counting rows, for the proof that each pair appears exactly once. There's no code
// here.
import ../table_rows { Key, Row, copies }

// If some stretches of a table lie from `low` to `high` deep over each position, then between them
// they hold each kind of row from `low` to `high` times as often as the table does. A stretch
// counts as many times as its weight.
pub proof fn layers_add_up<T: Exact>(
  stretches: [T],
  start: fn(T) -> Int,
  end: fn(T) -> Int,
  weight: fn(T) -> Int,
  rows: [Frozen<Row>],
  is_counted: fn(Frozen<Row>) -> Bool,
  low: Int,
  high: Int,
) {
  require every each in stretches { start(each) <= end(each) }
  require every at in 0..rows.size {
    low
      <= stretches.sum(each => if start(each) <= at < end(each) { weight(each) } else { 0 })
      <= high
  }

  claim low * rows.count(is_counted)
    <= stretches.sum(each => weight(each) * count_between(rows, start(each), end(each), is_counted))
    <= high * rows.count(is_counted)

  decreases rows.size

  if rows.size > 0 {
    last = rows.size - 1
    layers_add_up(stretches, start, end, weight, rows[..last], is_counted, low, high)
    one_more_row(stretches, start, end, weight, rows, is_counted)
  }
}

proof fn one_more_row<T: Exact>(
  stretches: [T],
  start: fn(T) -> Int,
  end: fn(T) -> Int,
  weight: fn(T) -> Int,
  rows: [Frozen<Row>],
  is_counted: fn(Frozen<Row>) -> Bool,
) {
  require rows.size > 0, every each in stretches { start(each) <= end(each) }

  spec last = rows.size - 1
  claim stretches.sum(
    each => weight(each) * count_between(rows, start(each), end(each), is_counted)
  )
    == stretches.sum(
      each => weight(each) * count_between(rows[..last], start(each), end(each), is_counted)
    )
      + if is_counted(rows[last]) {
        stretches.sum(each => if start(each) <= last < end(each) { weight(each) } else { 0 })
      } else {
        0
      }
}

// How many of the rows at positions from `start` up to `end` pass a test.
pub spec fn count_between(
  rows: [Frozen<Row>],
  start: Int,
  end: Int,
  is_counted: fn(Frozen<Row>) -> Bool,
) -> Int {
  claim if 0 <= start <= end <= rows.size { result == rows[start..end].count(is_counted) }

  last = rows.last() else return 0
  count_between(rows[..rows.size - 1], start, end, is_counted)
    + Int(start < rows.size <= end and is_counted(last))
}

pub proof fn copies_in_batches<T: Exact>(
  row: Frozen<Row>,
  batches: [T],
  rows_in: fn(T) -> List<Frozen<Row>>,
) {
  claim copies(row, batches.flat_map(rows_in)) == batches.sum(each => copies(row, rows_in(each)))
}

// A sum over different keys, in which only one can count.
pub proof fn one_term(keys: [Key], only: Key, term: fn(Key) -> Int) {
  require keys.all_distinct(key => key), every key in keys { key == only or term(key) == 0 }

  claim keys.sum(term) == if keys.has(only) { term(only) } else { 0 }
}
