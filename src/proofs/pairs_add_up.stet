// Why the collected results are the join. Each result has all its rectangle's pairs that fit, a
// finished grid's rectangles cover its key once, and each key is at one home.
part of world

spec fn shots_in(lease: Lease, rows: Rows, pair: Pair) -> Int {
  counting.count_between(
    rows.shots,
    lease.rectangle.shots.start,
    lease.rectangle.shots.end,
    each => each == pair.shot,
  )
}

spec fn events_in(lease: Lease, rows: Rows, pair: Pair) -> Int {
  counting.count_between(
    rows.defense,
    lease.rectangle.defense.start,
    lease.rectangle.defense.end,
    each => each == pair.defense,
  )
}

// The ways to make a pair within a lease's rectangle.
spec fn ways_in(lease: Lease, rows: Rows, pair: Pair) -> Int {
  shots_in(lease, rows, pair) * events_in(lease, rows, pair)
}

// The ways to make it from one key's rows.
spec fn ways_for(key: Key, groups: Map<Key, Group>, pair: Pair) -> Int {
  if groups.get(key) is some(group) { group.rows.ways_to_make(pair) } else { 0 }
}

proof fn first_shots_add_up(pairs: [Pair], rows: Rows, shots: Int, pair: Pair) {
  require pairs == job.all_pairs(rows), 0 <= shots <= rows.shots.size

  spec width = rows.defense.size
  claim times_made(pair, pairs[..shots * width])
    == copies(pair.shot, rows.shots[..shots]) * copies(pair.defense, rows.defense)

  if shots > 0 {
    first_shots_add_up(pairs, rows, shots - 1, pair)
    line = pairs[(shots - 1) * width..shots * width]
    prove every at in 0..width {
      line[at].shot == rows.shots[shots - 1] and line[at].defense == rows.defense[at]
    }
  }
}

proof fn lease_adds_up(pairs: [Pair], lease: Lease, rows: Rows, within: Window?, pair: Pair) {
  require lease.rectangle.is_within(rows.counts())
  require pairs == job.all_pairs(rows.needed_by(lease.rectangle)).filter(each => each.fits(within))

  claim times_made(pair, pairs) == if pair.fits(within) { ways_in(lease, rows, pair) } else { 0 }

  spanned = rows.needed_by(lease.rectangle)
  first_shots_add_up(job.all_pairs(spanned), spanned, spanned.shots.size, pair)
  window_keeps_copies(job.all_pairs(spanned), within, pair)
}

proof fn window_keeps_copies(pairs: [Pair], within: Window?, pair: Pair) {
  claim times_made(pair, pairs.filter(each => each.fits(within)))
    == if pair.fits(within) { times_made(pair, pairs) } else { 0 }
}

spec fn cover_once(leases: [Lease], rows: Rows) -> Bool {
  every shot in 0..rows.shots.size {
    every defense in 0..rows.defense.size { grid.leases_of(leases, Cell { shot, defense }) == 1 }
  }
}

// The rectangles that one shot is in have each event once between them.
proof fn one_line_adds_up(leases: [Lease], rows: Rows, at: Int, pair: Pair) {
  require cover_once(leases, rows), 0 <= at < rows.shots.size

  claim leases.sum(lease => if lease.rectangle.shots.start <= at < lease.rectangle.shots.end {
    events_in(lease, rows, pair)
  } else {
    0
  }) == copies(pair.defense, rows.defense)

  prove every defense in 0..rows.defense.size {
    grid.leases_of(leases, Cell { shot: at, defense }) == 1
  }

  counting.layers_add_up(
    leases,
    lease => lease.rectangle.defense.start,
    lease => lease.rectangle.defense.end,
    lease => Int(lease.rectangle.shots.start <= at < lease.rectangle.shots.end),
    rows.defense,
    each => each == pair.defense,
    1,
    1,
  )
}

proof fn leases_add_up(leases: [Lease], rows: Rows, pair: Pair) {
  require cover_once(leases, rows)

  claim leases.sum(lease => ways_in(lease, rows, pair)) == rows.ways_to_make(pair)

  events = copies(pair.defense, rows.defense)
  prove every at in 0..rows.shots.size {
    leases.sum(lease => if lease.rectangle.shots.start <= at < lease.rectangle.shots.end {
      events_in(lease, rows, pair)
    } else {
      0
    }) == events
  } by {
    one_line_adds_up(leases, rows, at, pair)
  }

  counting.layers_add_up(
    leases,
    lease => lease.rectangle.shots.start,
    lease => lease.rectangle.shots.end,
    lease => events_in(lease, rows, pair),
    rows.shots,
    each => each == pair.shot,
    events,
    events,
  )
}

proof fn World.groups_add_up(self, home: Int, pair: Pair) {
  require 0 <= home < @machines.size, @rosters()[home].is_settled()

  spec groups = @rosters()[home].groups
  claim @if_it_fits(pair, groups.keys().sum(key => ways_for(key, groups, pair)))
    == @times_owed(home, pair)

  @rows_arrive_once(home, pair.shot)
  @rows_arrive_once(home, pair.defense)
  one_group_counts(groups, pair)
}

proof fn one_group_counts(groups: Map<Key, Group>, pair: Pair) {
  require every key, group in groups {
    every row in group.rows.shots + group.rows.defense { row.key == key }
  }

  claim groups.keys().sum(key => ways_for(key, groups, pair))
    == if pair.shot.key == pair.defense.key { ways_for(pair.shot.key, groups, pair) } else { 0 }

  counting.one_term(groups.keys(), pair.shot.key, key => ways_for(key, groups, pair))
}
