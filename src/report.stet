// Words the report of a run's load and copying.
import unicode { Align }
import ./protocol { Cluster }
import ./query { Query }
import ./simulation { Outcome }
import ./tally { Tally }

const keys_listed = 10

// What the report calls a key.
table KeyWord | title: Str {
  player      | "Players"
  key         | "Keys"
}

// Without a window, each pair that's compared is a row of the table. With one, few may be.
table Unit    | in_full: Str     | whole: Str {
  pairs       | "pairs"          | "the table"
  comparisons | "pairs compared" | "the comparisons"
}

// The words that depend on what was asked for.
data Wording { key: KeyWord, key_heading: Text, unit: Unit }

fn Wording.new(wanted: Query, cluster: Cluster) -> Wording {
  Wording {
    key: if wanted.key_columns == [query.player_column] { :player } else { :key },
    key_heading: wanted.key_columns.join(" / "),
    unit: if cluster.window is none { :pairs } else { :comparisons },
  }
}

pub fn text(wanted: Query, cluster: Cluster, outcome: Outcome) -> Text {
  words = Wording.new(wanted, cluster)
  sections = [
    summary(cluster, outcome),
    spread_keys(words, cluster, outcome),
    load(words, outcome),
    copying(words, cluster, outcome.counted),
    faults(outcome),
  ]

  sections.join("\n")
}

fn summary(cluster: Cluster, outcome: Outcome) -> Text {
  pairs = outcome.parts.sum(part => part.pairs.size)
  var section = "Joined {cluster.tables.shots.with_commas()} shots and "
    + "{cluster.tables.defense.with_commas()} defensive events into {pairs.with_commas()} pairs, "
    + "in {outcome.ticks.with_commas()} ticks.\n"
    + "Unmatched shots: {outcome.unmatched.shots.size.with_commas()}. "
    + "Unmatched defensive events: {outcome.unmatched.defense.size.with_commas()}.\n"
  if cluster.chosen_piece_limit is not none {
    most = outcome.counted.largest_rectangle
    section += "Most comparisons in one rectangle: {most.with_commas()}.\n"
  }

  section
}

fn spread_keys(words: Wording, cluster: Cluster, outcome: Outcome) -> Text {
  keys = outcome.counted.by_key
    .filter_map((key, counted) => counted.spread_at.map(estimate => (key, estimate)))
    .sorted_by(((key, _)) => -outcome.grids[key].sizes.seen.pairs())
  limit = "{cluster.limit.with_commas()} {words.unit.in_full}"
  if keys.is_empty() {
    return "No {words.key.name} was spread. The limit is {limit}.\n"
  }

  var rows: List<List<Text>> = [
    [
      words.key_heading,
      "shots x events",
      words.unit.in_full,
      "estimate",
      "reshapes",
      "rectangles",
      "workers",
      "rows lent",
    ],
  ]
  for (key, estimate) in keys.first_items(keys_listed) {
    ledger = outcome.grids[key]
    seen = ledger.sizes.seen
    counted = outcome.counted.by_key[key]
    workers = Set.of(ledger.done.map(lease => lease.worker)).size
    figures = [
      seen.pairs(),
      estimate,
      counted.reshapes,
      ledger.done.size,
      workers,
      counted.rows_lent,
    ]
    rows.push(numbers([key.label(), "{seen.shots} x {seen.defense}"], figures))
  }

  var section = "{words.key.title} spread, with the estimate that was over the limit of {limit}\n"
  section += aligned(rows)
  if keys.size > keys_listed {
    section += "and {(keys.size - keys_listed).with_commas()} more\n"
  }

  section
}

// One worker's line of the report.
data Work { kept: Int, wasted: Int, rows_sent_to_it: Int, if_not_spread: Int }

fn work_by_worker(outcome: Outcome) -> List<Work> {
  claim result.size == outcome.counted.loads.size
  claim every id, work in result {
    work.kept == outcome.parts.sum(part => if part.worker == id { part.compared } else { 0 })
      and work.kept + work.wasted == outcome.counted.loads[id].pairs_compared
      and work.rows_sent_to_it == outcome.counted.loads[id].rows_sent_to_it
      and work.if_not_spread == outcome.grids.values().sum(ledger => if ledger.home == id {
        ledger.sizes.seen.shots * ledger.sizes.seen.defense
      } else {
        0
      })
  }

  // Each pair that was compared for the joined table is credited to one worker.
  claim result.sum(work => work.kept) == outcome.parts.sum(part => part.compared)

  var lines = outcome.counted.loads.map(worker => Work {
    kept: 0,
    wasted: worker.pairs_compared,
    rows_sent_to_it: worker.rows_sent_to_it,
    if_not_spread: 0,
  })

  for part in outcome.parts {
    lines[part.worker].kept += part.compared
    lines[part.worker].wasted -= part.compared
  }

  for _, ledger in outcome.grids {
    lines[ledger.home].if_not_spread += ledger.sizes.seen.pairs()
  }

  lines
}

fn load(words: Wording, outcome: Outcome) -> Text {
  workers = work_by_worker(outcome)
  var rows: List<List<Text>> = [
    [
      "worker",
      "{words.unit.name} kept",
      "{words.unit.name} wasted",
      "rows sent to it",
      "{words.unit.name} if not spread",
    ],
  ]
  for id, work in workers {
    rows.push(numbers(["{id}"], [work.kept, work.wasted, work.rows_sent_to_it, work.if_not_spread]))
  }

  kept = workers.map(work => work.kept)
  undivided = workers.map(work => work.if_not_spread)
  var section = "Load\n" + aligned(rows)
  if kept.sum() > 0 {
    section += "The busiest worker made {busiest_share(kept)} of {words.unit.whole}. "
    section += "Dividing by {words.key.name} alone, one would have made {busiest_share(undivided)}.\n"
  }

  section
}

fn busiest_share(pairs: [Int]) -> Text {
  most = pairs.max() else panic("there is a worker")
  "{(100.0 * F64(most) / F64(pairs.sum())).to_fixed(1)}%"
}

fn copying(words: Wording, cluster: Cluster, counted: Tally) -> Text {
  total = counted.rows_to_homes + counted.rows_to_joiners
  var section = "Rows sent between workers\n" + aligned([
    numbers(["to their {words.key.name}s' homes, with resends"], [counted.rows_to_homes]),
    numbers(["for rectangles that were kept"], [counted.rows_accepted]),
    numbers(["for rectangles that were taken back"], [counted.rows_taken_back()]),
    numbers(["for rectangles, again after a loss or a crash"], [counted.rows_resent()]),
    numbers(["in all"], [total]),
  ])

  if total > 0 {
    ratio = F64(total) / F64(cluster.tables.rows())
    section += "That's {ratio.to_fixed(2)} for each input row.\n"
  }

  section
}

fn faults(outcome: Outcome) -> Text {
  "Messages and faults\n" + aligned([
    numbers(["messages sent"], [outcome.traffic.sent]),
    numbers(["messages lost"], [outcome.traffic.lost]),
    numbers(["messages repeated"], [outcome.traffic.repeated]),
    numbers(["crashes"], [outcome.counted.crashes]),
    numbers(["slowdowns"], [outcome.counted.slowdowns]),
    numbers(["rectangles reassigned"], [outcome.counted.reassigned]),
    numbers(["rectangles divided"], [outcome.counted.divided]),
  ])
}

// A row of a table: its labels, and then its figures.
fn numbers(labels: [Text], figures: [Int]) -> List<Text> {
  labels + figures.map(figure => figure.with_commas())
}

fn aligned(rows: [List<Text>]) -> Text {
  alignments = List.filled_by(rows[0].size, column => if column == 0 { Align.left } else { :right })
  unicode.format_table(rows, alignments)
}
