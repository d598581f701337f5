// Works the whole report out again from a run's input, letters and joined table, without the tally.
import ./chaos
import ./grid { WorkerId }
import ./joiner { Ticket }
import ./network { Unreliability }
import ./protocol { Event, Letter }
import ./samples
import ./simulation { Faults }
import ./table_rows { Key, Rows }
import ./window { Window }

// A letter with a rectangle's rows, which may be `kept`, `taken_back` or sent `again`.
type Fate = kept | taken_back | again
data Shipment { key: Key, to: WorkerId, is_away: Bool, rows: Int, pairs: Int, fate: Fate }

data Watched {
  input: Rows,
  cluster: Cluster,
  faults: Faults,
  outcome: Outcome,
  letters: List<Letter>,
  events: List<(WorkerId, Event)>,
}

fn watch(cluster: Cluster, faults: Faults, input: Rows) -> Watched {
  var letters = List<Letter>(), events = List<(WorkerId, Event)>()
  outcome = simulation.run(cluster, faults, input, (_, out) => {
    letters.extend(out.letters)
    for event in out.events { events.push((out.worker, event)) }
  })

  Watched { input, cluster, faults, outcome, letters, events }
}

fn Watched.shipments(self) -> List<Shipment> {
  var sent = Set<Ticket>(), shipments = List<Shipment>()
  for letter in @letters {
    :assign(lease, rows) = letter.message else continue
    ticket = Ticket { home: letter.from, lease }
    key = rows.shots[0].key
    is_kept = @outcome.grids[key].done.any(each => each.number == lease)
    shipments.push(Shipment {
      key,
      to: letter.to,
      is_away: letter.to != letter.from,
      rows: rows.shots.size + rows.defense.size,
      pairs: rows.shots.size * rows.defense.size,
      fate: if sent.has(ticket) { :again } else if is_kept { :kept } else { :taken_back },
    })

    sent.add(ticket)
  }

  shipments
}

fn Watched.size_of(self, key: Key) -> (Int, Int) {
  (@input.shots.count(row => row.key == key), @input.defense.count(row => row.key == key))
}

fn Watched.pairs_of(self, key: Key) -> Int { @size_of(key).0 * @size_of(key).1 }

fn Watched.keys(self) -> List<Key> { Set.of(@input.shots.map(row => row.key)).keys() }

fn Watched.kept(self) -> List<Shipment> { @shipments().filter(each => each.fate == :kept) }

fn Watched.wording(self, plain: Str, with_window: Str) -> Text {
  if @cluster.window is none { plain } else { with_window }
}

fn Watched.key_lines(self) -> List<Text> {
  var lines = List<Text>()
  for name in @keys() {
    loans = @shipments().filter(each => each.key == name and each.fate != :again)
    if not loans.any(each => each.is_away) { continue }
    estimates = @events.filter_map(((home, event)) => {
      :lent(key, lease, estimate) = event else return none
      if key == name and lease.worker != home { estimate.shots * estimate.defense } else { none }
    })

    expect estimates[0] > @cluster.limit
    (shots, defense) = @size_of(name)
    reshapes = @events.count(((_, event)) => event is :reshaped(key, _, _) and key == name)
    parts = @kept().filter(each => each.key == name)
    workers = Set.of(parts.map(part => part.to)).size
    rows_lent = loans.filter(each => each.is_away).sum(each => each.rows)
    lines.push(
      "{name.label()} {shots} x {defense} {shots * defense} {estimates[0]} {reshapes} {parts.size} {workers} {rows_lent}"
    )
  }

  unit = @wording("pairs", "pairs compared")
  if lines.is_empty() {
    return ["No player was spread. The limit is {@cluster.limit} {unit}."]
  }

  lines + [
    "Players spread with the estimate that was over the limit of {@cluster.limit} {unit}",
    "player shots x events {unit} estimate reshapes rectangles workers rows lent",
  ]
}

fn rows_sent(letter: Letter) -> Int {
  if letter.from == letter.to { return 0 }
  if letter.message is :batch(_, rows, _) | :assign(_, rows) {
    rows.shots.size + rows.defense.size
  } else {
    0
  }
}

fn Watched.load_lines(self, total: Int) -> List<Text> {
  unit = @wording("pairs", "comparisons")
  var lines: List<Text> = [
    "Load",
    "worker {unit} kept {unit} wasted rows sent to it {unit} if not spread",
  ]
  var most_kept = 0, most_at_home = 0
  for id in 0..@cluster.workers {
    kept = @kept().filter(each => each.to == id).sum(each => each.pairs)
    expect kept == @outcome.parts.filter(part => part.worker == id).sum(part => part.compared)
    made = @events.sum(((worker, event)) => if worker == id and event is :compared(pairs) {
      pairs
    } else {
      0
    })

    expect made >= kept
    rows = @letters.filter(letter => letter.to == id).sum(rows_sent)
    at_home = @keys().filter(name => @cluster.home_of(name) == id).sum(name => @pairs_of(name))
    lines.push("{id} {kept} {made - kept} {rows} {at_home}")
    most_kept = max(most_kept, kept)
    most_at_home = max(most_at_home, at_home)
  }

  if total > 0 {
    whole = @wording("table", "comparisons")
    lines.push(
      "The busiest worker made {ratio(100 * most_kept, total, 1)}% of the {whole}. "
        + "Dividing by player alone one would have made {ratio(100 * most_at_home, total, 1)}%."
    )
  }

  lines
}

fn ratio(part: Int, whole: Int, places: u8) -> Text { (F64(part) / F64(whole)).to_fixed(places) }

fn Watched.rows_shipped(self, fate: Fate) -> Int {
  @shipments().filter(each => each.is_away and each.fate == fate).sum(each => each.rows)
}

fn Watched.copying_lines(self) -> List<Text> {
  to_homes = @letters.filter(letter => letter.message is :batch(..)).sum(rows_sent)
  total = @letters.sum(rows_sent)
  var lines: List<Text> = [
    "Rows sent between workers",
    "to their players' homes with resends {to_homes}",
    "for rectangles that were kept {@rows_shipped(:kept)}",
    "for rectangles that were taken back {@rows_shipped(:taken_back)}",
    "for rectangles again after a loss or a crash {@rows_shipped(:again)}",
    "in all {total}",
  ]

  input_rows = @input.shots.size + @input.defense.size
  if total > 0 {
    lines.push("That's {ratio(total, input_rows, 2)} for each input row.")
  }

  lines
}

fn Watched.fault_lines(self) -> List<Text> {
  mishaps = @faults.mishaps.filter(mishap => mishap.at < @outcome.ticks)
  divided = @events.count(((_, event)) => event is :divided(..))
  [
    "Messages and faults",
    "messages sent {@letters.count(letter => letter.from != letter.to)}",
    "messages lost {@outcome.traffic.lost}",
    "messages repeated {@outcome.traffic.repeated}",
    "crashes {mishaps.count(mishap => mishap.kind == :crash)}",
    "slowdowns {mishaps.count(mishap => mishap.kind == :slowdown)}",
    "rectangles reassigned {@shipments().count(each => each.fate == :taken_back) - divided}",
    "rectangles divided {divided}",
  ]
}

fn Watched.piece_lines(self) -> List<Text> {
  if @cluster.chosen_piece_limit is none { return [] }
  sizes = @events.filter_map(((_, event)) => {
    :lent(_, lease, _) = event else return none
    lease.rectangle.pairs()
  })

  ["Most comparisons in one rectangle: {sizes.max() else 0}."]
}

// Compares the lines without their layout or order, which end_to_end/reporting.tests checks.
fn Watched.check_report(self) {
  pairs = @keys().sum(name => @pairs_of(name))
  matched = if @cluster.window is none {
    pairs
  } else {
    @outcome.parts.sum(part => part.pairs.size)
  }

  summary = "Joined {@input.shots.size} shots and {@input.defense.size} defensive events into "
    + "{matched} pairs in {@outcome.ticks} ticks."
  rows = @outcome.parts.flat_map(part => part.pairs)
  lone_shots = @input.shots.size - Set.of(rows.map(pair => pair.shot.number)).size
  lone_events = @input.defense.size - Set.of(rows.map(pair => pair.defense.number)).size
  unmatched = "Unmatched shots: {lone_shots}. Unmatched defensive events: {lone_events}."
  expected = [summary, unmatched]
    + @piece_lines()
    + @key_lines()
    + @load_lines(pairs)
    + @copying_lines()
    + @fault_lines()
  printed = text(Query {}, @cluster, @outcome).replace(",", "")
  lines =
    printed.lines().filter(line => not line.is_empty()).map(line => line.words().list().join(" "))
  expect lines.sorted() == expected.sorted()
}

test "any run's report agrees with what was sent and joined" (trial: samples.Trial) {
  set_time_limit(120s)
  input = trial.input()
  watch(trial.cluster(), trial.faults(), input).check_report()
}

test "so does the report of a run with every kind of trouble" {
  set_time_limit(120s)
  input = samples.rows("aaabaaac".repeat(5), "aabad".repeat(5) + "bbbbb")
  cluster = Cluster {
    ..samples.cluster(4, 40, input),
    window: each(none, Window { low: -3, high: 0 }),
    chosen_piece_limit: each(none, 30),
  }

  var fates = Set<Fate>(), divided = 0, reassigned = 0
  for seed in 0..8 {
    mishaps = chaos.schedule(cluster, input, 3, 4, seed)
    run = watch(
      cluster,
      Faults { seed, network: Unreliability { loss: 20, repeats: 30 }, mishaps },
      input,
    )
    run.check_report()
    fates.extend(run.shipments().filter(each => each.is_away).map(each => each.fate))
    divided += run.outcome.counted.divided
    reassigned += run.outcome.counted.reassigned
  }

  expect fates.size == 3 and divided > 0 and reassigned > 0
}
