// Rules 1, 7 and 8 on generated tables and options, against a slow model of the join.
import csv
import server/scenarios
import /src/main { figure, joined, with_tool }
import /src/query { Keep }

fn csv_text(header: Str, rows: [List<Text>]) -> Text {
  lines = rows.map(row => row.map(cell => "\"" + cell.replace("\"", "\"\"") + "\"").join(","))
  "{header}\n" + lines.map(line => "{line}\n").join("")
}

// Checks that a table has just these groups of rows, one after another, each in any order.
fn check_rows(out: Str, groups: [List<List<Text>>]) {
  var reader = csv.named_reader(out, ',')
  for group in groups {
    var found = List<List<Text>>()
    while found.size < group.size and reader.next() { found.push(reader.row) }
    expect found.sorted() == group.sorted()
  }

  expect not reader.next()
}

// Names and cells that a reader or a writer might trim, fold, skip, split or take for a formula.
table Odd  | text: Str {
  plain    | "a"
  capital  | "A"
  padded   | " a "
  blank    | ""
  comma    | "a,b"
  quote    | "a\"b"
  newline  | "a\r\nb"
  formula  | "=1"
  accented | "é"
}

type OddRows = List<(Odd, Odd)> where it.size <= 12

fn check_odd_join(shots: [(Odd, Odd)], defense: [(Odd, Odd)]) {
  var expected = List<List<Text>>()
  for (shooter, zone) in shots {
    for (defender, action) in defense {
      if shooter == defender { expected.push([shooter.text, zone.text, action.text]) }
    }
  }

  with_tool(() => {
    (out, _) = joined(
      csv_text("player,zone", shots.map(((name, zone)) => [name.text, zone.text])),
      csv_text("action,player", defense.map(((name, action)) => [action.text, name.text])),
      "--workers 3 --limit 2",
    )
    check_rows(out, [expected])
  })
}

test "players match byte for byte, and every cell comes through unchanged" with scenarios {
  rows = Odd.all.map(odd => (odd, odd))
  check_odd_join(rows, rows)
}

test "any two files agree with nested loops" (shots: OddRows, defense: OddRows) with scenarios {
  check_odd_join(shots, defense)
}

// Keys are drawn from few cells, so that rows often share one.
table KeyCell | text: Str {
  blank       | ""
  slash       | " / "
  comma       | ","
}

data Sample { team: KeyCell, name: KeyCell, second: Second?, note: Odd }
type Second = Int where -2 <= it <= 2
type Samples = List<Sample> where it.size <= 10

data Asked {
  is_on_both: Bool,
  bounds: (Second, Second)?,
  keep: Keep?,
  piece: TinyPieceLimit?,
  seed: u8,
}

type TinyPieceLimit = Int where 1 <= it <= 2

fn Sample.second_text(self) -> Text { @second.map(second => "{second}") else "" }

fn Sample.key(self, asked: Asked) -> List<Text> {
  if asked.is_on_both { [@name.text, @team.text] } else { [@name.text] }
}

fn Sample.others(self, asked: Asked) -> List<Text> {
  own: List<Text> = [@second_text(), @note.text]
  if asked.is_on_both { own } else { [@team.text] + own }
}

fn Asked.pairs_up(self, shot: Sample, event: Sample) -> Bool {
  if shot.name != event.name or (@is_on_both and shot.team != event.team) { return false }
  (one, other) = @bounds else return true
  (some(start), some(end)) = (shot.second, event.second) else return false
  min(one, other) <= end - start <= max(one, other)
}

fn Asked.options(self) -> Text {
  var options = if @is_on_both { "--on name,team" } else { "--on name" }
  if @bounds is some((one, other)) {
    options += " --window second={min(one, other)}..{max(one, other)}"
  }

  if @keep is some(keep) { options += " --keep {keep.name}" }
  if @piece is some(pairs) { options += " --piece {pairs}" }
  options + " --workers 3 --limit 2 --speed 1 --loss 30 --repeats 30 --seed {@seed}"
}

fn sample_csv(rows: [Sample]) -> Text {
  csv_text("team,second,name,note", rows.map(row => [
    row.team.text,
    row.second_text(),
    row.name.text,
    row.note.text,
  ]))
}

test "any options agree with nested loops" (shots: Samples, defense: Samples, asked: Asked)
    with scenarios {
  var pairs = List<List<Text>>()
  for shot in shots {
    for event in defense.filter(each => asked.pairs_up(shot, each)) {
      var line = shot.key(asked) + shot.others(asked) + event.others(asked)
      if asked.keep is not none { line.push("both") }
      pairs.push(line)
    }
  }

  blanks: List<Text> = List.filled(if asked.is_on_both { 2 } else { 3 }, "")
  lone_shots = shots
    .filter(shot => not defense.any(event => asked.pairs_up(shot, event)))
    .map(shot => shot.key(asked) + shot.others(asked) + blanks + ["shots"])
  lone_events = defense
    .filter(event => not shots.any(shot => asked.pairs_up(shot, event)))
    .map(event => event.key(asked) + blanks + event.others(asked) + ["defense"])
  groups: List<List<List<Text>>> = match asked.keep {
    none => [pairs]
    some(:shots) => [pairs, lone_shots]
    some(:defense) => [pairs, lone_events]
    some(:both) => [pairs, lone_shots, lone_events]
  }

  with_tool(() => {
    (out, printed) = joined(sample_csv(shots), sample_csv(defense), asked.options())
    check_rows(out, groups)
    expect printed.lines()[0].contains(" into {pairs.size} pairs,")
    expect printed.lines()[1]
      == "Unmatched shots: {lone_shots.size}. Unmatched defensive events: {lone_events.size}."
    if asked.piece is some(piece) {
      most = figure(printed.replace(".", ""), "Most comparisons in one rectangle:")
      expect min(pairs.size, 1) <= most <= piece
    } else {
      expect printed.lines()[2] == ""
    }
  })
}
