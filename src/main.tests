// These tests run the real main on a simulated machine.
import csv
import file_details
import server/scenarios { CommandResult, read_file, run_command, write_file }

const shots_csv = "player,zone\nAda,rim\nBo,paint\nAda,corner\nAda,rim\nCy,rim\n"
const defense_csv = "action,player\nblock,Ada\nsteal,Bo\nsteal,Ada\nblock,Di\n"

// Options for a run in which nothing goes wrong, and every message takes one tick.
const calm = "--delay 1 --loss 0 --repeats 0 --crashes 0 --slowdowns 0"

// The machine starts with the two tables above, as s.csv and d.csv.
fn with_tool(scene: fn()) {
  scenarios.run(
    main,
    autostart: false,
    files: [("s.csv", shots_csv), ("d.csv", defense_csv)],
    scene,
  )
}

fn contents(path: Str) -> Text { read_file(path) else panic("the file is missing") }

// The fake disk also lists a file that was replaced while it was open, under a NUL and no name.
fn all_files() -> Map<Text, List<u8>> {
  files = scenarios.main_host().edit_disk(disk => disk.files)
  files.filter((name, _) => not name.starts_with("\0"))
}

// The table that a join of these two writes, and what it prints.
fn joined(shots: Str, defense: Str, options: Str) -> (Text, Text) {
  result = run_command(prepare_join(shots, defense, options))
  expect result.exit_code == 0 and result.stderr == ""
  (contents("o.csv"), result.stdout)
}

// What a join of these two says as it refuses to run.
fn refusal(shots: Str, defense: Str, options: Str) -> Text {
  refusal_of(prepare_join(shots, defense, "--trace {options}"))
}

// Writes the two tables, and returns the command that joins them.
fn prepare_join(shots: Str, defense: Str, options: Str) -> Text {
  write_file("s.csv", shots)
  write_file("d.csv", defense)
  "join s.csv d.csv --out o.csv {options}"
}

// What any command says as it refuses to run. It may not print anything else, or change a file.
fn refusal_of(command: Str) -> Text {
  before = all_files()
  result = run_command(command)
  expect result.exit_code == 2 and result.stdout == "" and all_files() == before
  expect result.stderr.starts_with("starjoin: ") and result.stderr.ends_with("\n")
  result.stderr.trim_prefix("starjoin: ").trim_suffix("\n")
}

// The number at the end of the report's line that starts with `label`.
fn figure(printed: Str, label: Str) -> Int {
  line = printed.lines().first_where(each => each.starts_with(label)) else panic("no such line")
  line[label.size..].trim().replace(",", "").to_int() else panic("not a number")
}

test "generate writes tables of the sizes asked for, which a seed repeats" with scenarios {
  with_tool(() => {
    sizes = "--shot-rows 30 --defense-rows 20"
    expect run_command("generate s1 d1 {sizes}") == CommandResult {}
    expect contents("s1").lines().size == 31 and contents("d1").lines().size == 21
    expect run_command("generate s2 d2 {sizes}") == CommandResult {}
    expect read_file("s2") == read_file("s1") and read_file("d2") == read_file("d1")
    expect run_command("generate s3 d3 {sizes} --seed 2") == CommandResult {}
    expect read_file("s3") != read_file("s1")
  })
}

test "generate refuses what makes no sense, and reports a failed write" with scenarios {
  with_tool(() => {
    expect refusal_of("generate s d --players 2").contains("--stars is above --players")
    expect refusal_of("generate s d --players 0 --stars 0").contains("--players")
    expect refusal_of("generate s s --shot-rows 1") == "the two tables need different files"
    expect run_command("generate nowhere/s d").exit_code == 3
  })
}

test "generate leaves a file alone that it's given for both tables" with scenarios {
  with_tool(() => {
    expect refusal_of("generate s.csv ./s.csv --shot-rows 1")
      == "the two tables need different files"
  })
}

test "generate keeps the old shots if it can't write the defensive events" with scenarios {
  second = each("missing/d.csv", "folder")
  with_tool(() => {
    write_file("folder/notes", "")
    result = run_command("generate s.csv {second} --shot-rows 3")
    expect result.exit_code == 3 and result.stdout == "" and result.stderr.contains(second)
    expect read_file("s.csv") == shots_csv
  })
}

test "join writes each matching pair once, even of rows that look alike" with scenarios {
  options = each("", "--limit 1 --workers 3 --loss 40 --repeats 40 --crashes 6", "--workers 1")
  with_tool(() => {
    (out, _) = joined(shots_csv, defense_csv, options)
    lines = out.lines()
    expect lines[0] == "player,shot_zone,defense_action"
    expect lines[1..].sorted() == [
      "Ada,corner,block", "Ada,corner,steal", "Ada,rim,block", "Ada,rim,block", "Ada,rim,steal",
      "Ada,rim,steal", "Bo,paint,steal",
    ]
  })
}

// Names and cells that a reader or a writer might trim, fold, skip, split or take for a formula.
table Odd  | text: Str {
  plain    | "a"
  capital  | "A"
  padded   | " a "
  blank    | ""
  comma    | "a,b"
  quote    | "a\"b"
  newline  | "a\r\nb"
  formula  | "=1"
  accented | "é"
}

type OddRows = List<(Odd, Odd)> where it.size <= 12

fn csv_text(header: Str, rows: [List<Text>]) -> Text {
  lines = rows.map(row => row.map(cell => "\"" + cell.replace("\"", "\"\"") + "\"").join(","))
  "{header}\n" + lines.map(line => "{line}\n").join("")
}

// Checks that a table has just these groups of rows, one after another, each in any order.
fn check_rows(out: Str, groups: [List<List<Text>>]) {
  var reader = csv.named_reader(out, ',')
  for group in groups {
    var found = List<List<Text>>()
    while found.size < group.size and reader.next() { found.push(reader.row) }
    expect found.sorted() == group.sorted()
  }

  expect not reader.next()
}

fn check_odd_join(shots: [(Odd, Odd)], defense: [(Odd, Odd)]) {
  var expected = List<List<Text>>()
  for (shooter, zone) in shots {
    for (defender, action) in defense {
      if shooter == defender { expected.push([shooter.text, zone.text, action.text]) }
    }
  }

  with_tool(() => {
    (out, _) = joined(
      csv_text("player,zone", shots.map(((name, zone)) => [name.text, zone.text])),
      csv_text("action,player", defense.map(((name, action)) => [action.text, name.text])),
      "--workers 3 --limit 2",
    )
    check_rows(out, [expected])
  })
}

test "players match byte for byte, and every cell comes through unchanged" with scenarios {
  rows = Odd.all.map(odd => (odd, odd))
  check_odd_join(rows, rows)
}

test "any two files agree with nested loops" (shots: OddRows, defense: OddRows) with scenarios {
  check_odd_join(shots, defense)
}

test "--on joins on several columns, wherever each table has them" with scenarios {
  with_tool(() => {
    (out, printed) = joined(
      "player,id,game\nAda,1,1\nAda,2,2\nBo,3,1\n",
      "game,player,action\n2,Ada,block\n2,Bo,steal\n",
      "--on player,game",
    )
    expect out == "player,game,shot_id,defense_action\nAda,2,2,block\n"
    expect printed.lines()[1] == "Unmatched shots: 2. Unmatched defensive events: 1."
  })
}

test "keys that look alike don't match, and no player column is needed" with scenarios {
  with_tool(() => {
    (out, printed) = joined(
      "name,team,id\nz,x / y,1\ny / z,x,2\n/ z,xy ,3\n",
      "team,name,id\nx,y / z,9\n",
      "--on team,name",
    )
    expect out == "team,name,shot_id,defense_id\nx,y / z,2,9\n"
    expect printed.lines()[1] == "Unmatched shots: 2. Unmatched defensive events: 0."
  })
}

test "the report and the trace show a key's cells, and keep lookalikes apart" with scenarios {
  with_tool(() => {
    both = "team,name\n" + "x / y,z\n".repeat(3) + "x,y / z\n".repeat(2)
    (_, printed) = joined(both, both, "--on team,name --workers 2 --limit 1 --trace {calm}")
    lines = printed.lines().map(line => line.words().list().join(" "))
    expect printed.contains(" lends x / y / z [")
    expect lines.has("Keys spread, with the estimate that was over the limit of 1 pairs")
    for start in ["team / name shots x events", "x / y / z 3 x 3 9 ", "x / y / z 2 x 2 4 "] {
      expect lines.count(line => line.starts_with(start)) == 1
    }

    expect not printed.lower_ascii().contains("player")
  })
}

test "a key that's malformed, or that a table lacks, is refused" with scenarios {
  with_tool(() => {
    (one, other) = ("player,quarter\nAda,1\n", "player,game\nAda,1\n")
    expect refusal(one, other, "--on player,quarter")
      == "d.csv: the first line has no column named quarter"
    expect refusal(one, other, "--on game") == "s.csv: the first line has no column named game"
    expect refusal(one, other, each("--on player,", "--on=")) == "--on has a blank column name"
    expect refusal(one, other, "--on player,player") == "--on names the column player twice"
  })
}

test "two columns of one name are refused, but a plain join keeps unnamed ones" with scenarios {
  with_tool(() => {
    expect refusal("shot_id,id\n", "shot_id\n", "--on shot_id")
      == "the joined table would have two columns named shot_id"
    expect refusal("defense_id\n", "id,defense_id\n", "--on defense_id")
      == "the joined table would have two columns named defense_id"
    expect refusal("game,,\n", "game\n", "--on game")
      == "the joined table would have two columns named shot_"
    expect joined("player,,\nAda,1,2\n", "player\nAda\n", each("", "--piece 1")).0
      == "player,shot_,shot_\nAda,1,2\n"
  })
}

test "--window keeps the events that are near enough, and their cells as they came" with scenarios {
  with_tool(() => {
    (out, printed) = joined(
      "player,second\nAda,100\n",
      "player,second\nAda,75\nAda,076\nAda,101\nAda,124\n",
      "--window second=-24..0",
    )
    expect out == "player,shot_second,defense_second\nAda,100,076\n"
    expect printed.lines()[1] == "Unmatched shots: 0. Unmatched defensive events: 3."
  })
}

test "a bad window value is refused by its file and line, though it has no partner" with scenarios {
  with_tool(() => {
    (good, option) = ("player,second\nAda,2\n", "--window second=0..5")
    problem = "second is neither blank nor a whole number of up to 18 digits"
    bad = "player,second\nAda,1\nBo,{each("1.5", " ", "+1", "0".repeat(19))}\n"
    expect refusal(bad, good, option) == "s.csv: line 3: {problem}"
    expect refusal(good, "player,second\n\"A\nda\",\n\nBo,x\n", option)
      == "d.csv: line 5: {problem}"
  })
}

test "a window that makes no sense, or whose column a table lacks, is refused" with scenarios {
  with_tool(() => {
    (timed, untimed) = ("player,second\n", "player\n")
    lacks = "the first line has no column named second"
    expect refusal(untimed, timed, "--window second=0..5") == "s.csv: {lacks}"
    expect refusal(timed, untimed, "--window second=0..5") == "d.csv: {lacks}"
    expect refusal(timed, timed, "--window second=5")
      == "--window has to be COLUMN=LOW..HIGH, with whole numbers of up to 18 digits"
    expect refusal(timed, timed, "--window second=5..0") == "--window has LOW above HIGH"
    expect refusal(timed, timed, "--window player=0..5") == "--window is on the key column player"
  })
}

test "--keep adds the unmatched shots and then the events, after the pairs" with scenarios {
  with_tool(() => {
    (out, printed) = joined(
      "player,game,second,zone\nAda,1,500,rim\nAda,1,100,paint\n",
      "player,game,second,action\nAda,2,490,steal\nAda,1,100,block\n",
      "--on game,player --window second=-24..0 --keep both",
    )
    expect out == """
      game,player,shot_second,shot_zone,defense_second,defense_action,found_in
      1,Ada,100,paint,100,block,both
      1,Ada,500,rim,,,shots
      2,Ada,,,490,steal,defense

      """
    expect printed.lines()[1] == "Unmatched shots: 1. Unmatched defensive events: 1."
  })
}

test "an unmatched row is written once, however many rectangles it was copied to" with scenarios {
  with_tool(() => {
    (out, printed) = joined(
      "player,second\nAda,0\nAda,\nAda,0\n",
      "player,second\nAda,90\nAda,0\nAda,\nAda,-1\n",
      "--window second=0..0 --keep shots --limit 1 --workers 4 "
        + "--loss 30 --repeats 50 --crashes 6 --seed 7",
    )
    expect out
      == "player,shot_second,defense_second,found_in\nAda,0,0,both\nAda,0,0,both\nAda,,,shots\n"
    expect printed.lines()[1] == "Unmatched shots: 1. Unmatched defensive events: 3."
  })
}

test "unmatched rows that look alike each get a line" with scenarios {
  with_tool(() => {
    (out, printed) =
      joined("player,id\nCy,1\n", "player,action\nBo,steal\nBo,steal\n", "--keep defense")
    expect out == "player,shot_id,defense_action,found_in\nBo,,steal,defense\nBo,,steal,defense\n"
    expect printed.lines()[1] == "Unmatched shots: 1. Unmatched defensive events: 2."
  })
}

test "--keep refuses any other value, and a key column named found_in" with scenarios {
  with_tool(() => {
    value = each("", "all", "Both", "shots,defense")
    expect refusal("player\n", "player\n", "--keep={value}").contains("--keep")
    both = "found_in\n"
    expect refusal(both, both, "--on found_in --keep both")
      == "the joined table would have two columns named found_in"
    expect joined(both, both, "--on found_in").0 == both
  })
}

test "--piece cuts a key that's under the limit, and its home joins every piece" with scenarios {
  with_tool(() => {
    (out, printed) = joined(
      "player\n" + "a\n".repeat(12),
      "player\n" + "a\n".repeat(6),
      "--workers 2 --limit 72 --piece 36 --trace {calm}",
    )
    expect out == "player\n" + "a\n".repeat(72)
    expect printed.lines()[..3] == [
      "tick 1: worker 0 expects a to be 12 x 6, and reshapes what's waiting into 2 rectangles",
      "tick 1: worker 0 lends a [6..12 x 0..6] to worker 0",
      "tick 1: worker 0 lends a [0..6 x 0..6] to worker 0",
    ]
    expect printed.contains("No player was spread. The limit is 72 pairs.")
  })
}

test "--piece halves a rectangle until it fits, and the third line says how large" with scenarios {
  (piece, most) = each((4, 4), (3, 2))
  with_tool(() => {
    (out, printed) = joined(
      "player,zone\n" + "Ada,rim\n".repeat(4),
      "player,action\n" + "Ada,block\n".repeat(2),
      "--limit 7 --piece {piece} --workers 1 --loss 0 --crashes 0 --slowdowns 0",
    )
    expect out == "player,shot_zone,defense_action\n" + "Ada,rim,block\n".repeat(8)
    expect printed.lines()[2..4] == ["Most comparisons in one rectangle: {most}.", ""]
  })
}

test "--piece 1 gives out single pairs, through losses, repeats and crashes" with scenarios {
  with_tool(() => {
    (out, printed) = joined(
      "player,zone\n" + "Ada,rim\n".repeat(3),
      "player,action\n" + "Ada,block\n".repeat(3),
      "--limit 2 --piece 1 --workers 4 --loss 30 --repeats 50 --crashes 6 --seed 7",
    )
    expect out == "player,shot_zone,defense_action\n" + "Ada,rim,block\n".repeat(9)
    expect printed.lines()[2] == "Most comparisons in one rectangle: 1."
  })
}

test "with a window, --piece counts the pairs compared" with scenarios {
  with_tool(() => {
    (out, printed) = joined(
      "player,second\nAda,10\nAda,50\nAda,50\n",
      "player,second\nAda,99\nAda,10\n",
      "--limit 4 --piece 4 --window second=0..0 --keep shots "
        + "--workers 1 --loss 0 --crashes 0 --slowdowns 0",
    )
    expect out
      == "player,shot_second,defense_second,found_in\nAda,10,10,both\nAda,50,,shots\nAda,50,,shots\n"
    expect printed.lines()[2] == "Most comparisons in one rectangle: 4."
  })
}

test "the third line says 0 if there was no rectangle, and has commas" with scenarios {
  with_tool(() => {
    (out, printed) = joined("player,zone\nAda,rim\n", "player,action\nBo,steal\n", "--piece 10")
    expect out == "player,shot_zone,defense_action\n"
    expect printed.lines()[2] == "Most comparisons in one rectangle: 0."
    both = "player\n" + "a\n".repeat(40)
    expect joined(both, both, "--piece 2000").1.lines()[2]
      == "Most comparisons in one rectangle: 1,600."
  })
}

test "--piece takes only a whole number from 1 up to the limit" with scenarios {
  with_tool(() => {
    (one, other) = ("player,zone\nAda,rim\n", "player,action\nAda,block\n")
    for bad in [" 0", " -1", " 1.5", " 1,000", " many", " 99999999999999999999", "=", ""] {
      expect refusal(one, other, "--piece{bad}").contains("--piece")
    }

    for options in ["--limit 7 --piece 8", "--piece 8 --limit 7", "--piece 5001"] {
      expect refusal(one, other, options).contains("--piece is above --limit")
    }

    for options in ["--piece 1", "--piece 5000", "--piece 5001 --limit 5001"] {
      expect joined(one, other, options).0 == "player,shot_zone,defense_action\nAda,rim,block\n"
    }

    expect run_command("join --help").stdout.contains("--piece N")
  })
}

test "a second --window, --on or --keep is refused" with scenarios {
  (options, name) = each(
    ("--window game=0..0 --window second=-24..0", "--window"),
    ("--on player --on game", "--on"),
    ("--keep shots --keep defense", "--keep"),
  )
  with_tool(() => {
    expect refusal("player,game,second\nAda,1,100\n", "player,game,second\nAda,2,90\n", options)
      == "{name} was given twice (see --help)"
  })
}

// Each option in a command's help that takes a value: its names, and the word for its value.
fn options_of(command: Str) -> List<(List<Text>, Text)> {
  run_command("{command} --help").stdout.lines().filter_map(line => {
    if not line.starts_with("  -") { return none }
    words = line.trim().cut_text("  ").0.words().map(word => "{word.trim_suffix(",")}")
    value = try words.first_where(word => not word.starts_with("-"))
    (words.filter(word => word.starts_with("-")), value)
  })
}

table value_like(word: Str) -> Str {
  "N"       => "3"
  "PATH"    => "new"
  "COLUMNS" => "player"
  "NAME"    => "both"
  else      => "game=0..0"
}

test "any option that takes a value is refused the second time, by either name" with scenarios {
  (command, rest) = each(("generate", "s.csv d.csv"), ("join", "s.csv d.csv -o new"))
  with_tool(() => {
    options = options_of(command)
    expect options.size >= 6
    for (names, word) in options {
      value = value_like(word)
      for first in names {
        for second in names {
          message = refusal_of("{command} {first} {value} {second} {value} {rest}")
          expect names.any(name => message.starts_with("{name} was given twice"))
        }
      }
    }
  })
}

test "a flag may be given twice" with scenarios {
  with_tool(() => {
    once = joined(shots_csv, defense_csv, "--trace")
    expect once.1.starts_with("tick ")
    expect joined(shots_csv, defense_csv, "--trace --trace") == once
  })
}

test "--delay, --speed and --players are refused with a range that starts at 1" with scenarios {
  (command, range) = each(
    ("join s.csv d.csv -o o.csv --delay 65536", "--delay must be 1 to 65535"),
    ("join s.csv d.csv -o o.csv --speed 4294967296", "--speed must be 1 to 4294967295"),
    ("generate s d --players 4294967296", "--players must be 1 to 4294967295"),
  )
  with_tool(() => { expect refusal_of(command) == "{range} (see --help)" })
}

// The bounds that a number is refused with: none, the least, or the least and the most. Each
// command is refused for its files once its options are read, so that a huge value starts no work.
fn bounds_given(command: Str, name: Str, value: Int) -> List<Int> {
  refusal_of("{command} {name} {value}").words().filter_map(word => word.to_int())
}

test "a refusal's range has just the values that its option takes" with scenarios {
  (command, files) = each(("generate", "s.csv s.csv"), ("join", "s.csv missing -o o.csv"))
  with_tool(() => {
    line = "{command} {files}"
    numeric = options_of(command).filter(((_, word)) => word == "N")
    expect numeric.size >= 6
    for (names, _) in numeric {
      for tried in [-1, 0, 1 << 16, 1 << 32] {
        bounds = bounds_given(line, names[0], tried)
        low = bounds.first() else continue
        high = bounds.get(1) else Int.max_value()
        for inside in [low, high] { expect bounds_given(line, names[0], inside) == [] }
        expect bounds_given(line, names[0], low - 1) == bounds
        if bounds.size > 1 { expect bounds_given(line, names[0], high + 1) == bounds }
      }
    }
  })
}

// Keys are drawn from few cells, so that rows often share one.
table KeyCell | text: Str {
  blank       | ""
  slash       | " / "
  comma       | ","
}

data Sample { team: KeyCell, name: KeyCell, second: Second?, note: Odd }
type Second = Int where -2 <= it <= 2
type Samples = List<Sample> where it.size <= 10

data Asked {
  is_on_both: Bool,
  bounds: (Second, Second)?,
  keep: Keep?,
  piece: TinyPieceLimit?,
  seed: u8,
}

type TinyPieceLimit = Int where 1 <= it <= 2

fn Sample.second_text(self) -> Text { @second.map(second => "{second}") else "" }

fn Sample.key(self, asked: Asked) -> List<Text> {
  if asked.is_on_both { [@name.text, @team.text] } else { [@name.text] }
}

fn Sample.others(self, asked: Asked) -> List<Text> {
  own: List<Text> = [@second_text(), @note.text]
  if asked.is_on_both { own } else { [@team.text] + own }
}

fn Asked.pairs_up(self, shot: Sample, event: Sample) -> Bool {
  if shot.name != event.name or (@is_on_both and shot.team != event.team) { return false }
  (one, other) = @bounds else return true
  (some(start), some(end)) = (shot.second, event.second) else return false
  min(one, other) <= end - start <= max(one, other)
}

fn Asked.options(self) -> Text {
  var options = if @is_on_both { "--on name,team" } else { "--on name" }
  if @bounds is some((one, other)) {
    options += " --window second={min(one, other)}..{max(one, other)}"
  }

  if @keep is some(keep) { options += " --keep {keep.name}" }
  if @piece is some(pairs) { options += " --piece {pairs}" }
  options + " --workers 3 --limit 2 --speed 1 --loss 30 --repeats 30 --seed {@seed}"
}

fn sample_csv(rows: [Sample]) -> Text {
  csv_text("team,second,name,note", rows.map(row => [
    row.team.text,
    row.second_text(),
    row.name.text,
    row.note.text,
  ]))
}

test "any options agree with nested loops" (shots: Samples, defense: Samples, asked: Asked)
    with scenarios {
  var pairs = List<List<Text>>()
  for shot in shots {
    for event in defense.filter(each => asked.pairs_up(shot, each)) {
      var line = shot.key(asked) + shot.others(asked) + event.others(asked)
      if asked.keep is not none { line.push("both") }
      pairs.push(line)
    }
  }

  blanks: List<Text> = List.filled(if asked.is_on_both { 2 } else { 3 }, "")
  lone_shots = shots
    .filter(shot => not defense.any(event => asked.pairs_up(shot, event)))
    .map(shot => shot.key(asked) + shot.others(asked) + blanks + ["shots"])
  lone_events = defense
    .filter(event => not shots.any(shot => asked.pairs_up(shot, event)))
    .map(event => event.key(asked) + blanks + event.others(asked) + ["defense"])
  groups: List<List<List<Text>>> = match asked.keep {
    none => [pairs]
    some(:shots) => [pairs, lone_shots]
    some(:defense) => [pairs, lone_events]
    some(:both) => [pairs, lone_shots, lone_events]
  }

  with_tool(() => {
    (out, printed) = joined(sample_csv(shots), sample_csv(defense), asked.options())
    check_rows(out, groups)
    expect printed.lines()[0].contains(" into {pairs.size} pairs,")
    expect printed.lines()[1]
      == "Unmatched shots: {lone_shots.size}. Unmatched defensive events: {lone_events.size}."
    if asked.piece is some(piece) {
      most = figure(printed.replace(".", ""), "Most comparisons in one rectangle:")
      expect min(pairs.size, 1) <= most <= piece
    } else {
      expect printed.lines()[2] == ""
    }
  })
}

test "join says what's wrong with its input, and writes nothing" with scenarios {
  with_tool(() => {
    expect refusal_of("join s.csv missing -o o.csv") == "\"missing\": no such file or folder"
    expect refusal("name,zone\n", defense_csv, "")
      == "s.csv: the first line has no column named player"
    (name, value) =
      each(("--workers", 0), ("--limit", 0), ("--speed", 0), ("--delay", 0), ("--loss", 100))
    expect refusal(shots_csv, defense_csv, "{name} {value}").starts_with(name)
  })
}

test "join doesn't overwrite an input, and reports a failed write" with scenarios {
  with_tool(() => {
    expect refusal_of("join s.csv d.csv -o ./d.csv") == "--out is one of the input tables"
    expect run_command("join s.csv d.csv -o nowhere/out").exit_code == 3
  })
}

test "one file may be both tables" with scenarios {
  with_tool(() => {
    expect run_command("join s.csv s.csv -o same.csv").exit_code == 0
    expect contents("same.csv") == joined(shots_csv, shots_csv, "").0
  })
}

// Two tables, another way to name each, a file that isn't one, names of nothing, and a folder.
table Place   | path: Str {
  shots       | "s.csv"
  shots_again | "./s.csv"
  defense     | "d.csv"
  linked      | "link"
  notes       | "notes"
  unused      | "new"
  unreachable | "nowhere/new"
  folder      | "folder"
}

type Request = generate(Place, Place) | join(Place, Place, Place)

fn command_line(request: Request) -> Text {
  match request {
    :generate(first, second) => "generate {first.path} {second.path} --shot-rows 1 --defense-rows 1"
    :join(first, second, out) => "join {first.path} {second.path} -o {out.path}"
  }
}

test "a command that's refused, or can't write a table, changes no file" (request: Request)
    with scenarios {
  with_tool(() => {
    write_file("notes", "not a table\n")
    write_file("folder/notes", "")
    scenarios.main_host().edit_disk(disk => {
      with Fs, Disk, FileInfo, FileControl = edit disk {
        file_details.make_symlink("d.csv", "link")
      }
    })

    before = all_files()
    if run_command(command_line(request)).exit_code != 0 { expect all_files() == before }
  })
}

// The disk fails one change after so many, or has so much room in all, or for each file.
type DiskTrouble = failing_change(Int) | room(Int) | room_per_file(Int)

// Runs a command on a disk in trouble, and then on a sound one. Returns whether it failed.
fn fails_cleanly(command: Str, trouble: DiskTrouble) -> Bool {
  write_file("first", "the old first\n")
  write_file("second", "the old second\n")
  for name in ["new", "newer"] {
    if read_file(name) is not none { scenarios.remove_file(name) }
  }

  before = all_files()
  (free_bytes, max_file_size) = scenarios.main_host().edit_disk(disk => {
    sound = (disk.free_bytes, disk.max_file_size)
    match trouble {
      :failing_change(after) => disk.failing_changes = [after]
      :room(bytes) => disk.free_bytes = bytes
      :room_per_file(bytes) => disk.max_file_size = bytes
    }

    sound
  })

  exit_code = run_command(command).exit_code
  after = all_files()
  scenarios.main_host().edit_disk(disk => {
    disk.failing_changes = []
    disk.free_bytes = free_bytes
    disk.max_file_size = max_file_size
  })

  expect run_command(command).exit_code == 0
  expect (exit_code, after) == if exit_code == 0 { (0, all_files()) } else { (3, before) }
  exit_code != 0
}

test "wherever the disk fails, a command writes all of its tables or changes no file"
    with scenarios {
  command = each(
    "generate first second --shot-rows 8 --defense-rows 1",
    "generate first second --shot-rows 1 --defense-rows 8",
    "generate new second --shot-rows 8 --defense-rows 1",
    "generate first new --shot-rows 8 --defense-rows 1",
    "generate new newer --shot-rows 1 --defense-rows 8",
    "join s.csv d.csv -o first",
    "join s.csv d.csv -o new",
  )
  troubles: List<DiskTrouble> = each(
    List.filled_by(20, step => DiskTrouble.failing_change(step)),
    List.filled_by(20, step => DiskTrouble.room(25 * step)),
    List.filled_by(20, step => DiskTrouble.room_per_file(25 * step)),
  )
  with_tool(() => {
    failures = troubles.map(trouble => fails_cleanly(command, trouble))

    // The troubles reach from the command's first change to beyond its last.
    expect failures.has(true) and failures.last() == false
  })
}

// What's printed by a join of one player's 12 shots and 6 events.
fn one_star_report(options: Str) -> Text {
  joined("player\n" + "a\n".repeat(12), "player\n" + "a\n".repeat(6), options).1
}

// Each worker starts with 6 shots and 3 events. The home is sent the other's 9 rows, joins one
// square of 6 by 6, and sends 12 rows for the other square.
test "the report of a run that's small enough to work out by hand" with scenarios {
  with_tool(() => {
    expect one_star_report("--workers 2 --limit 36 {calm}") == """
      Joined 12 shots and 6 defensive events into 72 pairs, in 4 ticks.
      Unmatched shots: 0. Unmatched defensive events: 0.

      Players spread, with the estimate that was over the limit of 36 pairs
      player  shots x events  pairs  estimate  reshapes  rectangles  workers  rows lent
      a               12 x 6     72        72         1           2        2         12

      Load
      worker  pairs kept  pairs wasted  rows sent to it  pairs if not spread
      0               36             0                9                   72
      1               36             0               12                    0
      The busiest worker made 50.0% of the table. Dividing by player alone, one would have made 100.0%.

      Rows sent between workers
      to their players' homes, with resends           9
      for rectangles that were kept                  12
      for rectangles that were taken back             0
      for rectangles, again after a loss or a crash   0
      in all                                         21
      That's 1.17 for each input row.

      Messages and faults
      messages sent          6
      messages lost          0
      messages repeated      0
      crashes                0
      slowdowns              0
      rectangles reassigned  0
      rectangles divided     0

      """
  })
}

test "with a window, the report counts the pairs compared, and says so" with scenarios {
  with_tool(() => {
    (_, printed) = joined(
      "player,second\n" + "a,0\n".repeat(12),
      "player,second\n" + "a,0\n" + "a,1\n".repeat(4) + "a,\n",
      "--window second=0..0 --workers 2 --limit 36 {calm}",
    )
    expect printed.starts_with("""
      Joined 12 shots and 6 defensive events into 12 pairs, in 4 ticks.
      Unmatched shots: 0. Unmatched defensive events: 5.

      Players spread, with the estimate that was over the limit of 36 pairs compared
      player  shots x events  pairs compared  estimate  reshapes  rectangles  workers  rows lent
      a               12 x 6              72        72         1           2        2         12

      Load
      worker  comparisons kept  comparisons wasted  rows sent to it  comparisons if not spread
      0                     36                   0                9                         72
      1                     36                   0               12                          0
      The busiest worker made 50.0% of the comparisons.
      """)
  })
}

test "each option causes its own kind of trouble, and no other" with scenarios {
  (options, expected) = each(
    ("--loss 50 --repeats 0 --crashes 0 --slowdowns 0", (true, false, 0, 0)),
    ("--loss 0 --repeats 50 --crashes 0 --slowdowns 0", (false, true, 0, 0)),
    ("--loss 0 --repeats 0 --crashes 3 --slowdowns 1", (false, false, 3, 1)),
  )
  with_tool(() => {
    printed = one_star_report(options)
    has_losses = figure(printed, "messages lost") > 0
    has_repeats = figure(printed, "messages repeated") > 0
    expect (has_losses, has_repeats, figure(printed, "crashes"), figure(printed, "slowdowns"))
      == expected
  })
}

test "--speed and --delay set how long a run takes" with scenarios {
  with_tool(() => {
    faultless = "--loss 0 --repeats 0 --crashes 0 --slowdowns 0"

    // One worker takes 3 ticks to gather the rows, 72 / 4 to join them, and 1 to accept the result.
    expect one_star_report("{faultless} --workers 1 --speed 4").lines()[0].ends_with("in 22 ticks.")
    expect one_star_report("{faultless} --delay 50").lines()[0]
      != one_star_report("{faultless} --delay 1").lines()[0]
  })
}

test "the report lists the ten largest players that were spread" with scenarios {
  with_tool(() => {
    // Player pN has N shots and N events.
    rows = List.filled_by(12, index => "p{index + 10}\n".repeat(index + 10))
    both = "player\n" + rows.join("")
    (_, printed) = joined(both, both, "--limit 4 {calm}")
    lines = printed.lines()
    expect lines[5..15].map(line => "{line[..3]}") == List.filled_by(10, rank => "p{21 - rank}")
    expect lines[15] == "and 2 more"
  })
}

test "the report's second line counts unmatched rows, with commas" with scenarios {
  with_tool(() => {
    (_, printed) = joined("player\n" + "a\n".repeat(1001), "player\n" + "b\n".repeat(1000), "")
    expect printed.lines()[1] == "Unmatched shots: 1,001. Unmatched defensive events: 1,000."
  })
}

test "empty tables give a header, and a report with no ratios" with scenarios {
  with_tool(() => {
    (out, printed) = joined("player\n", "player\n", "")
    expect out == "player\n"
    expect printed.contains("No player was spread.") and not printed.contains("%")
  })
}

test "--trace tells each decision, and then gives the same report" with scenarios {
  with_tool(() => {
    options = "--workers 2 --limit 36 {calm}"
    expect one_star_report("{options} --trace") == """
      tick 1: worker 0 expects a to be 12 x 6, and reshapes what's waiting into 2 rectangles
      tick 1: worker 0 lends a [6..12 x 0..6] to worker 0
      tick 1: worker 0 lends a [0..6 x 0..6] to worker 1
      tick 3: worker 0 accepts a [6..12 x 0..6] from worker 0
      tick 3: worker 0 accepts a [0..6 x 0..6] from worker 1
      {one_star_report(options)}
      """
  })
}

test "a seed repeats a run exactly, faults and all" with scenarios {
  with_tool(() => {
    options = "--limit 9 --speed 1 --loss 30 --trace"
    first = one_star_report(options)
    expect one_star_report(options) == first
    expect one_star_report("{options} --seed 2") != first
  })
}
