// Rule 9: no option is given twice. And the range in a refusal is the true one.
import server/scenarios { run_command }
import /src/main { defense_csv, joined, refusal, refusal_of, shots_csv, with_tool }

test "a second --window, --on or --keep is refused" with scenarios {
  (options, name) = each(
    ("--window game=0..0 --window second=-24..0", "--window"),
    ("--on player --on game", "--on"),
    ("--keep shots --keep defense", "--keep"),
  )
  with_tool(() => {
    expect refusal("player,game,second\nAda,1,100\n", "player,game,second\nAda,2,90\n", options)
      == "{name} was given twice (see --help)"
  })
}

// Each option in a command's help that takes a value: its names, and the word for its value.
fn options_of(command: Str) -> List<(List<Text>, Text)> {
  run_command("{command} --help").stdout.lines().filter_map(line => {
    if not line.starts_with("  -") { return none }
    words = line.trim().cut_text("  ").0.words().map(word => "{word.trim_suffix(",")}")
    value = try words.first_where(word => not word.starts_with("-"))
    (words.filter(word => word.starts_with("-")), value)
  })
}

table value_like(word: Str) -> Str {
  "N"       => "3"
  "PATH"    => "new"
  "COLUMNS" => "player"
  "NAME"    => "both"
  else      => "game=0..0"
}

test "any option that takes a value is refused the second time, by either name" with scenarios {
  (command, rest) = each(("generate", "s.csv d.csv"), ("join", "s.csv d.csv -o new"))
  with_tool(() => {
    options = options_of(command)
    expect options.size >= 6
    for (names, word) in options {
      value = value_like(word)
      for first in names {
        for second in names {
          message = refusal_of("{command} {first} {value} {second} {value} {rest}")
          expect names.any(name => message.starts_with("{name} was given twice"))
        }
      }
    }
  })
}

test "a flag may be given twice" with scenarios {
  with_tool(() => {
    once = joined(shots_csv, defense_csv, "--trace")
    expect once.1.starts_with("tick ")
    expect joined(shots_csv, defense_csv, "--trace --trace") == once
  })
}

test "--delay, --speed and --players are refused with a range that starts at 1" with scenarios {
  (command, range) = each(
    ("join s.csv d.csv -o o.csv --delay 65536", "--delay must be 1 to 65535"),
    ("join s.csv d.csv -o o.csv --speed 4294967296", "--speed must be 1 to 4294967295"),
    ("generate s d --players 4294967296", "--players must be 1 to 4294967295"),
  )
  with_tool(() => { expect refusal_of(command) == "{range} (see --help)" })
}

// The bounds that a number is refused with: none, the least, or the least and the most. Each
// command is refused for its files once its options are read, so that a huge value starts no work.
fn bounds_given(command: Str, name: Str, value: Int) -> List<Int> {
  refusal_of("{command} {name} {value}").words().filter_map(word => word.to_int())
}

test "a refusal's range has just the values that its option takes" with scenarios {
  (command, files) = each(("generate", "s.csv s.csv"), ("join", "s.csv missing -o o.csv"))
  with_tool(() => {
    line = "{command} {files}"
    numeric = options_of(command).filter(((_, word)) => word == "N")
    expect numeric.size >= 6
    for (names, _) in numeric {
      for tried in [-1, 0, 1 << 16, 1 << 32] {
        bounds = bounds_given(line, names[0], tried)
        low = bounds.first() else continue
        high = bounds.get(1) else Int.max_value()
        for inside in [low, high] { expect bounds_given(line, names[0], inside) == [] }
        expect bounds_given(line, names[0], low - 1) == bounds
        if bounds.size > 1 { expect bounds_given(line, names[0], high + 1) == bounds }
      }
    }
  })
}
