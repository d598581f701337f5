// What `join` says of tables, keys and windows that it can't use.
import server/scenarios
import /src/main { defense_csv, joined, refusal, refusal_of, shots_csv, with_tool }

test "join says what's wrong with its input, and writes nothing" with scenarios {
  with_tool(() => {
    expect refusal_of("join s.csv missing -o o.csv") == "\"missing\": no such file or folder"
    expect refusal("name,zone\n", defense_csv, "")
      == "s.csv: the first line has no column named player"
    (name, value) =
      each(("--workers", 0), ("--limit", 0), ("--speed", 0), ("--delay", 0), ("--loss", 100))
    expect refusal(shots_csv, defense_csv, "{name} {value}").starts_with(name)
  })
}

test "a key that's malformed, or that a table lacks, is refused" with scenarios {
  with_tool(() => {
    (one, other) = ("player,quarter\nAda,1\n", "player,game\nAda,1\n")
    expect refusal(one, other, "--on player,quarter")
      == "d.csv: the first line has no column named quarter"
    expect refusal(one, other, "--on game") == "s.csv: the first line has no column named game"
    expect refusal(one, other, each("--on player,", "--on=")) == "--on has a blank column name"
    expect refusal(one, other, "--on player,player") == "--on names the column player twice"
  })
}

test "a bad window value is refused by its file and line, though it has no partner" with scenarios {
  with_tool(() => {
    (good, option) = ("player,second\nAda,2\n", "--window second=0..5")
    problem = "second is neither blank nor a whole number of up to 18 digits"
    bad = "player,second\nAda,1\nBo,{each("1.5", " ", "+1", "0".repeat(19))}\n"
    expect refusal(bad, good, option) == "s.csv: line 3: {problem}"
    expect refusal(good, "player,second\n\"A\nda\",\n\nBo,x\n", option)
      == "d.csv: line 5: {problem}"
  })
}

test "a window that makes no sense, or whose column a table lacks, is refused" with scenarios {
  with_tool(() => {
    (timed, untimed) = ("player,second\n", "player\n")
    lacks = "the first line has no column named second"
    expect refusal(untimed, timed, "--window second=0..5") == "s.csv: {lacks}"
    expect refusal(timed, untimed, "--window second=0..5") == "d.csv: {lacks}"
    expect refusal(timed, timed, "--window second=5")
      == "--window has to be COLUMN=LOW..HIGH, with whole numbers of up to 18 digits"
    expect refusal(timed, timed, "--window second=5..0") == "--window has LOW above HIGH"
    expect refusal(timed, timed, "--window player=0..5") == "--window is on the key column player"
  })
}

test "--keep refuses any other value, and a key column named found_in" with scenarios {
  with_tool(() => {
    value = each("", "all", "Both", "shots,defense")
    expect refusal("player\n", "player\n", "--keep={value}").contains("--keep")
    both = "found_in\n"
    expect refusal(both, both, "--on found_in --keep both")
      == "the joined table would have two columns named found_in"
    expect joined(both, both, "--on found_in").0 == both
  })
}

test "two columns of one name are refused, but a plain join keeps unnamed ones" with scenarios {
  with_tool(() => {
    expect refusal("shot_id,id\n", "shot_id\n", "--on shot_id")
      == "the joined table would have two columns named shot_id"
    expect refusal("defense_id\n", "id,defense_id\n", "--on defense_id")
      == "the joined table would have two columns named defense_id"
    expect refusal("game,,\n", "game\n", "--on game")
      == "the joined table would have two columns named shot_"
    expect joined("player,,\nAda,1,2\n", "player\nAda\n", each("", "--piece 1")).0
      == "player,shot_,shot_\nAda,1,2\n"
  })
}

test "unnamed columns are refused with --on, though it names the default key" with scenarios {
  with_tool(() => {
    (shots, defense) = ("player,,\nAda,1,2\n", "player,action\nAda,block\n")
    expect refusal(shots, defense, "--on player")
      == "the joined table would have two columns named shot_"
    (out, printed) = joined(shots, defense, "--piece 1")
    expect out == "player,shot_,shot_,defense_action\nAda,1,2,block\n"
    expect printed.lines()[1] == "Unmatched shots: 0. Unmatched defensive events: 0."
  })
}

test "unnamed columns are refused with --window or --keep" with scenarios {
  with_tool(() => {
    options = each("--window second=0..0", "--keep shots")
    expect refusal("player,second\n", "player,second,,\n", options)
      == "the joined table would have two columns named defense_"
  })
}
