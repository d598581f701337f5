// Rule 1: which rows are paired, by their keys and the window.
import server/scenarios { run_command }
import /src/main { contents, defense_csv, joined, shots_csv, with_tool }

test "join writes each matching pair once, even of rows that look alike" with scenarios {
  options = each("", "--limit 1 --workers 3 --loss 40 --repeats 40 --crashes 6", "--workers 1")
  with_tool(() => {
    (out, _) = joined(shots_csv, defense_csv, options)
    lines = out.lines()
    expect lines[0] == "player,shot_zone,defense_action"
    expect lines[1..].sorted() == [
      "Ada,corner,block", "Ada,corner,steal", "Ada,rim,block", "Ada,rim,block", "Ada,rim,steal",
      "Ada,rim,steal", "Bo,paint,steal",
    ]
  })
}

test "one file may be both tables" with scenarios {
  with_tool(() => {
    expect run_command("join s.csv s.csv -o same.csv").exit_code == 0
    expect contents("same.csv") == joined(shots_csv, shots_csv, "").0
  })
}

test "--on joins on several columns, wherever each table has them" with scenarios {
  with_tool(() => {
    (out, printed) = joined(
      "player,id,game\nAda,1,1\nAda,2,2\nBo,3,1\n",
      "game,player,action\n2,Ada,block\n2,Bo,steal\n",
      "--on player,game",
    )
    expect out == "player,game,shot_id,defense_action\nAda,2,2,block\n"
    expect printed.lines()[1] == "Unmatched shots: 2. Unmatched defensive events: 1."
  })
}

test "keys that look alike don't match, and no player column is needed" with scenarios {
  with_tool(() => {
    (out, printed) = joined(
      "name,team,id\nz,x / y,1\ny / z,x,2\n/ z,xy ,3\n",
      "team,name,id\nx,y / z,9\n",
      "--on team,name",
    )
    expect out == "team,name,shot_id,defense_id\nx,y / z,2,9\n"
    expect printed.lines()[1] == "Unmatched shots: 2. Unmatched defensive events: 0."
  })
}

test "--window keeps the events that are near enough, and their cells as they came" with scenarios {
  with_tool(() => {
    (out, printed) = joined(
      "player,second\nAda,100\n",
      "player,second\nAda,75\nAda,076\nAda,101\nAda,124\n",
      "--window second=-24..0",
    )
    expect out == "player,shot_second,defense_second\nAda,100,076\n"
    expect printed.lines()[1] == "Unmatched shots: 0. Unmatched defensive events: 3."
  })
}
