// Rule 8: --piece, the most pairs in one rectangle.
import server/scenarios { run_command }
import /src/main { calm, joined, refusal, with_tool }

test "--piece cuts a key that's under the limit, and its home joins all of it" with scenarios {
  with_tool(() => {
    (out, printed) = joined(
      "player\n" + "a\n".repeat(12),
      "player\n" + "a\n".repeat(6),
      "--workers 2 --limit 72 --piece 36 --trace {calm}",
    )
    expect out == "player\n" + "a\n".repeat(72)
    expect printed.lines()[..3] == [
      "tick 1: worker 0 expects a to be 12 x 6, and reshapes what's waiting into 2 rectangles",
      "tick 1: worker 0 lends a [6..12 x 0..6] to worker 0",
      "tick 1: worker 0 lends a [0..6 x 0..6] to worker 0",
    ]
    expect printed.contains("No player was spread. The limit is 72 pairs.")
  })
}

test "--piece halves a rectangle until it fits, and the third line says how large" with scenarios {
  (piece, most) = each((4, 4), (3, 2))
  with_tool(() => {
    (out, printed) = joined(
      "player,zone\n" + "Ada,rim\n".repeat(4),
      "player,action\n" + "Ada,block\n".repeat(2),
      "--limit 7 --piece {piece} --workers 1 --loss 0 --crashes 0 --slowdowns 0",
    )
    expect out == "player,shot_zone,defense_action\n" + "Ada,rim,block\n".repeat(8)
    expect printed.lines()[2..4] == ["Most comparisons in one rectangle: {most}.", ""]
  })
}

test "--piece 1 gives out single pairs, through losses, repeats and crashes" with scenarios {
  with_tool(() => {
    (out, printed) = joined(
      "player,zone\n" + "Ada,rim\n".repeat(3),
      "player,action\n" + "Ada,block\n".repeat(3),
      "--limit 2 --piece 1 --workers 4 --loss 30 --repeats 50 --crashes 6 --seed 7",
    )
    expect out == "player,shot_zone,defense_action\n" + "Ada,rim,block\n".repeat(9)
    expect printed.lines()[2] == "Most comparisons in one rectangle: 1."
  })
}

test "with a window, --piece counts the pairs compared" with scenarios {
  with_tool(() => {
    (out, printed) = joined(
      "player,second\nAda,10\nAda,50\nAda,50\n",
      "player,second\nAda,99\nAda,10\n",
      "--limit 4 --piece 4 --window second=0..0 --keep shots "
        + "--workers 1 --loss 0 --crashes 0 --slowdowns 0",
    )
    expect out
      == "player,shot_second,defense_second,found_in\nAda,10,10,both\nAda,50,,shots\nAda,50,,shots\n"
    expect printed.lines()[2] == "Most comparisons in one rectangle: 4."
  })
}

test "the third line says 0 if there was no rectangle, and has commas" with scenarios {
  with_tool(() => {
    (out, printed) = joined("player,zone\nAda,rim\n", "player,action\nBo,steal\n", "--piece 10")
    expect out == "player,shot_zone,defense_action\n"
    expect printed.lines()[2] == "Most comparisons in one rectangle: 0."
    both = "player\n" + "a\n".repeat(40)
    expect joined(both, both, "--piece 2000").1.lines()[2]
      == "Most comparisons in one rectangle: 1,600."
  })
}

test "--piece takes only a whole number from 1 up to the limit" with scenarios {
  with_tool(() => {
    (one, other) = ("player,zone\nAda,rim\n", "player,action\nAda,block\n")
    for bad in [" 0", " -1", " 1.5", " 1,000", " many", " 99999999999999999999", "=", ""] {
      expect refusal(one, other, "--piece{bad}").contains("--piece")
    }

    for options in ["--limit 7 --piece 8", "--piece 8 --limit 7", "--piece 5001"] {
      expect refusal(one, other, options).contains("--piece is above --limit")
    }

    for options in ["--piece 1", "--piece 5000", "--piece 5001 --limit 5001"] {
      expect joined(one, other, options).0 == "player,shot_zone,defense_action\nAda,rim,block\n"
    }

    expect run_command("join --help").stdout.contains("--piece N")
  })
}
