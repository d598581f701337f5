// Rule 7: the unmatched rows, which --keep writes.
import server/scenarios
import /src/main { joined, with_tool }

test "--keep adds the unmatched shots and then the events, after the pairs" with scenarios {
  with_tool(() => {
    (out, printed) = joined(
      "player,game,second,zone\nAda,1,500,rim\nAda,1,100,paint\n",
      "player,game,second,action\nAda,2,490,steal\nAda,1,100,block\n",
      "--on game,player --window second=-24..0 --keep both",
    )
    expect out == """
      game,player,shot_second,shot_zone,defense_second,defense_action,found_in
      1,Ada,100,paint,100,block,both
      1,Ada,500,rim,,,shots
      2,Ada,,,490,steal,defense

      """
    expect printed.lines()[1] == "Unmatched shots: 1. Unmatched defensive events: 1."
  })
}

test "an unmatched row is written once, however many rectangles it was copied to" with scenarios {
  with_tool(() => {
    (out, printed) = joined(
      "player,second\nAda,0\nAda,\nAda,0\n",
      "player,second\nAda,90\nAda,0\nAda,\nAda,-1\n",
      "--window second=0..0 --keep shots --limit 1 --workers 4 "
        + "--loss 30 --repeats 50 --crashes 6 --seed 7",
    )
    expect out
      == "player,shot_second,defense_second,found_in\nAda,0,0,both\nAda,0,0,both\nAda,,,shots\n"
    expect printed.lines()[1] == "Unmatched shots: 1. Unmatched defensive events: 3."
  })
}

test "unmatched rows that look alike each get a line" with scenarios {
  with_tool(() => {
    (out, printed) =
      joined("player,id\nCy,1\n", "player,action\nBo,steal\nBo,steal\n", "--keep defense")
    expect out == "player,shot_id,defense_action,found_in\nBo,,steal,defense\nBo,,steal,defense\n"
    expect printed.lines()[1] == "Unmatched shots: 1. Unmatched defensive events: 2."
  })
}

test "the report's second line counts unmatched rows, with commas" with scenarios {
  with_tool(() => {
    (_, printed) = joined("player\n" + "a\n".repeat(1001), "player\n" + "b\n".repeat(1000), "")
    expect printed.lines()[1] == "Unmatched shots: 1,001. Unmatched defensive events: 1,000."
  })
}

test "kept rows are quoted as pairs are, and empty lines aren't rows" with scenarios {
  with_tool(() => {
    (out, printed) = joined(
      "zone,player\r\n\r\n\"deep, left\",\"Vance, Jr.\"\r\nrim,\r\n",
      "player,note\n\"Vance, Jr.\",\"a \"\"big\"\" block\"\n\n\"O\"\"Neal\",steal\n",
      "--keep both",
    )
    expect out.lines() == [
      `player,shot_zone,defense_note,found_in`,
      `"Vance, Jr.","deep, left","a ""big"" block",both`,
      `,rim,,shots`,
      `"O""Neal",,steal,defense`,
    ]
    expect printed.lines()[1] == "Unmatched shots: 1. Unmatched defensive events: 1."
  })
}
