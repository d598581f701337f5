// Rule 6: the report and the trace as they are printed, and how the options show in them.
import server/scenarios
import /src/main { calm, figure, joined, with_tool }

// What's printed by a join of one player's 12 shots and 6 events.
fn one_star_report(options: Str) -> Text {
  joined("player\n" + "a\n".repeat(12), "player\n" + "a\n".repeat(6), options).1
}

// Each worker starts with 6 shots and 3 events. The home is sent the other's 9 rows, joins one
// square of 6 by 6, and sends 12 rows for the other square.
test "the report of a run that's small enough to work out by hand" with scenarios {
  with_tool(() => {
    expect one_star_report("--workers 2 --limit 36 {calm}") == """
      Joined 12 shots and 6 defensive events into 72 pairs, in 4 ticks.
      Unmatched shots: 0. Unmatched defensive events: 0.

      Players spread, with the estimate that was over the limit of 36 pairs
      player  shots x events  pairs  estimate  reshapes  rectangles  workers  rows lent
      a               12 x 6     72        72         1           2        2         12

      Load
      worker  pairs kept  pairs wasted  rows sent to it  pairs if not spread
      0               36             0                9                   72
      1               36             0               12                    0
      The busiest worker made 50.0% of the table. Dividing by player alone, one would have made 100.0%.

      Rows sent between workers
      to their players' homes, with resends           9
      for rectangles that were kept                  12
      for rectangles that were taken back             0
      for rectangles, again after a loss or a crash   0
      in all                                         21
      That's 1.17 for each input row.

      Messages and faults
      messages sent          6
      messages lost          0
      messages repeated      0
      crashes                0
      slowdowns              0
      rectangles reassigned  0
      rectangles divided     0

      """
  })
}

test "with a window, the report counts the pairs compared, and says so" with scenarios {
  with_tool(() => {
    (_, printed) = joined(
      "player,second\n" + "a,0\n".repeat(12),
      "player,second\n" + "a,0\n" + "a,1\n".repeat(4) + "a,\n",
      "--window second=0..0 --workers 2 --limit 36 {calm}",
    )
    expect printed.starts_with("""
      Joined 12 shots and 6 defensive events into 12 pairs, in 4 ticks.
      Unmatched shots: 0. Unmatched defensive events: 5.

      Players spread, with the estimate that was over the limit of 36 pairs compared
      player  shots x events  pairs compared  estimate  reshapes  rectangles  workers  rows lent
      a               12 x 6              72        72         1           2        2         12

      Load
      worker  comparisons kept  comparisons wasted  rows sent to it  comparisons if not spread
      0                     36                   0                9                         72
      1                     36                   0               12                          0
      The busiest worker made 50.0% of the comparisons.
      """)
  })
}

test "the report lists the ten largest players that were spread" with scenarios {
  with_tool(() => {
    // Player pN has N shots and N events.
    rows = List.filled_by(12, index => "p{index + 10}\n".repeat(index + 10))
    both = "player\n" + rows.join("")
    (_, printed) = joined(both, both, "--limit 4 {calm}")
    lines = printed.lines()
    expect lines[5..15].map(line => "{line[..3]}") == List.filled_by(10, rank => "p{21 - rank}")
    expect lines[15] == "and 2 more"
  })
}

test "the report and the trace show a key's cells, and keep lookalikes apart" with scenarios {
  with_tool(() => {
    both = "team,name\n" + "x / y,z\n".repeat(3) + "x,y / z\n".repeat(2)
    (_, printed) = joined(both, both, "--on team,name --workers 2 --limit 1 --trace {calm}")
    lines = printed.lines().map(line => line.words().list().join(" "))
    expect printed.contains(" lends x / y / z [")
    expect lines.has("Keys spread, with the estimate that was over the limit of 1 pairs")
    for start in ["team / name shots x events", "x / y / z 3 x 3 9 ", "x / y / z 2 x 2 4 "] {
      expect lines.count(line => line.starts_with(start)) == 1
    }

    expect not printed.lower_ascii().contains("player")
  })
}

test "empty tables give a header, and a report with no ratios" with scenarios {
  with_tool(() => {
    (out, printed) = joined("player\n", "player\n", "")
    expect out == "player\n"
    expect printed.contains("No player was spread.") and not printed.contains("%")
  })
}

test "each option causes its own kind of trouble, and no other" with scenarios {
  (options, expected) = each(
    ("--loss 50 --repeats 0 --crashes 0 --slowdowns 0", (true, false, 0, 0)),
    ("--loss 0 --repeats 50 --crashes 0 --slowdowns 0", (false, true, 0, 0)),
    ("--loss 0 --repeats 0 --crashes 3 --slowdowns 1", (false, false, 3, 1)),
  )
  with_tool(() => {
    printed = one_star_report(options)
    has_losses = figure(printed, "messages lost") > 0
    has_repeats = figure(printed, "messages repeated") > 0
    expect (has_losses, has_repeats, figure(printed, "crashes"), figure(printed, "slowdowns"))
      == expected
  })
}

test "--speed and --delay set how long a run takes" with scenarios {
  with_tool(() => {
    faultless = "--loss 0 --repeats 0 --crashes 0 --slowdowns 0"

    // One worker takes 3 ticks to gather the rows, 72 / 4 to join them, and 1 to accept the result.
    expect one_star_report("{faultless} --workers 1 --speed 4").lines()[0].ends_with("in 22 ticks.")
    expect one_star_report("{faultless} --delay 50").lines()[0]
      != one_star_report("{faultless} --delay 1").lines()[0]
  })
}

test "--trace tells each decision, and then gives the same report" with scenarios {
  with_tool(() => {
    options = "--workers 2 --limit 36 {calm}"
    expect one_star_report("{options} --trace") == """
      tick 1: worker 0 expects a to be 12 x 6, and reshapes what's waiting into 2 rectangles
      tick 1: worker 0 lends a [6..12 x 0..6] to worker 0
      tick 1: worker 0 lends a [0..6 x 0..6] to worker 1
      tick 3: worker 0 accepts a [6..12 x 0..6] from worker 0
      tick 3: worker 0 accepts a [0..6 x 0..6] from worker 1
      {one_star_report(options)}
      """
  })
}

test "a seed repeats a run exactly, faults and all" with scenarios {
  with_tool(() => {
    options = "--limit 9 --speed 1 --loss 30 --trace"
    first = one_star_report(options)
    expect one_star_report(options) == first
    expect one_star_report("{options} --seed 2") != first
  })
}

test "the whole trace and report of a run with --on, --window and --piece" with scenarios {
  with_tool(() => {
    (out, printed) = joined(
      "team,second\n" + "x,0\n".repeat(8),
      "team,second\nx,0\nx,1\nx,1\nx,\n",
      "--on team --window second=0..0 --workers 2 --limit 31 --piece 16 --trace {calm}",
    )
    expect out == "team,shot_second,defense_second\n" + "x,0,0\n".repeat(8)
    expect printed == """
      tick 1: worker 1 expects x to be 8 x 4, and reshapes what's waiting into 2 rectangles
      tick 1: worker 1 lends x [4..8 x 0..4] to worker 1
      tick 1: worker 1 lends x [0..4 x 0..4] to worker 0
      tick 3: worker 1 accepts x [0..4 x 0..4] from worker 0
      tick 3: worker 1 accepts x [4..8 x 0..4] from worker 1
      Joined 8 shots and 4 defensive events into 8 pairs, in 4 ticks.
      Unmatched shots: 0. Unmatched defensive events: 3.
      Most comparisons in one rectangle: 16.

      Keys spread, with the estimate that was over the limit of 31 pairs compared
      team  shots x events  pairs compared  estimate  reshapes  rectangles  workers  rows lent
      x              8 x 4              32        32         1           2        2          8

      Load
      worker  comparisons kept  comparisons wasted  rows sent to it  comparisons if not spread
      0                     16                   0                8                          0
      1                     16                   0                6                         32
      The busiest worker made 50.0% of the comparisons. Dividing by key alone, one would have made 100.0%.

      Rows sent between workers
      to their keys' homes, with resends              6
      for rectangles that were kept                   8
      for rectangles that were taken back             0
      for rectangles, again after a loss or a crash   0
      in all                                         14
      That's 1.17 for each input row.

      Messages and faults
      messages sent          6
      messages lost          0
      messages repeated      0
      crashes                0
      slowdowns              0
      rectangles reassigned  0
      rectangles divided     0

      """
  })
}

test "the whole report of a run with every kind of fault" with scenarios {
  with_tool(() => {
    (out, printed) = joined(
      "player\n" + "Ada\nAda\nAda\nBo\n".repeat(10),
      "player\n" + "Ada\nAda\nBo\nAda\nAda\n".repeat(5),
      "--workers 3 --limit 100 --speed 1 --loss 20 --repeats 20 --crashes 3 --slowdowns 3 --seed 2",
    )
    expect out == "player\n" + "Ada\n".repeat(600) + "Bo\n".repeat(50)
    expect printed == """
      Joined 40 shots and 25 defensive events into 650 pairs, in 383 ticks.
      Unmatched shots: 0. Unmatched defensive events: 0.

      Players spread, with the estimate that was over the limit of 100 pairs
      player  shots x events  pairs  estimate  reshapes  rectangles  workers  rows lent
      Ada            30 x 20    600       600         2          16        3        177

      Load
      worker  pairs kept  pairs wasted  rows sent to it  pairs if not spread
      0              120            13               34                  600
      1              195            28              189                   50
      2              335             0              112                    0
      The busiest worker made 51.5% of the table. Dividing by player alone, one would have made 92.3%.

      Rows sent between workers
      to their players' homes, with resends           55
      for rectangles that were kept                  141
      for rectangles that were taken back             36
      for rectangles, again after a loss or a crash  103
      in all                                         335
      That's 5.15 for each input row.

      Messages and faults
      messages sent          410
      messages lost           78
      messages repeated       58
      crashes                  3
      slowdowns                3
      rectangles reassigned    2
      rectangles divided       8

      """
  })
}
