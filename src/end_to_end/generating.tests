// The tables that `generate` makes up.
import server/scenarios { CommandResult, read_file, run_command }
import /src/main { contents, refusal_of, with_tool }

test "generate writes tables of the sizes asked for, which a seed repeats" with scenarios {
  with_tool(() => {
    sizes = "--shot-rows 30 --defense-rows 20"
    expect run_command("generate s1 d1 {sizes}") == CommandResult {}
    expect contents("s1").lines().size == 31 and contents("d1").lines().size == 21
    expect run_command("generate s2 d2 {sizes}") == CommandResult {}
    expect read_file("s2") == read_file("s1") and read_file("d2") == read_file("d1")
    expect run_command("generate s3 d3 {sizes} --seed 2") == CommandResult {}
    expect read_file("s3") != read_file("s1")
  })
}

test "generate refuses what makes no sense, and reports a failed write" with scenarios {
  with_tool(() => {
    expect refusal_of("generate s d --players 2").contains("--stars is above --players")
    expect refusal_of("generate s d --players 0 --stars 0").contains("--players")
    expect refusal_of("generate s s --shot-rows 1") == "the two tables need different files"
    expect run_command("generate nowhere/s d").exit_code == 3
  })
}

test "a seed always gives these events" with scenarios {
  with_tool(() => {
    expect run_command("generate s d --shot-rows 2 --defense-rows 4 --players 1 --stars 1 --seed 5")
      == CommandResult {}
    expect contents("d") == """
      player,id,game,action
      Ada Skyhook,1,1,charge drawn
      Ada Skyhook,2,21,deflection
      Ada Skyhook,3,42,rebound
      Ada Skyhook,4,62,charge drawn

      """
  })
}
