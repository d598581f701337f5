// These tests run the real main on a simulated machine.
import server/scenarios { CommandResult, read_file, run_command }

fn with_tool(scene: fn()) { scenarios.run(main, autostart: false, scene) }

fn lines_of(path: Str) -> List<Text> {
  text = read_file(path) else panic("the file is missing")
  text.lines().map(line => "{line}")
}

test "generate writes tables of the sizes asked for, which a seed repeats" with scenarios {
  with_tool(() => {
    sizes = "--shot-rows 30 --defense-rows 20"
    expect run_command("generate s1 d1 {sizes}") == CommandResult {}
    expect lines_of("s1").size == 31 and lines_of("d1").size == 21
    expect run_command("generate s2 d2 {sizes}") == CommandResult {}
    expect read_file("s2") == read_file("s1") and read_file("d2") == read_file("d1")
    expect run_command("generate s3 d3 {sizes} --seed 2") == CommandResult {}
    expect read_file("s3") != read_file("s1")
  })
}

test "generate refuses what makes no sense, and reports a failed write" with scenarios {
  with_tool(() => {
    expect run_command("generate s d --players 2").exit_code == 2
    expect run_command("generate s d --players 0 --stars 0").exit_code == 2
    expect run_command("generate s s --shot-rows 1")
      == CommandResult { exit_code: 2, stderr: "starjoin: the two tables need different files\n" }
    expect run_command("generate nowhere/s d").exit_code == 3
  })
}
