// Runs the real main on a simulated machine, for the tests in src/end_to_end/.
import server/scenarios { read_file, run_command, write_file }

pub const shots_csv = "player,zone\nAda,rim\nBo,paint\nAda,corner\nAda,rim\nCy,rim\n"
pub const defense_csv = "action,player\nblock,Ada\nsteal,Bo\nsteal,Ada\nblock,Di\n"

// Options for a run in which nothing goes wrong, and every message takes one tick.
pub const calm = "--delay 1 --loss 0 --repeats 0 --crashes 0 --slowdowns 0"

// The machine starts with the two tables above, as s.csv and d.csv.
pub fn with_tool(scene: fn()) {
  scenarios.run(
    main,
    autostart: false,
    files: [("s.csv", shots_csv), ("d.csv", defense_csv)],
    scene,
  )
}

pub fn contents(path: Str) -> Text { read_file(path) else panic("the file is missing") }

// The fake disk also lists a file that was replaced while it was open, under a NUL and no name.
pub fn all_files() -> Map<Text, List<u8>> {
  files = scenarios.main_host().edit_disk(disk => disk.files)
  files.filter((name, _) => not name.starts_with("\0"))
}

// The table that a join of these two writes, and what it prints.
pub fn joined(shots: Str, defense: Str, options: Str) -> (Text, Text) {
  result = run_command(prepare_join(shots, defense, options))
  expect result.exit_code == 0 and result.stderr == ""
  (contents("o.csv"), result.stdout)
}

// What a join of these two says as it refuses to run.
pub fn refusal(shots: Str, defense: Str, options: Str) -> Text {
  refusal_of(prepare_join(shots, defense, "--trace {options}"))
}

// Writes the two tables, and returns the command that joins them.
fn prepare_join(shots: Str, defense: Str, options: Str) -> Text {
  write_file("s.csv", shots)
  write_file("d.csv", defense)
  "join s.csv d.csv --out o.csv {options}"
}

// What any command says as it refuses to run. It may not print anything else, or change a file.
pub fn refusal_of(command: Str) -> Text {
  before = all_files()
  result = run_command(command)
  expect result.exit_code == 2 and result.stdout == "" and all_files() == before
  expect result.stderr.starts_with("starjoin: ") and result.stderr.ends_with("\n")
  result.stderr.trim_prefix("starjoin: ").trim_suffix("\n")
}

// The number at the end of the report's line that starts with `label`.
pub fn figure(printed: Str, label: Str) -> Int {
  line = printed.lines().first_where(each => each.starts_with(label)) else panic("no such line")
  line[label.size..].trim().replace(",", "").to_int() else panic("not a number")
}
