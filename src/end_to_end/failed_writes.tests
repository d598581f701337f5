// Rule 10: a command that's refused, or that can't write a table, changes no file.
import file_details
import server/scenarios { CommandResult, read_file, run_command, write_file }
import /src/main { all_files, refusal_of, shots_csv, with_tool }

test "generate leaves a file alone that it's given for both tables" with scenarios {
  with_tool(() => {
    expect refusal_of("generate s.csv ./s.csv --shot-rows 1")
      == "the two tables need different files"
  })
}

test "generate makes no file that it's given two names for" with scenarios {
  with_tool(() => {
    expect refusal_of("generate new.csv ./new.csv") == "the two tables need different files"
  })
}

test "generate keeps the old shots if it can't write the defensive events" with scenarios {
  second = each("missing/d.csv", "folder")
  with_tool(() => {
    write_file("folder/notes", "")
    result = run_command("generate s.csv {second} --shot-rows 3")
    expect result.exit_code == 3 and result.stdout == "" and result.stderr.contains(second)
    expect read_file("s.csv") == shots_csv
  })
}

test "join doesn't overwrite an input, and reports a failed write" with scenarios {
  with_tool(() => {
    expect refusal_of("join s.csv d.csv -o ./d.csv") == "--out is one of the input tables"
    expect run_command("join s.csv d.csv -o nowhere/out").exit_code == 3
  })
}

// Two tables, another way to name each, a file that isn't one, names of nothing, and a folder.
table Place   | path: Str {
  shots       | "s.csv"
  shots_again | "./s.csv"
  defense     | "d.csv"
  linked      | "link"
  notes       | "notes"
  unused      | "new"
  unreachable | "nowhere/new"
  folder      | "folder"
}

type Request = generate(Place, Place) | join(Place, Place, Place)

fn command_line(request: Request) -> Text {
  match request {
    :generate(first, second) => "generate {first.path} {second.path} --shot-rows 1 --defense-rows 1"
    :join(first, second, out) => "join {first.path} {second.path} -o {out.path}"
  }
}

test "a command that's refused, or can't write a table, changes no file" (request: Request)
    with scenarios {
  with_tool(() => {
    write_file("notes", "not a table\n")
    write_file("folder/notes", "")
    scenarios.main_host().edit_disk(disk => {
      with Fs, Disk, FileInfo, FileControl = edit disk {
        file_details.make_symlink("d.csv", "link")
      }
    })

    before = all_files()
    if run_command(command_line(request)).exit_code != 0 { expect all_files() == before }
  })
}

// The disk fails one change after so many, or has so much room in all, or for each file.
type DiskTrouble = failing_change(Int) | room(Int) | room_per_file(Int)

// Runs a command on a disk in trouble, and then on a sound one. Returns whether it failed.
fn fails_cleanly(command: Str, trouble: DiskTrouble) -> Bool {
  write_file("first", "the old first\n")
  write_file("second", "the old second\n")
  for name in ["new", "newer"] {
    if read_file(name) is not none { scenarios.remove_file(name) }
  }

  before = all_files()
  (free_bytes, max_file_size) = scenarios.main_host().edit_disk(disk => {
    sound = (disk.free_bytes, disk.max_file_size)
    match trouble {
      :failing_change(after) => disk.failing_changes = [after]
      :room(bytes) => disk.free_bytes = bytes
      :room_per_file(bytes) => disk.max_file_size = bytes
    }

    sound
  })

  exit_code = run_command(command).exit_code
  after = all_files()
  scenarios.main_host().edit_disk(disk => {
    disk.failing_changes = []
    disk.free_bytes = free_bytes
    disk.max_file_size = max_file_size
  })

  expect run_command(command).exit_code == 0
  expect (exit_code, after) == if exit_code == 0 { (0, all_files()) } else { (3, before) }
  exit_code != 0
}

test "wherever the disk fails, a command writes all of its tables or changes no file"
    with scenarios {
  command = each(
    "generate first second --shot-rows 8 --defense-rows 1",
    "generate first second --shot-rows 1 --defense-rows 8",
    "generate new second --shot-rows 8 --defense-rows 1",
    "generate first new --shot-rows 8 --defense-rows 1",
    "generate new newer --shot-rows 1 --defense-rows 8",
    "join s.csv d.csv -o first",
    "join s.csv d.csv -o new",
  )
  troubles: List<DiskTrouble> = each(
    List.filled_by(20, step => DiskTrouble.failing_change(step)),
    List.filled_by(20, step => DiskTrouble.room(25 * step)),
    List.filled_by(20, step => DiskTrouble.room_per_file(25 * step)),
  )
  with_tool(() => {
    failures = troubles.map(trouble => fails_cleanly(command, trouble))

    // The troubles reach from the command's first change to beyond its last.
    expect failures.has(true) and failures.last() == false
  })
}

test "a file that can't be put back is named, before the failure itself" with scenarios {
  with_tool(() => {
    var spoiled = List<CommandResult>()
    for step in 0..20 {
      write_file("o.csv", "the old table\n")

      // The disk fails twice in a row.
      scenarios.main_host().edit_disk(disk => disk.failing_changes = [step, 0])
      result = run_command("join s.csv d.csv -o o.csv")
      scenarios.main_host().edit_disk(disk => disk.failing_changes = [])
      if result.exit_code != 0 and read_file("o.csv") != "the old table\n" { spoiled.push(result) }
    }

    problem = `"o.csv": the system reported an error`
    stderr = "starjoin: couldn't undo a write: {problem}\nstarjoin: {problem}\n"
    expect spoiled == [CommandResult { exit_code: 3, stderr }]
  })
}
