// The command line. Only this module and src/saving.stet touch files or print.
import cli
import io
import system
import ./chaos
import ./grid { Limit }
import ./network { LossPercent, Percent, Unreliability }
import ./protocol { Cluster, Delay, Speed, WorkerCount }
import ./query { Keep, Query }
import ./report
import ./saving
import ./season { Season }
import ./simulation { Faults }
import ./story
import ./tables { Rows, Table }

// Joins shots with defensive events on simulated workers, which share the star players' pairs.
type Command =
  | generate(shots: cli.File, defense: cli.File, Generate)  // make up two lopsided tables
  | join(shots: cli.File, defense: cli.File, Join)  // join two CSV tables on their key columns

type PlayerCount = Int where 1 <= it <= 4_294_967_295

data Generate {
  shot_rows: u32 = 2400,      // rows in the table of shots
  defense_rows: u32 = 1200,   // rows in the table of defensive events
  players: PlayerCount = 60,  // players in the league
  stars: u16 = 3,             // how many of them are stars
  star_share: Percent = 60,   // percent of the rows that are set aside for the stars
  seed: Int = 1,              // the same seed gives the same tables
} where stars <= players, "--stars is above --players"

data Join {
  out: cli.File,             // where to write the joined table
  on: Text?,                 // the key's columns, separated by commas (default: player)
  window: Text?,             // pair only if the event's value minus the shot's is in this range
  keep: Keep?,               // also write these tables' unmatched rows
  workers: WorkerCount = 8,  // simulated workers
  limit: Limit = 5000,       // spread a key whose estimated pairs exceed this
  piece: Limit?,             // the most pairs in one rectangle, up to the limit
  speed: Speed = 200,        // pairs that a worker compares in a tick
  delay: Delay = 3,          // the most ticks that a message takes
  loss: LossPercent = 5,     // percent of messages that are lost
  repeats: Percent = 5,      // percent of messages that arrive twice
  crashes: u16 = 2,          // times that a worker crashes and restarts
  slowdowns: u16 = 2,        // times that a worker slows down for a while
  seed: Int = 1,             // the same seed gives the same run
  trace: Bool,               // print each decision and fault before the report
} where (piece else limit) <= limit, "--piece is above --limit"

Command is cli.Cli
Generate is cli.Cli

Join is cli.Cli {
  out as "-o --out", on as "--on COLUMNS", window as "--window COLUMN=LOW..HIGH", keep as "--keep"
}

data BadInput { message: Text }

fn generate(shots: Path, defense: Path, options: Generate) {
  league = Season {
    players: options.players,
    stars: options.stars,
    star_share: options.star_share,
    seed: options.seed,
  }

  saving.save_both(
    shots,
    defense,
    add => league.write(:shots, options.shot_rows, add),
    add => league.write(:defense, options.defense_rows, add),
  ) catch saving.SameFile(_) {
    fail BadInput { message: "the two tables need different files" }
  }
}

fn read_table(file: cli.File, wanted: Query) -> Table {
  text = io.read_text(file.path()) catch e { fail BadInput { message: "{e}" } }
  tables.parse(text, wanted) catch e { fail BadInput { message: "{file.text()}: {e}" } }
}

fn join(shots_file: cli.File, defense_file: cli.File, options: Join) {
  wanted = query.parse(options.on, options.window, options.keep) catch e {
    fail BadInput { message: "{e}" }
  }

  shots = read_table(shots_file, wanted)
  defense = read_table(defense_file, wanted)
  columns = tables.joined_columns(wanted, shots, defense)

  // A plain join has always let a table have several unnamed columns. See NOTES.md.
  is_plain = options.on is none and options.window is none and options.keep is none
  if not is_plain and query.first_repeat(columns) is some(column) {
    fail BadInput { message: "the joined table would have two columns named {column}" }
  }

  out = options.out.path()
  if io.is_same_file(out, shots_file.path()) or io.is_same_file(out, defense_file.path()) {
    fail BadInput { message: "--out is one of the input tables" }
  }

  input = Rows { shots: shots.rows, defense: defense.rows }
  cluster = Cluster {
    workers: options.workers,
    limit: options.limit,
    speed: options.speed,
    delay: options.delay,
    tables: input.counts(),
    window: wanted.window?.bounds,
    piece: options.piece,
  }

  faults = Faults {
    seed: options.seed,
    network: Unreliability { loss: options.loss, repeats: options.repeats },
    mishaps: chaos.schedule(cluster, input, options.crashes, options.slowdowns, options.seed),
  }

  stream = stream_apart_from(out)
  outcome = simulation.run(cluster, faults, input, (now, outbox) => {
    if options.trace {
      for line in story.lines(now, outbox) { stream.print_line(line) }
    }
  })

  saving.save(out, add => {
    add(tables.header(columns))
    for part in outcome.parts { tables.write_pairs(part.pairs, wanted, add) }
    tables.write_unmatched(outcome.unmatched, wanted, shots, defense, add)
  })

  stream.print(report.text(wanted, cluster, outcome))
}

// Where the trace and the report go.
type Stream = stdout | stderr

// Standard output, unless the table goes there. A terminal or /dev/null keeps no table to spoil.
fn stream_apart_from(out: Path) -> Stream {
  is_device = io.stat(out) is some(found) and found.kind == :char_device
  if io.is_same_file(out, "/dev/stdout") and not is_device { :stderr } else { :stdout }
}

fn Stream.print_line(self, line: Str) {
  match self {
    :stdout => Console.print(line)
    :stderr => io.print_error(line)
  }
}

// Fails if any of standard output was lost, including the lines before this text.
fn Stream.print(self, text: Str) {
  match self {
    :stdout => io.with_stdout(add => add(text))
    :stderr => io.print_error(text.trim_suffix("\n"))
  }
}

fn run(command: Command) {
  match command {
    :generate(shots, defense, options) => generate(shots.path(), defense.path(), options)
    :join(shots, defense, options) => join(shots, defense, options)
  }
}

fn report_error(exit_code: u8, message: Str) -> u8 {
  io.report(exit_code, "starjoin: {system.unquoted_line(message)}")
}

fn main() -> u8 {
  command = cli.read<Command>("starjoin", reject_repeats: true) catch e { return cli.report(e) }
  run(command) catch e {
    return match e {
      BadInput(problem) => report_error(2, problem.message)
      io.Error(problem) => report_error(3, "{problem}")
    }
  }

  0
}
