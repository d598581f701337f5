// The command line. No module but this, src/printing.stet and src/saving.stet uses files or prints.
import cli
import io
import ./chaos
import ./grid { Limit }
import ./input_table { Table }
import ./joined_table { Layout }
import ./lists
import ./network { LossPercent, Percent, Unreliability }
import ./printing { Stream }
import ./protocol { Cluster, Delay, Speed, WorkerCount }
import ./query { Keep, Query }
import ./report
import ./saving
import ./season { Season }
import ./simulation { Faults, Outcome }
import ./story
import ./table_rows { Rows }

// Joins shots with defensive events on simulated workers, which share the star players' pairs.
type Command =
  | generate(shots: cli.File, defense: cli.File, Generate)  // make up two lopsided tables
  | join(shots: cli.File, defense: cli.File, Join)  // join two CSV tables on their key columns

type PlayerCount = Int where 1 <= it <= 4_294_967_295

data Generate {
  shot_rows: u32 = 2400,      // rows in the table of shots
  defense_rows: u32 = 1200,   // rows in the table of defensive events
  players: PlayerCount = 60,  // players in the league
  stars: u16 = 3,             // how many of them are stars
  star_share: Percent = 60,   // percent of the rows that are set aside for the stars
  seed: Int = 1,              // the same seed gives the same tables
} where stars <= players, "--stars is above --players"

data Join {
  out: cli.File,             // where to write the joined table
  on: Text?,                 // the key's columns, separated by commas (default: player)
  window: Text?,             // pair only if the event's value minus the shot's is in this range
  keep: Keep?,               // also write these tables' unmatched rows
  workers: WorkerCount = 8,  // simulated workers
  limit: Limit = 5000,       // spread a key whose estimated pairs exceed this
  piece: Limit?,             // the most pairs in one rectangle, up to the limit
  speed: Speed = 200,        // pairs that a worker compares in a tick
  delay: Delay = 3,          // the most ticks that a message takes
  loss: LossPercent = 5,     // percent of messages that are lost
  repeats: Percent = 5,      // percent of messages that arrive twice
  crashes: u16 = 2,          // times that a worker crashes and restarts
  slowdowns: u16 = 2,        // times that a worker slows down for a while
  seed: Int = 1,             // the same seed gives the same run
  trace: Bool,               // print each decision and fault before the report
} where (piece else limit) <= limit, "--piece is above --limit"

Command is cli.Cli
Generate is cli.Cli

Join is cli.Cli {
  out as "-o --out", on as "--on COLUMNS", window as "--window COLUMN=LOW..HIGH", keep as "--keep"
}

data BadInput { message: Text }

fn generate(shots: Path, defense: Path, options: Generate) {
  league = Season {
    players: options.players,
    stars: options.stars,
    star_share: options.star_share,
    seed: options.seed,
  }

  saving.save_both(
    shots,
    defense,
    add => league.write(:shots, options.shot_rows, add),
    add => league.write(:defense, options.defense_rows, add),
  ) catch saving.SameFile(_) {
    fail BadInput { message: "the two tables need different files" }
  }
}

fn read_table(file: cli.File, wanted: Query) -> Table {
  text = io.read_text(file.path()) catch e { fail BadInput { message: "{e}" } }
  input_table.parse(text, wanted) catch e { fail BadInput { message: "{file.text()}: {e}" } }
}

fn check_column_names(columns: [Text], wanted: Query) {
  if not wanted.allows_repeated_columns and lists.first_repeat(columns) is some(column) {
    fail BadInput { message: "the joined table would have two columns named {column}" }
  }
}

fn check_out_is_no_input(out: Path, shots: Path, defense: Path) {
  if io.is_same_file(out, shots) or io.is_same_file(out, defense) {
    fail BadInput { message: "--out is one of the input tables" }
  }
}

fn Join.query(self) -> Query {
  query.parse(@on, @window, @keep) catch e { fail BadInput { message: "{e}" } }
}

fn Join.cluster(self, wanted: Query, input: Rows) -> Cluster {
  Cluster {
    workers: @workers,
    limit: @limit,
    speed: @speed,
    delay: @delay,
    tables: input.counts(),
    window: wanted.window?.bounds,
    chosen_piece_limit: @piece,
  }
}

fn Join.faults(self, cluster: Cluster, input: Rows) -> Faults {
  Faults {
    seed: @seed,
    network: Unreliability { loss: @loss, repeats: @repeats },
    mishaps: chaos.schedule(cluster, input, @crashes, @slowdowns, @seed),
  }
}

// Runs the workers, and with --trace prints what they do as they go.
fn Join.simulate(self, cluster: Cluster, input: Rows, stream: Stream) -> Outcome {
  simulation.run(cluster, @faults(cluster, input), input, (now, outbox) => {
    if @trace {
      for line in story.lines(now, outbox) { stream.print_unchecked(line) }
    }
  })
}

fn join(shots_file: cli.File, defense_file: cli.File, options: Join) {
  wanted = options.query()
  shots = read_table(shots_file, wanted)
  defense = read_table(defense_file, wanted)
  layout = Layout.new(wanted, shots, defense)
  check_column_names(layout.columns(), wanted)
  out = options.out.path()
  check_out_is_no_input(out, shots_file.path(), defense_file.path())

  input = Rows { shots: shots.rows, defense: defense.rows }
  cluster = options.cluster(wanted, input)
  stream = printing.stream_apart_from(out)
  outcome = options.simulate(cluster, input, stream)

  saving.save(out, add => layout.write(outcome.parts, outcome.unmatched, add))
  stream.print_checked(report.text(wanted, cluster, outcome))
}

fn run(command: Command) {
  match command {
    :generate(shots, defense, options) => generate(shots.path(), defense.path(), options)
    :join(shots, defense, options) => join(shots, defense, options)
  }
}

fn report_error(exit_code: u8, message: Str) -> u8 {
  printing.complain(message)
  exit_code
}

fn main() -> u8 {
  command = cli.read<Command>("starjoin", reject_repeats: true) catch e { return cli.report(e) }
  run(command) catch e {
    return match e {
      BadInput(problem) => report_error(2, problem.message)
      io.Error(problem) => report_error(3, "{problem}")
    }
  }

  0
}
