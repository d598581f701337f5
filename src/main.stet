// The command line. Only this module touches files or prints.
import cli
import io
import system
import ./network { Percent }
import ./season { Season }

// Joins shots with defensive events on simulated workers, which share the star players' pairs.
type Command =
  | generate(shots: cli.File, defense: cli.File, Generate)  // make up two lopsided tables

data Generate {
  shot_rows: u32 = 2400,     // rows in the table of shots
  defense_rows: u32 = 1200,  // rows in the table of defensive events
  players: u32 = 60,         // players in the league
  stars: u16 = 3,            // how many of them are stars
  star_share: Percent = 60,  // percent of the rows that are set aside for the stars
  seed: Int = 1,             // the same seed gives the same tables
}
  where players >= 1, "--players has to be at least 1",
    stars <= players, "--stars is above --players"

Command is cli.Cli
Generate is cli.Cli

data BadInput { message: Text }

fn generate(shots: Path, defense: Path, options: Generate) {
  league = Season {
    players: options.players,
    stars: options.stars,
    star_share: options.star_share,
    seed: options.seed,
  }

  io.save_or_print(shots, add => league.write(:shots, options.shot_rows, add))

  // This can only be asked once the file exists.
  if io.is_same_file(shots, defense) {
    fail BadInput { message: "the two tables need different files" }
  }

  io.save_or_print(defense, add => league.write(:defense, options.defense_rows, add))
}

fn run(command: Command) {
  match command {
    :generate(shots, defense, options) => generate(shots.path(), defense.path(), options)
  }
}

fn report_error(exit_code: u8, message: Str) -> u8 {
  io.report(exit_code, "starjoin: {system.unquoted_line(message)}")
}

fn main() -> u8 {
  command = cli.read<Command>("starjoin") catch e { return cli.report(e) }
  run(command) catch e {
    return match e {
      BadInput(problem) => report_error(2, problem.message)
      io.Error(problem) => report_error(3, "{problem}")
    }
  }

  0
}
