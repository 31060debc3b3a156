// The command line. This is the only module that reads or writes files.
import cli
import io
import system
import ./cue_sheet { cue_sheet }
import ./plan
import ./show { Show }
import ./statement { Mistake }
import ./timeline

// Plans a show for a planetarium projector.
data Options { command: Command }

type Command =
  | plan(show: cli.File)      // print when each cue arrives, and how much cable the show uses
  | timeline(show: cli.File)  // print each tick's motor positions and shutters, as CSV

Options is cli.Cli { command as "COMMAND" }

fn read_show(file: cli.File) -> (Show, List<plan.Leg>) {
  show = Show.parse(io.read_text(file.path()))
  legs = plan.legs_of(show)
  (show, legs)
}

fn run(command: Command) {
  match command {
    :plan(file) => {
      (show, legs) = read_show(file)
      io.write_stdout(cue_sheet(show, legs))
    }
    :timeline(file) => {
      (show, legs) = read_show(file)
      timeline.write(show, legs, bytes => io.write_stdout(bytes))
    }
  }
}

fn main() -> u8 {
  options = cli.read<Options>("planetarium") catch e { return cli.report(e) }
  run(options.command) catch e {
    return match e {
      Mistake(mistake) => io.report(1, "planetarium: {system.unquoted_line("{mistake}")}")
      io.Error(error) => io.report(2, "planetarium: {error}")
    }
  }

  0
}
