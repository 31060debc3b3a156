// The command line. This is the only module that reads or writes files.
import cli
import io
import system
import ./cue_sheet { cue_sheet }
import ./film
import ./plan
import ./show { Show }
import ./statement { Mistake }
import ./timeline

// No file is ever removed, and none is written except where the pictures are saved.
claim never uses files except [io.read_text, io.make_folders, io.save, io.list]
claim before io.save(_, _, _) inside film.each_picture { true }

// Plans a show for a planetarium projector.
data Options { command: Command }

type Command =
  | plan(show: cli.File)  // print when each cue arrives, and how much cable the show uses
  | timeline(show: cli.File)  // print each tick's motor positions and shutters, as CSV
  | pictures(show: cli.File, folder: cli.File, Pictures)  // save a PNG of the dome at each cue

type Interval = Int where it >= 1, "must be at least 1"

data Pictures {
  interval: Interval?,  // save one for every so many ticks instead
}

Options is cli.Cli { command as "COMMAND" }
Pictures is cli.Cli { interval as "--every TICKS" }

fn read_show(file: cli.File) -> (Show, List<plan.Leg>) {
  // This is all that the proofs in rules.stet ask of a show and its legs.
  claim if succeeds {
    result.0.has_one_sky_per_name()
      and plan.is_plan(result.0, result.1)
      and plan.shows_its_cues(result.0, result.1)
  }

  show = Show.parse(io.read_text(file.path()))
  legs = plan.legs_of(show)
  (show, legs)
}

fn print(text: [u8]) { io.with_stdout(add => add(text)) }

fn report_leftovers(folder: Path, legs: [plan.Leg], interval: Int?) {
  // The pictures are saved, so a folder that can't be listed is no reason to fail.
  entries = io.list(folder) catch _ { return }
  leftovers = entries.filter(entry => {
    entry.stat.kind != :folder and film.is_leftover(entry.name, legs, interval)
  })

  first = leftovers.min_by(entry => system.raw_name_bytes(entry.name)) else return
  name = system.unquoted_line(first.name)
  Log.line("planetarium: pictures left from another run: {leftovers.size}, such as {name}")
}

fn run(command: Command) {
  match command {
    :plan(file) => {
      (show, legs) = read_show(file)
      print(cue_sheet(show, legs))
    }
    :timeline(file) => {
      (show, legs) = read_show(file)
      timeline.write(show, legs, print)
    }
    :pictures(file, folder, options) => {
      (show, legs) = read_show(file)
      io.make_folders(folder.path())
      film.each_picture(show, legs, options.interval, (name, png) => {
        io.save("{folder.path()}/{name}", png, durable: false)
      })

      report_leftovers(folder.path(), legs, options.interval)
    }
  }
}

fn main() -> u8 {
  options = cli.read<Options>("planetarium") catch e { return cli.report(e) }
  run(options.command) catch e {
    return match e {
      Mistake(mistake) => io.report(1, "planetarium: {system.unquoted_line("{mistake}")}")
      io.Error(error) => io.report(2, "planetarium: {error}")
    }
  }

  0
}
