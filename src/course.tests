import ./motors { degree_motors }
import ./statement { Mistake }

const dusk = "cue dusk date 2027-01-08 time 17:00 latitude 52\n"

fn show_of(lines: Str) -> Show { Show.parse(degree_motors.then("rate 1\n" + lines)) }

fn start_of(show: Show) -> List<Int> {
  angles = aim.at_cue(show, show.cues[0])
  List.filled_by(angles.size, axis => show.axes[axis].motor.nearest_step(angles[axis]))
}

// Takes a show whose second cue is a run.
fn course_of(show: Show) -> Course {
  :run(run) = show.cues[1].approach else panic("it's a run")
  Course(show, show.cues[1], run.ticks, start_of(show))
}

test "a sweep counts whole turns, either way" {
  course = course_of(show_of(dusk + "run on date 2027-01-11 latitude -8 seconds 100"))
  expect course.sweeps == [
    Sweep { lowest: -60, end: -60, travel: 60 },
    Sweep { highest: 1083, end: 1083, travel: 1083 },
    Sweep {},
  ]
}

// Opposition is at the epoch, and Ash goes back 8 degrees on each side of it.
test "a mirror doubles back in a planet's loop" {
  course = course_of(show_of("""
    planet Ash radius 1.5 period 671 phase 100.46
    cue before date 1999-11-26 latitude 0
    run loop date 2000-03-01 spin off seconds 96
    """))
  expect course.sweeps[3] == Sweep { lowest: -16, end: -12, travel: 20 }
}

test "any tick is found from a mark as it is by following the whole run" {
  show = show_of("sun Sol\n" + dusk + "run back date 2026-12-28 latitude 0 seconds 300")
  course = course_of(show)
  start = start_of(show).map(step => step + 720)
  var positions = copy start
  for tick in 1..=300 {
    expect course.before(show, tick, start) == positions
    positions = step_toward(show, positions, course.angles_at(show, tick))
  }
}

// The latitude's ticks are 10.4 degrees, so the first makes 10 steps and some later ones 11.
test "the first motor that's too slow is named, with its most steps" {
  (run, message) = each(
    ("latitude 0 time 05:00 seconds 5", "latitude needs 11 steps in a tick, but its speed is 10"),
    ("latitude 2 time 05:00 seconds 5", "daily needs 36 steps in a tick, but its speed is 30"),
  )
  expect course_of(show_of(dusk + "run fast {run}")) fails Mistake { line: 8, message }
}

test "a collision at a tick in the middle is refused, whatever speed it would take" {
  show = show_of("""
    planet Twin radius 1 period 100 phase 100.46
    cue before date 1999-12-30 time 12:00 latitude 0
    run past date 2000-01-03 spin off seconds 4
    """)
  expect course_of(show) fails Mistake { line: 9, message: "Twin collides with the home world" }
}
