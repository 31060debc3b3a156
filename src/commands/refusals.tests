// The shows that can't be played, and what each command says of them.
import server/scenarios { CommandResult, run_command, write_file }
import ../main { with_tool }
import ../motors { Motors, degree_motors, tenth_motors }

const dusk = "cue dusk date 2027-01-08 time 17:00 latitude 52"

// Each command has to exit with 1 and just this message, and write nothing.
fn check_refused(motors: Motors, show: Str, message: Str) {
  command = each("plan a.show", "timeline a.show", "pictures a.show dome")
  with_tool(() => {
    write_file("a.show", motors.then(show))
    expect run_command(command)
      == CommandResult { exit_code: 1, stderr: "planetarium: {message}\n" }
    expect not scenarios.main_host().edit_disk(disk => disk.is_folder("dome"))
  })
}

test "each command refuses a date that's too many turns away" with scenarios {
  check_refused(
    degree_motors,
    "home period 0.000001\nsun Sol\ncue far date 999999-01-08 time 21:00 latitude 52 hold 0",
    "line 8: the date is more than 10000000 turns of the home world from 2000",
  )
}

test "each command refuses a run that can't be played" with scenarios {
  (show, message) = each(
    (
      "run dawn date 2027-01-09 time 07:00 latitude 52 seconds 30\n{dusk}\n",
      "line 6: a run needs a cue before it",
    ),
    ("{dusk}\nrun later date 2027-02-27 seconds 1", "line 7: the run is too quick to follow"),
    (
      "{dusk}\nrun dawn date 2027-01-09 time 07:00 seconds 1",
      "line 7: daily needs 43 steps in a tick, but its speed is 10",
    ),
    (
      "{dusk}\nrun far date 2028-01-08 seconds 1\nhome period 0.001",
      "line 7: the date is more than 10000000 turns of the home world from 2000",
    ),
  )
  check_refused(tenth_motors, show, message)
}

test "each command refuses runs in a row that a cable is too short for" with scenarios {
  check_refused(
    tenth_motors.set(:daily, cable: (-400, 300)),
    "{dusk}\nrun one date 2027-01-09 seconds 20\nrun two date 2027-01-10 seconds 20",
    "line 8: the cable of daily is too short for this run",
  )
}

test "each command refuses a jump that can't take the time that it's given" with scenarios {
  (rest, message) = each(
    ("jump 15\nrun later time 18:00 seconds 20 jump 5", `line 7: run has no setting called "jump"`),
    ("jump 20000.02", "line 6: a jump may last at most 1000000 ticks"),
    ("jump 1", "line 6: latitude needs 11 steps in a tick, but its speed is 10"),
    (
      "\nrun later time 23:00 seconds 20\nrevisit dusk jump 1",
      "line 8: daily needs 19 steps in a tick, but its speed is 10",
    ),
  )
  check_refused(tenth_motors, "{dusk} {rest}", message)
}

test "each command refuses a cue whose nearest step is just past a cable's end" with scenarios {
  check_refused(
    tenth_motors.set(:latitude, turn: 16_000, speed: 16, cable: (-60, 60)),
    "cue oslo date 2027-01-08 latitude 60",
    "line 6: the cable of latitude doesn't reach 60.01 degrees",
  )
}

test "each command refuses a collision in the middle of a run" with scenarios {
  show = """
    rate 1
    planet Twin radius 1 period 100 phase 100.46
    cue before date 1999-12-30 time 12:00 latitude 0
    run past date 2000-01-03 spin off seconds 4
    """
  check_refused(
    tenth_motors.set_all(speed: 1800),
    show,
    "line 9: Twin collides with the home world",
  )
}
