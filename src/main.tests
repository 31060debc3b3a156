// These tests run the real main on a simulated machine. Those in commands/ do too, with a file for
// each subject, and share these helpers.
import server/scenarios { CommandResult, run_command, start_command, write_file }
import ./motors { degree_motors }

pub fn small_show(first_hold: Int = 1, second_cue: Str = "night") -> Text {
  degree_motors.then("""
    rate 2
    sun Sol color yellow
    planet Ash radius 2 period 1000 phase 100 inclination 3 node 20
    star Nail ra 40 dec 89 magnitude 1
    scatter 5 seed 1
    cue noon date 2000-01-01 time 12:00 latitude 40 hold {first_hold}
    cue {second_cue} date 2000-01-01 time 22:00 latitude 40 hold 0
    revisit noon hold 0
    """)
}

pub fn with_tool(scene: fn()) {
  scenarios.run(main, autostart: false, files: [("small.show", small_show())], scene)
}

pub fn check_output(command: Str, show: Str, stdout: Str) {
  with_tool(() => {
    write_file("a.show", show)
    expect run_command("{command} a.show") == CommandResult { stdout }
  })
}

test "plan prints the cue sheet" with scenarios {
  with_tool(() => {
    expect run_command("plan small.show") == CommandResult {
      stdout: """
        cue                 date  latitude  jump s  paced by  arrives s  hold s
        noon    2000-01-01 12:00        40    2.50  Ash.pan        2.50    1.00
        night   2000-01-01 22:00        40    3.00  daily          6.50    0.50
        noon    2000-01-01 12:00        40    3.00  daily         10.00    0.50
        (park)                                2.50  Ash.pan       13.00    0.50

        motor               cable         used  travel
        latitude      -90.0..90.0    0.0..40.0    80.0
        daily       -270.0..270.0  -80.0..71.0   462.0
        precession  -180.0..180.0     0.0..0.0     0.0
        Sol.pan     -200.0..200.0   -80.0..0.0   162.0
        Sol.tilt      -30.0..30.0     0.0..0.0     0.0
        Ash.pan     -200.0..200.0   0.0..100.0   202.0
        Ash.tilt      -30.0..30.0     0.0..6.0    12.0

        The show takes 13.50 s, or 27 ticks.

        """,
    }
  })
}

const small_timeline: [u8] = embed "../test/small.csv"

test "timeline prints a row for each tick" with scenarios {
  with_tool(() => {
    expect run_command("timeline small.show")
      == CommandResult { stdout: small_timeline.utf8_lossy() }
  })
}

test "a mistake in the show exits with 1, and other failures with 2" with scenarios {
  with_tool(() => {
    write_file("bad.show", small_show() + "\nrevisit dawn")
    expect run_command("plan bad.show") == CommandResult {
      exit_code: 1,
      stderr: "planetarium: line 14: no earlier cue is called \"dawn\"\n",
    }

    expect run_command("plan x")
      == CommandResult { exit_code: 2, stderr: "planetarium: \"x\": no such file or folder\n" }
    no_interval = run_command("pictures small.show dome --every 0")
    expect no_interval.exit_code == 2 and no_interval.stdout == ""
    expect no_interval.stderr.contains("at least 1")
    expect run_command("dance small.show").exit_code == 2
    expect run_command("--help").stdout.contains("usage")
  })
}

test "a reader that goes away ends the timeline with 141" with scenarios {
  with_tool(() => {
    process = start_command("timeline small.show")
    process.close_output()
    expect process.wait_for_exit(1m) == 141
  })
}
