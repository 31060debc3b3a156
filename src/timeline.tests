import ./drawn { Drawn, Lamps }
import ./helpers { DrawnCues, DrawnMotor, drawn_show, printed_timeline }
import ./motors { degree_motors }
import ./plain_timeline

fn check_against_plain(show: Show, chunk_bytes: Size = 10_000) {
  expect printed_timeline(show, chunk_bytes)
    == concat([header(show), plain_timeline.rows(show, plan.legs_of(show))])
}

test "generated shows match the plain timeline" (motors: [DrawnMotor; 5], cues: DrawnCues) {
  check_against_plain(drawn_show(motors, cues))
}

test "finely geared shows match the plain timeline, though most ticks are skipped" (lamps: Lamps) {
  set_time_limit(120s)
  check_against_plain(Drawn(lamps, slowest: 1500).show(), chunk_bytes: 100_000)
}

test "runs match the plain timeline, wherever a chunk begins in one" (lamps: Lamps) {
  set_time_limit(120s)
  check_against_plain(Drawn.with_runs(lamps).show())
}

test "timed jumps match the plain timeline, though a motor may wait many ticks for a step" (
  lamps: Lamps,
) {
  set_time_limit(120s)
  check_against_plain(Drawn(lamps, slowest: 100).timed().show())
}

const tour: Str = embed "../shows/tour.show"

test "the example show matches the plain timeline" { check_against_plain(Show.parse(tour)) }

test "shows with no lamps, long names and long positions match the plain timeline" {
  lamps = each("", "sun Sol\nplanet Ash radius 2 period 700\n")
  name = "x".repeat(each(1, 70))
  motors = each(degree_motors, degree_motors.set_all(turn: 9_000_000, speed: 10_010))
  check_against_plain(
    Show.parse(
      motors.then(
        lamps + """
          cue {name} date 2000-01-01 latitude 10 hold 19
          cue south date 2000-03-01 time 10:00 latitude -70 hold 0
          revisit {name} hold 1
          """
      )
    )
  )
}

test "the rows keep their order, however the cores take turns" {
  show = Show.parse(degree_motors.then("sun Sol\ncue a date 2000-01-01 latitude 80 hold 0.2"))
  simulate(() => check_against_plain(show, chunk_bytes: 1))
}
