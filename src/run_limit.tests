import ./motors { degree_motors }
import ./plan

// Its run has two ticks, and is on line 8.
fn plan_of(world: Str, run: Str, latitude: Str = "0") -> List<plan.Leg> {
  motors = degree_motors.set_all(speed: 360)
  start = "rate 1\ncue a date 2027-01-01 time 12:00 latitude {latitude}\n"
  plan.legs_of(Show.parse(motors.then("{start}run b seconds 2 {run}\n{world}")))
}

const too_quick = Mistake { line: 8, message: "the run is too quick to follow" }

test "a tick may cover exactly an eighth of a turn, and not a second more" {
  (world, run, time, next) = each(
    ("", "", "18:00", "18:00:01"),
    ("", "", "06:00", "05:59:59"),
    ("sun Sol", "date 2027-03-31 spin off", "18:00", "18:00:01"),
    ("home period 40", "date 2027-01-11 spin off", "12:00", "12:00:01"),
    ("home period 40", "date 2026-12-22 spin off", "12:00", "11:59:59"),
    ("home period 0.7 precession 0.1", "", "12:25:12", "12:25:13"),
    ("planet Flit radius 0.02 period 4", "date 2027-01-02 spin off", "12:00", "12:00:01"),
  )
  expect plan_of(world, "{run} time {time}").size == 3
  expect plan_of(world, "{run} time {next}") fails too_quick
}

test "a tick may cover exactly 45 degrees of latitude, whatever their digits" {
  expect are_within(64.4, 19.4, 45) and not are_within(64.4, 19.399_999_999_999, 45)
  expect are_within(0.0, 45.0, 45) and not are_within(-1e-300, 45.0, 45)
  expect plan_of("", "latitude 25.6", latitude: "-64.4").size == 3
  expect plan_of("", "latitude -25.61", latitude: "64.4") fails too_quick
}

// Every tick would be a whole day, so the sky would hardly move.
expect plan_of("", "date 2027-01-03") fails too_quick

test "a run that's too quick is reported before the collision at its end" {
  twin = "planet Twin radius 1 period 9 phase 100.46"
  expect plan_of(twin, "date 2000-01-01") fails too_quick
}
