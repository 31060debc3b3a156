import math { tau }
import ./helpers { DrawnCues, DrawnMotor, drawn_show, textbook_beam }
import ./motors { Motors, degree_motors, gear }
import ./plain_timeline { play }
import ./playback { projector_at }

fn legs_in(cues: Str) -> List<Leg> { legs_of(Show.parse(degree_motors.then(cues))) }

test "each jump is paced by its slowest axis, and the show ends parked" {
  legs = legs_in("""
    cue start date 2000-01-01 time 12:00 latitude 0 hold 1
    cue north date 2000-01-01 time 14:00 latitude 45 hold 0
    cue again date 2000-01-01 time 14:00 latitude 45 hold 0
    """)
  expect legs.map(leg => "{leg.name()} {leg.targets} {leg.arrival()} {leg.end()}") == [
    "start [0, -80, 0] 3 53",
    "north [45, -49, 0] 58 59",
    "again [45, -49, 0] 59 60",
    "(park) [0, 0, 0] 65 66",
  ]
  expect legs.filter_map(leg => if leg.way is :jump(jump) { jump.paced_by } else { none })
    == [:slowest(1), :slowest(0), :nothing, :slowest(0)]
}

// The latitude needs 5 ticks for its 45 steps, and the daily axis 3 for its 80.
test "a timed jump may be as short as its slowest motor allows, and not a tick shorter" {
  cue = "rate 1\ncue a date 2000-01-01 time 12:00 latitude 45"
  expect legs_in("{cue} jump 5")[0].way is :jump(Pace { ticks: 5, paced_by: :setting })
  expect legs_in("{cue} jump 4") fails Mistake {
    line: 7,
    message: "latitude needs 12 steps in a tick, but its speed is 10",
  }
}

test "of the motors that are too slow for a timed jump, the one that needs longest is named" {
  expect legs_in("cue a date 2000-01-01 time 12:00 latitude 15 jump 0") fails Mistake {
    line: 6,
    message: "daily needs 80 steps in a tick, but its speed is 30",
  }
}

test "a cue that can't be shown is refused" {
  expect legs_in(
    "planet Ash radius 2 period 9 phase 100.46 inclination 60 node 190.46\n"
      + "cue a date 2000-01-01 time 12:00 latitude 0"
  ) fails Mistake { line: 7, message: "the cable of Ash.tilt doesn't reach -90.00 degrees" }
  expect legs_in(
    "planet Twin radius 1 period 9 phase 100.46\ncue a date 2000-01-01 time 12:00 latitude 0"
  ) fails Mistake { line: 7, message: "Twin collides with the home world" }
}

// A quarter of this motor's turn is 509.5 steps, so the cable's last step is as near as any.
test "a cable that ends at the poles reaches both of them" {
  motors = degree_motors.set(:latitude, turn: 2038)
  show =
    Show.parse(motors.then("cue s date 2027-01-08 latitude -90\ncue n date 2027-01-08 latitude 90"))
  expect legs_of(show).map(leg => leg.targets[0]) == [-509, 509, 0]
}

// The 360 gearings put a whole degree at every place between two steps that it can have.
test "a cue at a cable's end is refused just when its last step is over half a step short" {
  end = each(-90, -60, -30, 1, 30, 45, 60, 90)
  for turn in 2000..2360 {
    motors = degree_motors.set(:latitude, turn: turn, cable: (min(end, 0), max(end, 0)))
    show = Show.parse(motors.then("cue a date 2027-01-08 latitude {end}"))
    if end.abs() * turn % 360 <= 180 {
      expect legs_of(show)[0].targets[0] == end * turn / 360
    } else {
      expect legs_of(show) fails Mistake { line: 6, .. }
    }
  }
}

fn check_too_far(cues: Str, name: Str) {
  message = "the date is more than 10000000 turns of {name} from 2000"
  expect legs_in(cues) fails Mistake { line: 7, message }
}

// In floating point, ten million of the last two rows' periods fall just short of their dates.
test "a date may be exactly ten million turns away, and not a second more" {
  (world, name, date, next) = each(
    ("planet Flit radius 0.02 period 0.5", "Flit", "15689-07-14", "12:00:01"),
    ("planet Flit radius 0.02 period 0.5", "Flit", "-11690-06-20", "11:59:59"),
    ("home period 0.000001", "the home world", "2000-01-11", "12:00:01"),
    ("home period 0.0003", "the home world", "2008-03-19", "12:00:01"),
    ("home period 0.7 precession 0.1", "the precession", "3916-07-15", "12:00:01"),
  )
  expect legs_in("{world}\ncue a date {date} time 12:00 latitude 52").size == 2
  check_too_far("{world}\ncue a date {date} time {next} latitude 52", name)
}

test "the first cue that's too far is named, with the first cycle that's too fast for it" {
  (home, name) = each(
    ("period 0.4 precession 0.1", "the home world"),
    ("period 4 precession 0.1", "the precession"),
    ("period 4", "Flit"),
  )
  cues = """
    cue now date 2027-01-08 latitude 52
    cue early date -11690-06-20 time 11:59 latitude 52
    cue last date 999999-12-31 latitude 52
    sun Sol
    planet Ember radius 1.6 period 1
    planet Flit radius 0.02 period 0.5
    planet Dart radius 0.01 period 0.01
    home {home}
    """
  check_too_far(cues, name)
}

test "the sun has no orbit to count, so real planets reach both ends of the calendar" {
  legs = legs_in("""
    sun Sol
    planet Mercury radius 0.387 period 87.969 phase 252.25 inclination 7 node 48.3
    cue first date -999999-01-01 latitude 30
    cue last date 999999-12-31 latitude 30
    """)
  expect legs.size == 3
}

// Five seconds are 5,787,037.037037 turns of this precession.
test "a very fast precession is on its nearest step, seconds after the epoch" {
  motors = degree_motors.set(:precession, turn: 1_000_000)
  world = "home period 0.000001 precession 0.00001\n"
  show = Show.parse(motors.then(world + "cue a date 2000-01-01 time 12:00:05 latitude 0"))
  expect legs_of(show)[0].targets[2] == 37_037
}

// It would take millions of the longest holds to get this far.
test "a show that's too long to count is refused" {
  leg = Leg { ..legs_in("cue a date 2000-01-01 latitude 0")[0], start: 126 << 56 }
  expect next_start(leg, 6) fails Mistake {
    line: 6,
    message: "the show has too many ticks to count",
  }
}

// Returns the altitude and azimuth of the first lamp at the first cue, in whole degrees.
fn sighting(planet_and_cue: Str) -> (F64, F64) {
  show = Show.parse(degree_motors.set_all(turn: 36_000).then(planet_and_cue))
  var found = List<(F64, F64)>()
  play(show, legs_of(show), (machine, span) => {
    if not span.is_hold { return }
    (beam, compass) = (machine.beam(0), machine.compass())
    azimuth = F64(beam.dot(compass.east)).atan2(F64(beam.dot(compass.north)))
    altitude = fixed.to_float(beam.dot(compass.zenith)).asin()
    found.push((altitude.to_degrees().round(), azimuth.to_degrees().round()))
  })

  found[0]
}

test "the sun keeps its seasons, even after half a cycle of precession" {
  expect sighting("sun Sol\ncue a date 2027-06-22 time 12:00 latitude 52").0 == 61.0
  expect sighting("sun Sol\ncue a date 2027-12-22 time 12:00 latitude 52").0 == 15.0
  expect sighting("sun Sol\ncue a date 2027-06-22 time 00:00 latitude 90").0 == 23.0
  expect sighting("sun Sol\ncue a date 2027-03-23 time 06:00 latitude 0") == (0.0, 90.0)
  expect sighting("sun Sol\ncue a date 2027-03-23 time 12:00 latitude -30") == (60.0, 0.0)
  expect sighting("sun Sol\ncue a date 15000-06-18 time 12:00 latitude 52").0 == 61.0
}

test "on a world that spins backward, as Venus does, the sun is still up at noon" {
  world = "home obliquity 177\nsun Sol\n"
  expect sighting(world + "cue a date 2027-06-22 time 12:00 latitude 0").0 == 87.0
  expect sighting(world + "cue a date 2027-06-22 time 00:00 latitude 0").0 == -87.0
}

test "no tick harms a motor, or lights the audience" (motors: [DrawnMotor; 5], cues: DrawnCues) {
  show = drawn_show(motors, cues)
  var previous = List.filled(7, 0), next_tick = 1
  play(show, legs_of(show), (machine, span) => {
    expect span.first_tick == next_tick
    next_tick += span.ticks
    for axis, drive in machine.drives {
      motor = show.axes[axis].motor
      expect motor.low <= drive.position <= motor.high
      expect (drive.position - previous[axis]).abs() <= if span.is_hold { 0 } else { motor.speed }
      previous[axis] = drive.position
    }

    angles = machine.drives.map(drive => tau * F64(drive.position) / F64(drive.motor.turn))
    for index, lamp in machine.lamps {
      axes = angles[..3] + angles[3 + 2 * index..5 + 2 * index]
      height = textbook_beam(axes, 23.44.to_radians()).2
      if height <= 0.0 or span.leg.cue is none { expect not lamp.is_open }
      if height > 1e-4 and span.is_hold and span.leg.cue is not none { expect lamp.is_open }
    }
  })

  expect previous == List.filled(7, 0)
}

test "a revisited cue is exactly as it was" (motors: [DrawnMotor; 5], cues: DrawnCues) {
  show = drawn_show(motors, cues)
  var scenes = List<Text>()
  play(show, legs_of(show), (machine, span) => {
    if not span.is_hold { return }
    shutters = machine.lamps.map(lamp => lamp.is_open)
    scenes.push("{machine.compass()} {machine.beam(0)} {machine.beam(1)} {shutters}")
  })

  expect scenes[..cues.size] == scenes[cues.size..2 * cues.size]
}

// From each cue to the next, the daily axis, the precession axis and the sun's mirror all go about
// a third of a turn. The show goes round once, and then back, so its 4th leg is wound a turn
// further.
test "a revisit is exactly as it was, with three cables wound a whole turn further" (
  turns: [u16; 5],
  year: i16,
  hour: u8,
  latitude: i8,
) {
  motors = Motors(axis => gear(axis, Int(turns[Int(axis)]) + 12, 50, (-720, 720)))
  var text = motors.then("sun Sol\n")
  for index, name in ["a", "b", "c"] {
    text += "cue {name} date {year + 8591 * index}-05-15 latitude {latitude % 91}"
    text += " time {(hour % 8 + 8 * index).zero_pad(2)}:00\n"
  }

  show = Show.parse(text + "revisit a\nrevisit c\nrevisit b\nrevisit a")
  legs = legs_of(show)
  first = projector_at(show, legs, legs[0].end())
  again = projector_at(show, legs, legs[3].end())
  for axis, drive in again.drives {
    winding = (drive.position - first.drives[axis].position).abs()
    expect winding == if axis is 1..=3 { drive.motor.turn } else { 0 }
  }

  expect again.compass() == first.compass() and again.beam(0) == first.beam(0)
  expect again.lamps == first.lamps
}
