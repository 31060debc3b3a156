// Checks rules 6 and 10 from a show's text to the dome, against a sky that's worked out here.
import math { pi, tau }
import ./drawn { Circle, Drawn, Lamps, Visit, between }
import ./fixed { Direction }
import ./helpers { printed_timeline, textbook_beam }
import ./motors { Gear }
import ./plan
import ./playback
import ./projector { Compass }

// Counts from noon on 2000-01-01. Its years begin in March, which puts a leap day last.
fn days_to(visit: Visit) -> F64 {
  year = visit.year - Int(visit.month <= 2)
  leap_days = year.floor_div(4) - year.floor_div(100) + year.floor_div(400)
  days = 365 * year + leap_days + (153 * ((visit.month + 9) % 12) + 2) / 5 + visit.day - 730_426
  F64(days) + F64(visit.minute) / 1440.0 - 0.5
}

fn mean_longitude(orbit: Circle, days: F64) -> F64 {
  orbit.phase.to_radians() + tau * days / orbit.period
}

// Goes by the right spherical triangle between the node, the planet and the ecliptic.
fn place(orbit: Circle, days: F64) -> (F64, F64, F64) {
  (node, inclination) = (orbit.node.to_radians(), orbit.inclination.to_radians())
  from_node = mean_longitude(orbit, days) - node
  longitude = node + (from_node.sin() * inclination.cos()).atan2(from_node.cos())
  up = from_node.sin() * inclination.sin()
  level = from_node.cos().hypot(from_node.sin() * inclination.cos())
  (
    orbit.radius * level * longitude.cos(),
    orbit.radius * level * longitude.sin(),
    orbit.radius * up,
  )
}

// Returns each axis's true angle in radians, in the timeline's order.
pub fn true_angles(drawn: Drawn, visit: Visit) -> List<F64> {
  angles_at(drawn, days_to(visit), F64(visit.minute), visit.latitude)
}

fn angles_at(drawn: Drawn, days: F64, minute: F64, latitude: F64) -> List<F64> {
  precession = tau * days / drawn.home.period / drawn.precession
  hour_angle = tau * minute / 1440.0 - pi
  spin = if drawn.obliquity.to_radians().cos() < 0.0 { -1.0 } else { 1.0 }
  sidereal_time = hour_angle + spin * (mean_longitude(drawn.home, days) + pi + precession)
  var angles: List<F64> = [latitude.to_radians(), sidereal_time, precession]
  home = place(drawn.home, days)
  for orbit in drawn.planets {
    planet = place(orbit, days)
    (x, y, z) = (planet.0 - home.0, planet.1 - home.1, planet.2 - home.2)
    angles.extend([y.atan2(x), z.atan2(x.hypot(y))])
  }

  angles
}

test "at a cue, every motor is within half a step of the real sky" (lamps: Lamps) {
  drawn = Drawn(lamps, slowest: 100_000)
  show = drawn.show()
  legs = plan.legs_of(show)
  for index, visit in drawn.visits {
    machine = playback.projector_at(show, legs, legs[index].end())
    for axis, angle in true_angles(drawn, visit) {
      turn = F64(drawn.gears[axis].turn)
      error = F64(machine.drives[axis].position) / turn - angle / tau

      // The floats' own rounding is allowed a sixth of the finest step.
      expect (error - error.round()).abs() <= 0.5 / turn + 1e-8
    }
  }
}

// The same, when a share of a run is done.
pub fn angles_in_run(drawn: Drawn, from: Visit, to: Visit, share: F64) -> List<F64> {
  days = days_to(to) - days_to(from)
  minutes = match to.minute - from.minute {
    _ if to.run?.spins == true => (1440.0 * days).round()
    change if change > 720 => F64(change - 1440)
    change if change <= -720 => F64(change + 1440)
    change => F64(change)
  }

  latitude = from.latitude + share * (to.latitude - from.latitude)
  angles_at(drawn, days_to(from) + share * days, F64(from.minute) + share * minutes, latitude)
}

test "in a run, every motor goes the shorter way to within half a step of the real sky" (
  lamps: Lamps,
) {
  set_time_limit(120s)
  drawn = Drawn.with_runs(lamps)
  text = printed_timeline(drawn.show()).utf8_lossy()
  rows = text.lines().map(line => line.split(',').list())
  for index, visit in drawn.visits {
    run = visit.run else continue
    first = rows.find_where(row => row[1] == visit.name) else panic("a run has rows")
    expect rows[first - 1][2] == "hold" and rows[first + run.ticks][2] == "hold"
    for done in 1..=run.ticks {
      (before, row) = (rows[first + done - 2], rows[first + done - 1])
      expect row[1] == visit.name and row[2] == "run"
      share = F64(done) / F64(run.ticks)
      for axis, angle in angles_in_run(drawn, drawn.visits[index - 1], visit, share) {
        turn = drawn.gears[axis].turn
        from = before[3 + axis].to_int() else panic("it's a number")
        to = row[3 + axis].to_int() else panic("it's a number")
        error = F64(to) / F64(turn) - angle / tau
        expect (error - error.round()).abs() <= 0.5 / F64(turn) + 1e-8
        expect -turn < 2 * (to - from) <= turn
      }
    }
  }
}

// Returns how far a direction on the ball appears from a place on the dome.
fn miss(direction: Direction, compass: Compass, expected: (F64, F64, F64)) -> F64 {
  north = fixed.to_float(direction.dot(compass.north)) - expected.0
  east = fixed.to_float(direction.dot(compass.east)) - expected.1
  north.hypot(east).hypot(fixed.to_float(direction.dot(compass.zenith)) - expected.2)
}

test "a star or a planet is within its axes' half steps of its place on the dome" (lamps: Lamps) {
  drawn = Drawn(lamps, slowest: 100_000)
  (right_ascension, declination) = (between(0, 360), between(-90, 90))
  show = drawn.show("star Nail ra {right_ascension} dec {declination}")
  star = show.home.star_direction(show.stars[0].right_ascension, show.stars[0].declination)

  // These are formulas 13.1 and 13.2 of Meeus's Astronomical Algorithms.
  (alpha, delta, lean) =
    (right_ascension.to_radians(), declination.to_radians(), drawn.obliquity.to_radians())
  y = alpha.sin() * delta.cos() * lean.cos() + delta.sin() * lean.sin()
  z = delta.sin() * lean.cos() - delta.cos() * lean.sin() * alpha.sin()
  x = alpha.cos() * delta.cos()
  on_ball: List<F64> = [y.atan2(x), z.atan2(x.hypot(y))]

  half_steps = drawn.gears.map(gear => pi / F64(gear.turn))
  ball_error = half_steps[0] + half_steps[1] + half_steps[2] + 4e-6
  legs = plan.legs_of(show)
  for index, visit in drawn.visits {
    machine = playback.projector_at(show, legs, legs[index].end())
    angles = true_angles(drawn, visit)
    expect miss(star, machine.compass(), textbook_beam(angles[..3] + on_ball, lean)) <= ball_error
    for lamp in 0..lamps {
      pan = 3 + 2 * lamp
      expected = textbook_beam(angles[..3] + angles[pan..pan + 2], lean)
      expect miss(machine.beam(lamp), machine.compass(), expected)
        <= ball_error + half_steps[pan] + half_steps[pan + 1]
    }
  }
}

// This asks what a sundial would say, and has no formula for sidereal time. The sun only strays
// from the clock as far as the angle between the equator and the orbit takes it.
test "on any world, the sun is where the clock says, apart from the equation of time" (
  lamps: Lamps,
) {
  var drawn = Drawn(max(lamps, 1), slowest: 1000)
  drawn.gears = drawn.gears.map(gear => Gear { ..gear, turn: 1 << 24, speed: 1 << 24 })
  show = drawn.show()
  legs = plan.legs_of(show)
  for index, visit in drawn.visits {
    machine = playback.projector_at(show, legs, legs[index].end())
    (sun, compass) = (machine.beam(0), machine.compass())
    north = fixed.to_float(sun.dot(compass.north))
    east = fixed.to_float(sun.dot(compass.east))
    up = fixed.to_float(sun.dot(compass.zenith))

    // The sun's shadow on the equator's plane, along the clock's hand and across it.
    latitude = visit.latitude.to_radians()
    toward_meridian = up * latitude.cos() - north * latitude.sin()
    hand = tau * F64(visit.minute) / 1440.0 - pi
    along = toward_meridian * hand.cos() - east * hand.sin()
    across = toward_meridian * hand.sin() + east * hand.cos()
    flatness = drawn.obliquity.to_radians().cos().abs()
    expect along >= flatness - 4e-6
    expect across.abs() <= (1.0 - flatness) / 2.0 + 4e-6
  }
}
