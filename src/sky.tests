import ./helpers { local_time }

fn at(date: Str, clock: Str) -> Instant { local_time(date, clock).instant() }

fn is_near(angle: Angle, expected: F64, error: F64) -> Bool {
  F64(Int(i32.wrap(angle -% degrees(expected))).abs()) * 360.0 / F64(1 << 32) <= error
}

fn sight_from_earth(planet: Orbit, when: Instant) -> (Angle, Angle)? {
  earth.sight(earth.orbit.place_at(when), planet.place_at(when))
}

fn seen(planet: Orbit, date: Str) -> (Angle, Angle) {
  sight_from_earth(planet, at(date, "12:00")) else panic("it's far from home")
}

// The second value is from example 12.b of Meeus's Astronomical Algorithms.
test "sidereal time matches the almanac" {
  expect is_near(earth.daily_angle(at("2000-01-01", "12:00")), 280.4606, 0.001)
  expect is_near(earth.daily_angle(at("1987-04-10", "19:21")), 128.7379, 0.001)
}

test "the equinox slides a degree in 72 years" {
  expect is_near(earth.precession_angle(at("2072-01-01", "12:00")), 1.0057, 0.001)
  expect is_near(earth.precession_angle(at("-10886-01-01", "12:00")), 180.0, 0.01)
}

test "the sun is opposite the home world" {
  expect is_near(seen(sun, "2000-01-01").0, 280.46, 1e-6) and seen(sun, "2000-01-01").1 == 0
}

test "an outer planet moves backward at opposition" {
  planet = Orbit { radius: 1.5, period: 671.0, phase: 100.46 }
  expect is_near(seen(planet, "2000-01-01").0, 100.46, 1e-6)
  expect is_near(seen(planet, "2000-01-02").0, 100.46 - 0.362, 0.001)
}

test "an inclined planet is highest a quarter turn after its node" {
  planet = Orbit { radius: 2.0, period: 900.0, phase: 100.46, inclination: 60.0, node: 10.46 }
  expect is_near(seen(planet, "2000-01-01").1, 90.0, 1e-6)
}

expect sight_from_earth(earth.orbit, at("2027-01-08", "21:00")) is none

test "the ball's own pole is at 18 hours" {
  expect fixed.to_float(earth.star_direction(270.0, 90.0 - 23.44).z) > 0.999_999
}
