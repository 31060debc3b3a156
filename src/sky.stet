// Works out where each axis has to point for a date. Only a cue or a tick of a run needs this, so
// it can afford floating point, which distant dates need.
//
// Directions are in the star ball's own frame: the home world orbits in the xy plane, and x points
// to the spring equinox of the epoch.
import math { tau }
import ./calendar { Instant }
import ./fixed { Angle, Direction, Rotation }

// A circle around the sun. Angles are in degrees, and the period is in days.
pub data Orbit {
  radius: F64,
  period: F64,
  phase: F64,  // The mean longitude at the epoch.
  inclination: F64 = 0.0,
  node: F64 = 0.0,  // The longitude at which it rises through the home world's plane.
}

// The sun is treated as a planet that stays at the center.
pub const sun = Orbit { radius: 0.0, period: 1.0, phase: 0.0 }

// The world that the dome stands on.
pub data Home {
  orbit: Orbit,
  obliquity: F64,   // How far its axis leans, in degrees.
  precession: F64,  // How many of its years the axis takes to swing around.
}

pub const earth = Home {
  orbit: Orbit { radius: 1.0, period: 365.256363, phase: 100.46 },
  obliquity: 23.44,
  precession: 25_772.0,
}

pub fn degrees(angle: F64) -> Angle { fixed.angle_of_turns(angle / 360.0) }

fn Orbit.turns_at(self, days: F64) -> F64 { @phase / 360.0 + days / @period }

pub type Place = (F64, F64, F64)

pub fn Orbit.place_at(self, when: Instant) -> Place {
  if @radius == 0.0 { return (0.0, 0.0, 0.0) }
  turns = @turns_at(when.days_from_epoch()) - @node / 360.0
  from_node = tau * (turns - turns.floor())
  along = @radius * from_node.cos()
  across = @radius * from_node.sin()
  level = across * @inclination.to_radians().cos()
  node = @node.to_radians()
  (
    along * node.cos() - level * node.sin(),
    along * node.sin() + level * node.cos(),
    across * @inclination.to_radians().sin(),
  )
}

fn Home.precession_turns(self, days: F64) -> F64 { days / (@precession * @orbit.period) }

// Returns how far the equinox has slid back since the epoch.
pub fn Home.precession_angle(self, when: Instant) -> Angle {
  fixed.angle_of_turns(@precession_turns(when.days_from_epoch()))
}

// Returns the sidereal time, which is the mean sun's hour angle plus its right ascension.
pub fn Home.daily_angle(self, when: Instant) -> Angle {
  days = when.days_from_epoch()
  sun_longitude = @orbit.turns_at(days) + 0.5 + @precession_turns(days)

  // Past 90 degrees a world spins against its orbit, so its sun goes west among the stars.
  right_ascension = if @obliquity > 90.0 { -sun_longitude } else { sun_longitude }
  fixed.angle_of_turns(when.days_from_noon() + right_ascension)
}

// Returns the longitude and latitude at which a planet is seen, or none if it's so near the home
// world that rounding would decide them.
pub fn Home.sight(self, home: Place, planet: Place) -> (Angle, Angle)? {
  (x, y, z) = (planet.0 - home.0, planet.1 - home.1, planet.2 - home.2)
  level = x.hypot(y)
  near = 1e-9 * @orbit.radius
  if level < near and level.hypot(z) < near { return none }
  (fixed.angle_of_turns(y.atan2(x) / tau), fixed.angle_of_turns(z.atan2(level) / tau))
}

// Returns where a star goes on the ball, given its coordinates at the epoch in degrees.
pub fn Home.star_direction(self, right_ascension: F64, declination: F64) -> Direction {
  lean = Rotation(degrees(@obliquity))
  Direction(degrees(right_ascension), degrees(declination)).about_x(lean.inverse())
}
