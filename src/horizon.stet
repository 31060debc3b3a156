// What the claims mean by a beam's height, which is the sine of its altitude. None of this is
// built.
part proofs/horizon

import ./fixed { circle_point, circle_radius, one }
import ./vector { Vector }

// This is 3 seconds of arc, which is several times all the rounding in a beam's height.
pub const rounding_margin = one >> 16

// The angles that decide where a beam points, in units of 2^-32 of a turn. They count whole turns.
pub spec data Pose {
  latitude: Int,
  daily: Int,
  precession: Int,
  pan: Int,
  tilt: Int,
  obliquity: Int,
}

// The height by spherical trigonometry, from the beam's ecliptic coordinates to its declination and
// hour angle. It takes its sines from the table and rounds nothing, so it's in units of `one^-6`.
pub spec fn Pose.textbook_height(self) -> Int {
  opaque
  (latitude, daily, lean) =
    (circle_point(@latitude), circle_point(@daily), circle_point(@obliquity))
  (precession, pan, tilt) = (circle_point(@precession), circle_point(@pan), circle_point(@tilt))
  cos_longitude = pan.x * precession.x - pan.y * precession.y
  sin_longitude = pan.y * precession.x + pan.x * precession.y
  toward_equinox = tilt.x * cos_longitude * one
  toward_six_hours = tilt.x * sin_longitude * lean.x - tilt.y * lean.y * one * one
  sin_declination = tilt.x * sin_longitude * lean.y + tilt.y * lean.x * one * one
  toward_meridian = toward_equinox * daily.x + toward_six_hours * daily.y
  sin_declination * latitude.y * one + toward_meridian * latitude.x
}

// Converts a fixed-point height to the textbook's units.
pub spec fn in_full(height: Int) -> Int { height * one * one * one * one * one }

// The height as the projector works it out, rounding at each step.
pub spec fn Pose.height(self) -> Int {
  opaque
  beam(@pan, @tilt).dot(zenith(@latitude, @daily, @precession, @obliquity)).floor_div(one)
}

pub spec fn beam(pan: Int, tilt: Int) -> Vector {
  upright(circle_point(tilt)).about_z(circle_point(pan)).rounded(one)
}

pub spec fn zenith(latitude: Int, daily: Int, precession: Int, obliquity: Int) -> Vector {
  turned = upright(circle_point(latitude)).about_z(circle_point(daily)).rounded(one)
  leaned = turned.about_x(inverse(circle_point(obliquity))).rounded(one)
  leaned.about_z(inverse(circle_point(precession))).rounded(one)
}

spec fn upright(point: Vector) -> Vector { Vector { x: point.x, y: 0, z: point.y } }

spec fn inverse(point: Vector) -> Vector { Vector { ..point, y: -point.y } }

// Says that the five axes together turn no further than this between two poses, in fixed-point
// radians, give or take a few units of each angle.
pub spec fn Pose.is_within(self, other: Pose, swing: Int) -> Bool {
  turn = (@latitude - other.latitude).abs()
    + (@daily - other.daily).abs()
    + (@precession - other.precession).abs()
    + (@pan - other.pan).abs()
    + (@tilt - other.tilt).abs()
  swing >= 0
    and @obliquity == other.obliquity
    and (turn - 25) * fixed.radians_in_turn <= swing << 32
}

// A beam's height changes by no more than its axes turn, and the computed one is the textbook's.
// All the rounding takes less than half of the margin.
pub proof fn height_is_steady(from: Pose, to: Pose, swing: Int) {
  require from.is_within(to, swing)

  claim (in_full(from.height()) - to.textbook_height()).abs()
    <= in_full(swing + rounding_margin / 2)
  claim (from.height() - to.height()).abs() <= swing + rounding_margin / 2

  heights_are_near(to, to)
  height_is_bounded(from)
  height_is_bounded(to)
  if swing <= 2 * one { heights_are_near(from, to) }
}
