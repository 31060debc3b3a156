// Follows a rounded direction and an exact one through each rotation, to bound how far they part.
part of horizon

// The exact one grows by `one` at each rotation, so it has a scale.
spec fn is_near(rough: Vector, exact: Vector, scale: Int, gap: Int) -> Bool {
  rough.times(scale).minus(exact).is_within(gap * scale)
}

spec fn are_close(point: Vector, other: Vector, chord: Int) -> Bool {
  point.z == 0
    and other.z == 0
    and point.is_within(circle_radius)
    and other.is_within(circle_radius)
    and point.minus(other).is_within(chord)
}

proof fn points_are_close(from: Int, to: Int) {
  spec (point, other, chord) = (circle_point(from), circle_point(to), fixed.arc(from - to))
  claim are_close(point, other, chord) and are_close(inverse(point), inverse(other), chord)
  claim upright(point).is_within(circle_radius) and upright(other).is_within(circle_radius)
  claim is_near(upright(point), upright(other), 1, chord)

  fixed.is_on_circle(from)
  fixed.is_on_circle(to)
  fixed.chord_is_within_arc(to, from)
}

proof fn z_keeps_length(rough: Vector, point: Vector, length: Int) {
  require rough.is_within(length), length <= 2 * one, point.z == 0, point.is_within(circle_radius)

  claim rough.about_z(point).rounded(one).is_within(length + 8)

  full = rough.about_z(point)
  error = full.rounded(one).times(one).minus(full)
  vector.spun_is_within(rough, Vector { ..point, z: one }, length, circle_radius)
  vector.rounding_is_within(full, one)
  vector.sum_is_within(full, error, length * circle_radius, 2 * one)
}

proof fn x_keeps_length(rough: Vector, point: Vector, length: Int) {
  require rough.is_within(length), length <= 2 * one, point.z == 0, point.is_within(circle_radius)

  claim rough.about_x(point).rounded(one).is_within(length + 8)

  z_keeps_length(rough.cycled(), point, length)
}

// What one rotation may add to a gap, besides its chord.
const drift = 150

proof fn z_keeps_near(
  rough: Vector,
  exact: Vector,
  scale: Int,
  gap: Int,
  point: Vector,
  other: Vector,
  chord: Int,
) {
  require scale > 0, rough.is_within(one + 32), is_near(rough, exact, scale, gap)
  require are_close(point, other, chord), 0 <= gap <= 4 * one, 0 <= chord <= 4 * one

  claim is_near(
    rough.about_z(point).rounded(one),
    exact.about_z(other),
    scale * one,
    gap + chord + drift,
  )

  // The new gap is the old one turned, the difference of the two rotations, and the rounding.
  full = rough.about_z(point)
  carried = rough.times(scale).minus(exact).about_z(other)
  parted = rough.spun(point.minus(other))
  error = full.rounded(one).times(one).minus(full)
  added = (one + 32) * chord + 2 * one
  vector.spun_is_within(
    rough.times(scale).minus(exact),
    Vector { ..other, z: one },
    gap * scale,
    circle_radius,
  )
  vector.spun_is_within(rough, point.minus(other), one + 32, chord)
  vector.rounding_is_within(full, one)
  vector.sum_is_within(parted, error, (one + 32) * chord, 2 * one)
  vector.multiple_is_within(parted.plus(error), added, scale)
  vector.sum_is_within(
    carried,
    parted.plus(error).times(scale),
    gap * scale * circle_radius,
    added * scale,
  )
  whole = carried.plus(parted.plus(error).times(scale))
  prove whole == full.rounded(one).times(scale * one).minus(exact.about_z(other))
  vector.is_within_longer(
    whole,
    gap * scale * circle_radius + added * scale,
    (gap + chord + drift) * (scale * one),
  )
}

proof fn x_keeps_near(
  rough: Vector,
  exact: Vector,
  scale: Int,
  gap: Int,
  point: Vector,
  other: Vector,
  chord: Int,
) {
  require scale > 0, rough.is_within(one + 32), is_near(rough, exact, scale, gap)
  require are_close(point, other, chord), 0 <= gap <= 4 * one, 0 <= chord <= 4 * one

  claim is_near(
    rough.about_x(point).rounded(one),
    exact.about_x(other),
    scale * one,
    gap + chord + drift,
  )

  new_gap = rough.cycled()
    .about_z(point)
    .rounded(one)
    .times(scale * one)
    .minus(exact.cycled().about_z(other))
  z_keeps_near(rough.cycled(), exact.cycled(), scale, gap, point, other, chord)
  vector.cycled_is_within(new_gap, (gap + chord + drift) * (scale * one))
}

spec fn Pose.beam(self) -> Vector { beam(@pan, @tilt) }

spec fn Pose.zenith(self) -> Vector { zenith(@latitude, @daily, @precession, @obliquity) }

spec fn Pose.exact_beam(self) -> Vector { upright(circle_point(@tilt)).about_z(circle_point(@pan)) }

spec fn Pose.exact_zenith(self) -> Vector {
  upright(circle_point(@latitude))
    .about_z(circle_point(@daily))
    .about_x(inverse(circle_point(@obliquity)))
    .about_z(inverse(circle_point(@precession)))
}

// Turning the zenith onto the ball is the same as turning the beam onto the dome.
proof fn rotations_are_textbook(pose: Pose) {
  claim pose.exact_beam().dot(pose.exact_zenith()) == pose.textbook_height()
}

proof fn height_is_bounded(pose: Pose) {
  claim pose.height().abs() <= one + 40

  beams_are_near(pose, pose)
  zeniths_are_near(pose, pose)
  vector.dot_is_within(pose.beam(), pose.zenith(), one + 11, one + 27)
}

spec fn beam_gap(from: Pose, to: Pose) -> Int {
  fixed.arc(from.tilt - to.tilt) + fixed.arc(from.pan - to.pan) + drift
}

spec fn zenith_gap(from: Pose, to: Pose) -> Int {
  fixed.arc(from.latitude - to.latitude)
    + fixed.arc(from.daily - to.daily)
    + fixed.arc(from.precession - to.precession)
    + fixed.arc(from.obliquity - to.obliquity)
    + 3 * drift
}

proof fn beams_are_near(from: Pose, to: Pose) {
  require beam_gap(from, to) <= 4 * one

  claim is_near(from.beam(), to.exact_beam(), one, beam_gap(from, to))
  claim from.beam().is_within(one + 11) and to.exact_beam().is_within(circle_radius * circle_radius)

  (rough, exact) = (upright(circle_point(from.tilt)), upright(circle_point(to.tilt)))
  (pan, other) = (circle_point(from.pan), circle_point(to.pan))
  points_are_close(from.tilt, to.tilt)
  points_are_close(from.pan, to.pan)
  z_keeps_length(rough, pan, circle_radius)
  z_keeps_near(
    rough,
    exact,
    1,
    fixed.arc(from.tilt - to.tilt),
    pan,
    other,
    fixed.arc(from.pan - to.pan),
  )
  vector.spun_is_within(exact, Vector { ..other, z: one }, circle_radius, circle_radius)
}

proof fn zeniths_are_near(from: Pose, to: Pose) {
  require zenith_gap(from, to) <= 4 * one

  claim is_near(from.zenith(), to.exact_zenith(), one * one * one, zenith_gap(from, to))
  claim from.zenith().is_within(one + 27)

  (rough, exact) = (upright(circle_point(from.latitude)), upright(circle_point(to.latitude)))
  gap = fixed.arc(from.latitude - to.latitude)
  points_are_close(from.latitude, to.latitude)

  (daily, other_daily) = (circle_point(from.daily), circle_point(to.daily))
  daily_chord = fixed.arc(from.daily - to.daily)
  points_are_close(from.daily, to.daily)
  z_keeps_length(rough, daily, one + 3)
  z_keeps_near(rough, exact, 1, gap, daily, other_daily, daily_chord)
  (turned, exact_turned) = (rough.about_z(daily).rounded(one), exact.about_z(other_daily))
  turned_gap = gap + daily_chord + drift

  (lean, other_lean) = (inverse(circle_point(from.obliquity)), inverse(circle_point(to.obliquity)))
  lean_chord = fixed.arc(from.obliquity - to.obliquity)
  points_are_close(from.obliquity, to.obliquity)
  x_keeps_length(turned, lean, one + 11)
  x_keeps_near(turned, exact_turned, one, turned_gap, lean, other_lean, lean_chord)
  (leaned, exact_leaned) = (turned.about_x(lean).rounded(one), exact_turned.about_x(other_lean))
  leaned_gap = turned_gap + lean_chord + drift

  (back, other_back) =
    (inverse(circle_point(from.precession)), inverse(circle_point(to.precession)))
  back_chord = fixed.arc(from.precession - to.precession)
  points_are_close(from.precession, to.precession)
  z_keeps_near(leaned, exact_leaned, one * one, leaned_gap, back, other_back, back_chord)
}

proof fn dots_are_near(
  beam: Vector,
  exact_beam: Vector,
  beam_gap: Int,
  zenith: Vector,
  exact_zenith: Vector,
  zenith_gap: Int,
) {
  require is_near(beam, exact_beam, one, beam_gap),
    is_near(zenith, exact_zenith, one * one * one, zenith_gap)
  require zenith.is_within(one + 27), exact_beam.is_within(circle_radius * circle_radius)
  require 0 <= beam_gap <= 4 * one, 0 <= zenith_gap <= 4 * one

  claim (in_full(beam.dot(zenith).floor_div(one)) - exact_beam.dot(exact_zenith)).abs()
    <= in_full(beam_gap + zenith_gap + drift)

  vector.dot_is_within(beam.times(one).minus(exact_beam), zenith, beam_gap * one, one + 27)
  vector.dot_is_within(
    exact_beam,
    zenith.times(one * one * one).minus(exact_zenith),
    circle_radius * circle_radius,
    zenith_gap * one * one * one,
  )
}

proof fn heights_are_near(from: Pose, to: Pose) {
  require beam_gap(from, to) <= 4 * one, zenith_gap(from, to) <= 4 * one

  claim (in_full(from.height()) - to.textbook_height()).abs()
    <= in_full(beam_gap(from, to) + zenith_gap(from, to) + drift)

  beams_are_near(from, to)
  zeniths_are_near(from, to)
  rotations_are_textbook(to)
  dots_are_near(
    from.beam(),
    to.exact_beam(),
    beam_gap(from, to),
    from.zenith(),
    to.exact_zenith(),
    zenith_gap(from, to),
  )
}
