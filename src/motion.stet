// Says what a move of the whole projector is, at any of its ticks, and proves the rules of it. The
// projector claims to follow this. None of it is built.
import ./drive { longest_stride, paced }
import ./fixed { Angle, circle_point, radians_in_turn }
import ./horizon { Pose, in_full, rounding_margin }
import ./motor { Motor }
import ./projector { Lighting }

pub spec data Move {
  motors: List<Motor>,
  from: List<Int>,
  to: List<Int>,
  ticks: Int,
  obliquity: Angle,
  lighting: Lighting,
}

pub spec fn Move.has_axis(self, axis: Int) -> Bool {
  0 <= axis < @motors.size and @from.size == @motors.size and @to.size == @motors.size
}

pub spec fn Move.has_lamp(self, lamp: Int) -> Bool { lamp >= 0 and @has_axis(4 + 2 * lamp) }

pub spec fn Move.track(self, axis: Int) -> Track {
  require @has_axis(axis)

  Track { motor: @motors[axis], start: @from[axis], target: @to[axis], ticks: @ticks }
}

pub spec fn Move.mount(self, lamp: Int) -> Mount {
  require @has_lamp(lamp)

  Mount {
    latitude: @track(0),
    daily: @track(1),
    precession: @track(2),
    pan: @track(3 + 2 * lamp),
    tilt: @track(4 + 2 * lamp),
    obliquity: @obliquity,
  }
}

// A lamp is open exactly when the lighting allows it and its beam clears the horizon.
pub spec fn Move.is_open(self, lamp: Int, tick: Int) -> Bool {
  require @has_lamp(lamp)

  @lighting.allows(lamp) and @mount(lamp).is_clear(tick)
}

// One motor's part in a move.
pub spec data Track { motor: Motor, start: Int, target: Int, ticks: Int }

pub spec fn Track.position(self, tick: Int) -> Int { paced(@start, @target, @ticks, tick) }

pub spec fn Track.angle(self, tick: Int) -> Int { @motor.wound_angle(@position(tick)) }

// The furthest that the axis turns in a tick, in fixed-point radians.
pub spec fn Track.swing(self) -> Int {
  claim result >= 0

  (longest_stride(@start, @target, @ticks) * radians_in_turn).ceil_div(@motor.turn)
}

// The five motors that point one lamp.
pub spec data Mount {
  latitude: Track,
  daily: Track,
  precession: Track,
  pan: Track,
  tilt: Track,
  obliquity: Int,
}

pub spec fn Mount.takes(self, ticks: Int) -> Bool {
  @latitude.ticks == ticks
    and @daily.ticks == ticks
    and @precession.ticks == ticks
    and @pan.ticks == ticks
    and @tilt.ticks == ticks
}

pub spec fn Mount.pose(self, tick: Int) -> Pose {
  Pose {
    latitude: @latitude.angle(tick),
    daily: @daily.angle(tick),
    precession: @precession.angle(tick),
    pan: @pan.angle(tick),
    tilt: @tilt.angle(tick),
    obliquity: @obliquity,
  }
}

pub spec fn Mount.height(self, tick: Int) -> Int { @pose(tick).height() }

pub spec fn Mount.swing(self) -> Int {
  claim result >= 0

  @latitude.swing() + @daily.swing() + @precession.swing() + @pan.swing() + @tilt.swing()
}

// The rule for a shutter, while the show is lit.
pub spec fn Mount.is_clear(self, tick: Int) -> Bool { @height(tick) > rounding_margin + @swing() }

// Says that each axis is somewhere on its way through a tick, whichever of them step first.
pub spec fn Mount.passes(self, tick: Int, pose: Pose) -> Bool {
  @latitude.passes(tick, pose.latitude)
    and @daily.passes(tick, pose.daily)
    and @precession.passes(tick, pose.precession)
    and @pan.passes(tick, pose.pan)
    and @tilt.passes(tick, pose.tilt)
    and pose.obliquity == @obliquity
}

pub spec fn Track.passes(self, tick: Int, angle: Int) -> Bool {
  @motor.passes(@position(tick - 1), @position(tick), angle)
}

// All through a tick, a beam is within a swing and the rounding of the height that it ends at.
pub proof fn keeps_near_its_height(mount: Mount, ticks: Int, tick: Int, pose: Pose) {
  require mount.takes(ticks), 1 <= tick <= ticks, mount.passes(tick, pose)

  claim (pose.textbook_height() - in_full(mount.height(tick))).abs()
    <= in_full(mount.swing() + rounding_margin / 2)

  passes_within_swing(mount.latitude, tick, pose.latitude)
  passes_within_swing(mount.daily, tick, pose.daily)
  passes_within_swing(mount.precession, tick, pose.precession)
  passes_within_swing(mount.pan, tick, pose.pan)
  passes_within_swing(mount.tilt, tick, pose.tilt)
  horizon.height_is_steady(mount.pose(tick), pose, mount.swing())
}

// In any number of ticks, a height changes by no more than that many swings and the rounding.
pub proof fn height_keeps_within_swing(mount: Mount, ticks: Int, earlier: Int, later: Int) {
  require mount.takes(ticks), 0 <= earlier <= later <= ticks, ticks > 0

  spec change = (mount.height(later) - mount.height(earlier)).abs()
  claim change <= (later - earlier) * mount.swing() + rounding_margin / 2
  claim if mount.swing() == 0 { change == 0 }

  turns_within_swing(mount.latitude, earlier, later)
  turns_within_swing(mount.daily, earlier, later)
  turns_within_swing(mount.precession, earlier, later)
  turns_within_swing(mount.pan, earlier, later)
  turns_within_swing(mount.tilt, earlier, later)
  horizon.height_is_steady(
    mount.pose(later),
    mount.pose(earlier),
    (later - earlier) * mount.swing(),
  )
}

// Says that two tracks make the same steps in one tick, a whole number of turns apart.
pub spec fn Track.steps_like(self, other: Track) -> Bool {
  @motor == other.motor
    and @ticks == 1
    and other.ticks == 1
    and @target - @start == other.target - other.start
    and @target.floor_mod(@motor.turn) == other.target.floor_mod(@motor.turn)
}

pub proof fn winding_leaves_shutter(mount: Mount, other: Mount) {
  require mount.latitude.steps_like(other.latitude), mount.daily.steps_like(other.daily)
  require mount.precession.steps_like(other.precession), mount.obliquity == other.obliquity
  require mount.pan.steps_like(other.pan), mount.tilt.steps_like(other.tilt)

  claim mount.is_clear(1) == other.is_clear(1)

  winding_leaves_point(mount.latitude, other.latitude)
  winding_leaves_point(mount.daily, other.daily)
  winding_leaves_point(mount.precession, other.precession)
  winding_leaves_point(mount.pan, other.pan)
  winding_leaves_point(mount.tilt, other.tilt)
}

proof fn winding_leaves_point(track: Track, other: Track) {
  require track.steps_like(other)

  claim circle_point(track.angle(1)) == circle_point(other.angle(1))
  claim track.swing() == other.swing()

  fixed.circle_repeats(track.angle(1))
  prove track.angle(1).floor_mod(1 << 32) == other.angle(1).floor_mod(1 << 32)
}

proof fn passes_within_swing(track: Track, tick: Int, angle: Int) {
  require 1 <= tick <= track.ticks, track.passes(tick, angle)

  claim ((track.angle(tick) - angle).abs() - 5) * radians_in_turn <= track.swing() << 32

  drive.pace_is_even(track.start, track.target, track.ticks, tick - 1, tick)
  motor.wound_angle_is_true(track.motor, track.position(tick))
  angle_within_swing(track, 1, (track.angle(tick) - angle).abs() - 5)
}

proof fn turns_within_swing(track: Track, earlier: Int, later: Int) {
  require 0 <= earlier <= later <= track.ticks, track.ticks > 0

  spec turn = (track.angle(later) - track.angle(earlier)).abs()
  claim (turn - 5) * radians_in_turn <= ((later - earlier) * track.swing()) << 32
  claim if track.swing() == 0 { turn == 0 }

  drive.pace_is_even(track.start, track.target, track.ticks, earlier, later)
  motor.wound_angle_is_true(track.motor, track.position(earlier))
  angle_within_swing(track, later - earlier, turn - 5)
}

proof fn angle_within_swing(track: Track, ticks: Int, angle: Int) {
  spec stride = longest_stride(track.start, track.target, track.ticks)

  require ticks >= 0, angle * track.motor.turn <= (ticks * stride) << 32

  claim angle * radians_in_turn <= (ticks * track.swing()) << 32

  mul_monotonic(stride * radians_in_turn, track.swing() * track.motor.turn, ticks)
}
