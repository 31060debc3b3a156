// A stepper motor and its limits. A position counts steps from where the motor is parked, and
// keeps counting past a full turn, so it also says how far the cable is wound.
import ./fixed { Angle, circle_point, radians_in_turn }

// These two limits keep the fixed-point arithmetic within 64 bits.
pub const max_steps = 1 << 24
pub const max_cable_turns = 100

pub type Steps = Int where 1 <= it <= max_steps
pub type Position = Int where -max_cable_turns * max_steps <= it <= max_cable_turns * max_steps

pub type Motor {
  pub readonly turn: Steps,    // The steps in one turn of the axis.
  pub readonly speed: Steps,   // The most steps in one tick.
  pub readonly low: Position,  // The ends of the cable, which the motor may reach but not pass.
  pub readonly high: Position,
  step_angle: Int,  // In units of 2^-56 of a turn, which saves a division on each tick.
} where low <= 0 <= high and step_angle == (1 << 56) / turn

pub fn Motor.new(turn: Steps, speed: Steps, low: Position, high: Position) -> Motor {
  require low <= 0 <= high

  Motor { turn, speed, low, high, step_angle: (1 << 56) / turn }
}

pub fn Motor.allows(self, position: Int) -> Bool { @low <= position <= @high }

// Says that some turn of the cable has a step's angle.
pub fn Motor.reaches(self, step: Position) -> Bool {
  claim result == any position in @low..=@high { @same_angle(position, step) }

  @lowest_position(step) <= @high
}

// Returns the first position from the cable's low end that has a step's angle.
pub fn Motor.lowest_position(self, step: Position) -> Int {
  claim @low <= result < @low + @turn and @same_angle(result, step)

  @low + (step - @low).floor_mod(@turn)
}

pub spec fn Motor.same_angle(self, position: Int, other: Int) -> Bool {
  position.floor_mod(@turn) == other.floor_mod(@turn)
}

pub proof fn angles_move_together(motor: Motor, position: Int, other: Int, steps: Int) {
  require motor.same_angle(position, other)

  claim motor.same_angle(position + steps, other + steps)
}

// Returns where the axis points. Whole turns are dropped before anything is rounded, so that the
// winding of the cable can't change the answer.
pub fn Motor.angle_at(self, position: Int) -> Angle {
  claim result == @wound_angle(position).floor_mod(1 << 32)
  claim circle_point(result) == circle_point(@wound_angle(position))

  u32((position.floor_mod(@turn) * @step_angle) >> 24)
}

// The same angle, with its whole turns.
pub spec fn Motor.wound_angle(self, position: Int) -> Int {
  opaque
  (position.floor_div(@turn) << 32) + ((position.floor_mod(@turn) * @step_angle) >> 24)
}

// Says that the axis passes an angle between two positions, perhaps in the middle of a step. This
// takes the ends from the gearing alone, and rounds them outward.
pub spec fn Motor.passes(self, from: Int, to: Int, angle: Int) -> Bool {
  (angle + 1) * @turn > min(from, to) << 32 and (angle - 1) * @turn < max(from, to) << 32
}

// An axis's angle is the share of a turn that its gearing gives, less two units at most.
pub proof fn wound_angle_is_true(motor: Motor, position: Int) {
  claim 0 <= (position << 32) - motor.wound_angle(position) * motor.turn <= 2 * motor.turn

  step = position.floor_mod(motor.turn)
  mul_monotonic(motor.step_angle * motor.turn, 1 << 56, step)
  mul_monotonic((1 << 56) - (1 << 24), motor.step_angle * motor.turn, step)
}

pub proof fn winding_is_ignored(motor: Motor, position: Position, other: Position) {
  require position.floor_mod(motor.turn) == other.floor_mod(motor.turn)

  claim motor.angle_at(position) == motor.angle_at(other)
}

// Says that a position is within half a step of an angle, in its turn or at the start of the next.
// The angle was itself rounded by up to half a unit, which mustn't decide a tie.
pub spec fn Motor.is_near(self, position: Int, angle: Angle) -> Bool {
  error = position.floor_mod(@turn) * (1 << 32) - Int(angle) * @turn
  2 * min(error.abs(), (error + @turn * (1 << 32)).abs()) <= (1 << 32) + @turn
}

pub spec fn Motor.can_point_at(self, angle: Angle) -> Bool {
  any position in @low..=@high { @is_near(position, angle) }
}

// Returns the step of the first turn that points nearest to an angle. Of two that tie, it takes
// one that the cable reaches.
pub fn Motor.nearest_step(self, angle: Angle) -> Int {
  claim 0 <= result < @turn and @is_near(result, angle)
  claim @reaches(result) == @can_point_at(angle)

  step = (Int(angle) * @turn + (1 << 31)) >> 32
  error = step * (1 << 32) - Int(angle) * @turn
  is_tie = 2 * error.abs() >= (1 << 32) - @turn
  (if is_tie and not @reaches(step) { step - error.sign() } else { step }) % @turn
}

// The nearest position that has a step's angle, or the higher of two that tie.
pub spec fn Motor.closest(self, from: Int, step: Int) -> Int {
  opaque

  claim @same_angle(result, step) and -@turn < 2 * (result - from) <= @turn

  highest = from + @turn / 2
  highest - (highest - step).floor_mod(@turn)
}

pub fn Motor.shorter_way(self, from: Int, step: Int) -> Int {
  claim result == @closest(from, step)

  up = (step - from).floor_mod(@turn)
  if 2 * up <= @turn { from + up } else { from + up - @turn }
}

pub proof fn winding_leaves_way(motor: Motor, from: Int, other: Int, step: Int) {
  require motor.same_angle(from, other)

  claim motor.closest(from, step) - from == motor.closest(other, step) - other

  angles_move_together(motor, from, other, motor.turn / 2 - step)
}

pub fn Motor.degrees(self, steps: Int) -> F64 { 360.0 * F64(steps) / F64(@turn) }

// Returns the size of some steps in fixed-point radians, rounded up.
pub fn Motor.radians(self, steps: Int) -> Int { (steps * radians_in_turn).ceil_div(@turn) }

// Returns the fewest ticks in which the motor can get from one position to another.
pub fn Motor.ticks_between(self, from: Position, to: Position) -> Int {
  claim (result - 1) * @speed < (to - from).abs() <= result * @speed

  (to - from).abs().ceil_div(@speed)
}
