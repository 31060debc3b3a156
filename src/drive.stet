// Moves one motor, a tick at a time. A timeline has to have just the positions that a Drive visits.
import ./fixed { Angle }
import ./motor { Motor, Position }

// Where a motor is after some of a move's ticks, if it keeps an even pace.
pub spec fn paced(start: Int, target: Int, ticks: Int, ticks_done: Int) -> Int {
  if ticks <= 0 { target } else { start + ((target - start) * ticks_done).floor_div(ticks) }
}

// The most steps that a tick of such a move makes.
pub spec fn longest_stride(start: Int, target: Int, ticks: Int) -> Int {
  claim result >= 0

  if ticks <= 0 { 0 } else { (target - start).abs().ceil_div(ticks) }
}

// An even pace stays between its ends, and never hurries to catch up.
pub proof fn pace_is_even(start: Int, target: Int, ticks: Int, earlier: Int, later: Int) {
  require 0 <= earlier <= later <= ticks, ticks > 0

  spec from = paced(start, target, ticks, earlier)
  spec to = paced(start, target, ticks, later)
  claim start <= from <= to <= target or start >= from >= to >= target
  claim (to - from).abs() <= (later - earlier) * longest_stride(start, target, ticks)
  claim if earlier == 0 { from == start }
  claim if later == ticks { to == target }

  stride = longest_stride(start, target, ticks)
  mul_monotonic((target - start).abs(), stride * ticks, later - earlier)
  prove (to - from).abs() * ticks < ((later - earlier) * stride + 1) * ticks
}

pub proof fn pace_is_within_a_step(start: Int, target: Int, ticks: Int, done: Int) {
  require ticks > 0

  claim ((paced(start, target, ticks, done) - start) * ticks - (target - start) * done).abs()
    < ticks
}

// A move spreads its steps evenly over its ticks, as Bresenham's algorithm draws a line. Each tick
// makes `stride` steps, and one more whenever `carry` overflows, so no tick has to divide.
pub type Drive {
  pub readonly motor: Motor,
  pub readonly position: Position = 0,
  pub readonly start: Position = 0,
  pub readonly target: Position = 0,
  pub readonly ticks: Size = 1,
  pub readonly ticks_done: Size = 1,
  stride: Int = 0,
  remainder: Int = 0,
  pub readonly carry: Int = 0,
}
  // The motor is never past either end of its cable.
  claim @motor.low <= @position <= @motor.high

  // It has covered the same share of its way as of its time, to within a step.
  claim (@position - @start) * @ticks + @carry == (@target - @start) * @ticks_done
  claim 0 <= @carry < @ticks and @ticks_done <= @ticks
  claim @position == paced(@start, @target, @ticks, @ticks_done)

  claim @motor.low <= @start <= @motor.high and @motor.low <= @target <= @motor.high
  claim @stride * @ticks + @remainder == @target - @start and 0 <= @remainder < @ticks
  claim -@motor.speed <= @stride and @stride + min(@remainder, 1) <= @motor.speed

pub fn Drive.standing(motor: Motor, position: Position) -> Drive {
  require motor.allows(position)
  claim result.motor == motor and result.start == position and result.target == position
  claim result.position == position and result.ticks == 1 and result.ticks_done == 1

  Drive { motor, position, start: position, target: position }
}

pub fn Drive.angle(self) -> Angle { @motor.angle_at(@position) }

// Begins a move that will take exactly this many ticks.
pub fn Drive.head_for(edit self, target: Position, ticks: Size) {
  require @motor.allows(target), ticks > 0, ticks >= @motor.ticks_between(@position, target)
  claim @position == old @position and @motor == old @motor
  claim @start == @position and @target == target and @ticks == ticks and @ticks_done == 0

  distance = target - @position
  @start = @position
  @target = target
  @ticks = ticks
  @ticks_done = 0
  @stride = distance.floor_div(ticks)
  @remainder = distance.floor_mod(ticks)
  @carry = 0
}

// Returns the most steps that any tick of this move makes.
pub fn Drive.most_steps(self) -> Int {
  claim 0 <= result <= @motor.speed
  claim result == longest_stride(@start, @target, @ticks)

  max(-@stride, @stride + min(@remainder, 1))
}

pub fn Drive.advance(edit self) {
  require @ticks_done < @ticks

  // The motor never exceeds its speed.
  claim (@position - old @position).abs() <= @most_steps() <= @motor.speed

  // It arrives on the last tick.
  claim @ticks_done == old @ticks_done + 1
  claim if @ticks_done == @ticks { @position == @target }
  claim identical(self, Drive {
    ..old self,
    position: @position,
    ticks_done: @ticks_done,
    carry: @carry,
  })

  overflows = @carry + @remainder >= @ticks
  @position += @stride + Int(overflows)
  @carry += @remainder - (if overflows { @ticks } else { 0 })
  @ticks_done += 1
}

// Returns the drive as it will be after this many more ticks of its move.
pub inline fn Drive.after(self, ticks: Size) -> Drive {
  require @ticks_done + ticks <= @ticks
  claim identical(result, Drive {
    ..self,
    position: result.position,
    ticks_done: @ticks_done + ticks,
    carry: result.carry,
  })

  // On the longest move that a cable allows, this is too large for an Int.
  carried = u64(@carry) + u64(@remainder) * u64(ticks)
  Drive {
    ..self,
    position: @position + @stride * ticks + Int(carried / u64(@ticks)),
    ticks_done: @ticks_done + ticks,
    carry: Int(carried % u64(@ticks)),
  }
}

pub inline fn Drive.angle_after(self, ticks: Size) -> Angle { @after(ticks).angle() }
