// Moves one motor, a tick at a time. A timeline has to have just the positions that a Drive visits.
import ./fixed { Angle }
import ./motor { Motor, Position }

// A move spreads its steps evenly over its ticks, as Bresenham's algorithm draws a line. Each tick
// makes `stride` steps, and one more whenever `carry` overflows, so no tick has to divide.
pub type Drive {
  pub readonly motor: Motor,
  pub readonly position: Position = 0,
  pub readonly start: Position = 0,
  pub readonly target: Position = 0,
  pub readonly ticks: Size = 1,
  pub readonly ticks_done: Size = 1,
  stride: Int = 0,
  remainder: Int = 0,
  pub readonly carry: Int = 0,
}
  // The motor is never past either end of its cable.
  claim @motor.low <= @position <= @motor.high

  // It has covered the same share of its way as of its time, to within a step.
  claim (@position - @start) * @ticks + @carry == (@target - @start) * @ticks_done
  claim 0 <= @carry < @ticks and @ticks_done <= @ticks

  claim @motor.low <= @start <= @motor.high and @motor.low <= @target <= @motor.high
  claim @stride * @ticks + @remainder == @target - @start and 0 <= @remainder < @ticks
  claim -@motor.speed <= @stride and @stride + min(@remainder, 1) <= @motor.speed

pub fn Drive.standing(motor: Motor, position: Position) -> Drive {
  require motor.allows(position)

  Drive { motor, position, start: position, target: position }
}

pub fn Drive.angle(self) -> Angle { @motor.angle_at(@position) }

// Begins a move that will take exactly this many ticks.
pub fn Drive.head_for(edit self, target: Position, ticks: Size) {
  require @motor.allows(target), ticks > 0, ticks >= @motor.ticks_between(@position, target)
  claim @position == old @position and @motor == old @motor
  claim @start == @position and @target == target and @ticks == ticks and @ticks_done == 0

  distance = target - @position
  @start = @position
  @target = target
  @ticks = ticks
  @ticks_done = 0
  @stride = distance.floor_div(ticks)
  @remainder = distance.floor_mod(ticks)
  @carry = 0
}

// Returns the most steps that any tick of this move makes.
pub fn Drive.most_steps(self) -> Int {
  claim 0 <= result <= @motor.speed

  max(-@stride, @stride + min(@remainder, 1))
}

pub fn Drive.advance(edit self) {
  require @ticks_done < @ticks

  // The motor never exceeds its speed.
  claim (@position - old @position).abs() <= @most_steps() <= @motor.speed

  // It arrives on the last tick.
  claim @ticks_done == old @ticks_done + 1
  claim if @ticks_done == @ticks { @position == @target }
  claim identical(self, Drive {
    ..old self,
    position: @position,
    ticks_done: @ticks_done,
    carry: @carry,
  })

  overflows = @carry + @remainder >= @ticks
  @position += @stride + Int(overflows)
  @carry += @remainder - (if overflows { @ticks } else { 0 })
  @ticks_done += 1
}

// Returns the drive as it will be after this many more ticks of its move.
pub inline fn Drive.after(self, ticks: Size) -> Drive {
  require @ticks_done + ticks <= @ticks
  claim identical(result, Drive {
    ..self,
    position: result.position,
    ticks_done: @ticks_done + ticks,
    carry: result.carry,
  })

  // On the longest move that a cable allows, this is too large for an Int.
  carried = u64(@carry) + u64(@remainder) * u64(ticks)
  Drive {
    ..self,
    position: @position + @stride * ticks + Int(carried / u64(@ticks)),
    ticks_done: @ticks_done + ticks,
    carry: Int(carried % u64(@ticks)),
  }
}

pub inline fn Drive.angle_after(self, ticks: Size) -> Angle { @after(ticks).angle() }
