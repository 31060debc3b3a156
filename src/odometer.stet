// Eight ramps side by side in a vector, each kept as decimal digits, so that a row takes a few
// additions and no division. A lane has the last eight digits of a value, without its sign.
import ./ramp { Ramp }

pub const lanes = 8
pub const lane_digits = 8
pub const lane_limit = 100_000_000

// Each digit has a byte, with the units first. It's stored plus `bias`, so that a byte overflows
// into the next one just when a digit would.
pub const bias: u8 = 256 - 10
const every_byte: u64 = 0x0101_0101_0101_0101

type Slack = Int where 0 <= it < 1 << 57

pub type Odometer {
  pub readonly digits: [u64; lanes] = [0; lanes],
  // A row adds one of these two, as in a Drive. Ten's complement counts down.
  short_step: [u64; lanes] = [0; lanes],
  long_step: [u64; lanes] = [0; lanes],
  remainder: [Size; lanes] = [0; lanes],
  shortfall: [Size; lanes] = [0; lanes],  // What the remainder lacks of the period.
  slack: [Slack; lanes] = [0; lanes],     // How much more the carry can take without overflowing.
}

pub fn Odometer.new() -> Odometer { Odometer {} }

// The lane then follows the ramp until its sign changes.
pub fn Odometer.set(edit self, lane: Size, ramp: Ramp) {
  sign = if ramp.value < 0 { -1 } else { 1 }
  stride = ramp.distance.floor_div(ramp.period)
  @digits[lane] = digits_of(sign * ramp.value) + every_byte * bias
  @short_step[lane] = digits_of(sign * stride)
  @long_step[lane] = digits_of(sign * (stride + 1))
  @remainder[lane] = ramp.distance - stride * ramp.period
  @shortfall[lane] = ramp.period - @remainder[lane]
  @slack[lane] = ramp.period - 1 - ramp.carry
}

// Splits a number into fours, then pairs and then digits, dividing all the parts at once.
fn digits_of(number: Int) -> u64 {
  eight = u64(number.floor_mod(lane_limit))
  fours = eight + eight / 10_000 * ((1 << 32) - 10_000)
  pairs = fours + (((fours * 5243) >> 19) & 0x7f_0000_007f) * ((1 << 16) - 100)
  pairs + (((pairs * 103) >> 10) & 0x000f_000f_000f_000f) * ((1 << 8) - 10)
}

pub inline fn Odometer.advance(edit self) {
  var digits = @digits, slack = @slack
  for lane in 0..lanes {
    (short, long) = (@short_step[lane], @long_step[lane])
    (remainder, shortfall) = (@remainder[lane], @shortfall[lane])
    overflows = slack[lane] < remainder
    slack[lane] = if overflows { slack[lane] + shortfall } else { slack[lane] - remainder }

    // The lane is meant to wrap, as ten's complement does.
    added = digits[lane] +% (if overflows { long } else { short })

    // A byte that overflowed has lost its bias, and its high four bits.
    lost = ~added & (every_byte * 0xf0)
    digits[lane] = added +% (lost | ((lost >> 4) & (every_byte * 0x06)))
  }

  (@digits, @slack) = (digits, slack)
}
