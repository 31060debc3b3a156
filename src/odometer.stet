// Eight ramps side by side in a vector, each kept as decimal digits, so that a row takes a few
// additions and no division. A lane has the last eight digits of a value, without its sign.
import ./ramp { Ramp }

pub const lanes = 8
pub const lane_digits = 8
pub const lane_limit = 100_000_000

// Each digit has a byte, with the units first. It's stored plus `bias`, so that a byte overflows
// into the next one just when a digit would.
pub const bias: u8 = 256 - 10
const every_byte: u64 = 0x0101_0101_0101_0101

pub type Odometer {
  pub readonly digits: [u64; lanes] = [0; lanes],
  // A row adds one of these two, as in a Drive. Ten's complement counts down.
  short_step: [u64; lanes] = [0; lanes],
  long_step: [u64; lanes] = [0; lanes],
  remainder: [Int; lanes] = [0; lanes],
  period: [Int; lanes] = [0; lanes],
  excess: [Int; lanes] = [0; lanes],  // The carry less the period.
}

pub fn Odometer.new() -> Odometer { Odometer {} }

// The lane then follows the ramp until its sign changes.
pub fn Odometer.set(edit self, lane: Size, ramp: Ramp) {
  sign = if ramp.value < 0 { -1 } else { 1 }
  stride = ramp.distance.floor_div(ramp.period)
  @digits[lane] = digits_of(sign * ramp.value) + every_byte * bias
  @short_step[lane] = digits_of(sign * stride)
  @long_step[lane] = digits_of(sign * (stride + 1))
  @remainder[lane] = ramp.distance - stride * ramp.period
  @period[lane] = ramp.period
  @excess[lane] = ramp.carry - ramp.period
}

// Splits a number into fours, then pairs and then digits, dividing all the parts at once.
fn digits_of(number: Int) -> u64 {
  eight = u64(number.floor_mod(lane_limit))
  fours = eight + eight / 10_000 * ((1 << 32) - 10_000)
  pairs = fours + (((fours * 5243) >> 19) & 0x7f_0000_007f) * ((1 << 16) - 100)
  pairs + (((pairs * 103) >> 10) & 0x000f_000f_000f_000f) * ((1 << 8) - 10)
}

pub inline fn Odometer.advance(edit self) {
  var digits = @digits, excess = @excess
  for lane in 0..lanes {
    sum = excess[lane] +% @remainder[lane]
    (short, long, period) = (@short_step[lane], @long_step[lane], @period[lane])
    excess[lane] = if sum < 0 { sum } else { sum -% period }
    added = digits[lane] +% (if sum < 0 { short } else { long })

    // A byte that overflowed has lost its bias, and its high four bits.
    lost = ~added & (every_byte * 0xf0)
    digits[lane] = added +% (lost | ((lost >> 4) & (every_byte * 0x06)))
  }

  (@digits, @excess) = (digits, excess)
}
