// Eight ramps side by side in a vector, each kept as decimal digits, so that a row takes a few
// additions and no division. A lane has the last eight digits of a value, without its sign.
part proofs/odometer

import ./digits { byte_of, digit, spells }
import ./ramp { Ramp }

pub const lanes = 8
pub const lane_digits = 8
pub const lane_limit = 100_000_000

// Each digit has a byte, with the units first. It's stored plus `bias`, so that a byte overflows
// into the next one just when a digit would.
pub const bias: u8 = 256 - 10
const every_byte: u64 = 0x0101_0101_0101_0101

type Slack = Int where 0 <= it < 1 << 57

pub type Odometer {
  pub readonly digits: [u64; lanes] = [0; lanes],
  // A row adds one of these two, as in a Drive. Ten's complement counts down.
  short_step: [u64; lanes] = [0; lanes],
  long_step: [u64; lanes] = [0; lanes],
  remainder: [Size; lanes] = [0; lanes],
  shortfall: [Size; lanes] = [0; lanes],  // What the remainder lacks of the period.
  slack: [Slack; lanes] = [0; lanes],     // How much more the carry can take without overflowing.
}

pub fn Odometer.new() -> Odometer { Odometer {} }

// One lane of an odometer, for claims.
pub spec data Dial {
  digits: u64,
  short_step: u64,
  long_step: u64,
  remainder: Int,
  shortfall: Int,
  slack: Int,
}

pub spec fn Odometer.dial(self, lane: Int) -> Dial {
  require 0 <= lane < lanes

  Dial {
    digits: @digits[lane],
    short_step: @short_step[lane],
    long_step: @long_step[lane],
    remainder: @remainder[lane],
    shortfall: @shortfall[lane],
    slack: @slack[lane],
  }
}

// Says that it has the digits of a ramp's value in some row, times a sign, and is geared to follow
// it.
pub spec fn Dial.shows(self, ramp: Ramp, row: Int, is_negative: Bool) -> Bool {
  stride = ramp.distance.floor_div(ramp.period)
  spells(@digits, signed(ramp.at(row), is_negative), bias)
    and spells(@short_step, signed(stride, is_negative), 0)
    and spells(@long_step, signed(stride + 1, is_negative), 0)
    and @remainder == ramp.distance.floor_mod(ramp.period)
    and @shortfall == ramp.period - @remainder
    and @slack == ramp.period - 1 - (ramp.carry + ramp.distance * row).floor_mod(ramp.period)
}

pub spec fn signed(number: Int, is_negative: Bool) -> Int {
  if is_negative { -number } else { number }
}

// The lane then follows the ramp until its sign changes.
pub fn Odometer.set(edit self, lane: Size, ramp: Ramp) {
  require lane < lanes
  claim @dial(lane).shows(ramp, 0, ramp.value < 0)
  claim every other in 0..lanes { other == lane or @dial(other) == (old self).dial(other) }

  sign = if ramp.value < 0 { -1 } else { 1 }
  stride = ramp.distance.floor_div(ramp.period)
  @digits[lane] = with_bias(digits_of(sign * ramp.value), proof_only(sign * ramp.value))
  @short_step[lane] = digits_of(sign * stride)
  @long_step[lane] = digits_of(sign * (stride + 1))
  @remainder[lane] = ramp.distance - stride * ramp.period
  @shortfall[lane] = ramp.period - @remainder[lane]
  @slack[lane] = ramp.period - 1 - ramp.carry
}

inline fn with_bias(word: u64, number: ProofOnly<Int>) -> u64 {
  proved require spells(word, number, 0)
  claim spells(result, number, bias)

  word + every_byte * bias
}

// Splits a number into fours, then pairs and then digits, dividing all the parts at once.
fn digits_of(number: Int) -> u64 {
  claim spells(result, number, 0)

  eight = u64(number.floor_mod(lane_limit))
  fours = eight + eight / 10_000 * ((1 << 32) - 10_000)
  pairs = fours + (((fours * 5243) >> 19) & 0x7f_0000_007f) * ((1 << 16) - 100)
  word = pairs + (((pairs * 103) >> 10) & 0x000f_000f_000f_000f) * ((1 << 8) - 10)

  spec low = eight % 10_000
  spec high = eight / 10_000
  proof splits_fours(low, high)
  prove pairs == low % 100 + ((low / 100) << 16) + ((high % 100) << 32) + ((high / 100) << 48)
  proof splits_pairs(low % 100, low / 100, high % 100, high / 100)
  proof digits_spell(number, word)
  word
}

// The lane is meant to wrap, as ten's complement does.
inline fn add_digits(biased: u64, step: u64) -> u64 {
  added = biased +% step

  // A byte that overflowed has lost its bias, and its high four bits.
  lost = ~added & (every_byte * 0xf0)
  added +% (lost | ((lost >> 4) & (every_byte * 0x06)))
}

pub spec fn Dial.next(self) -> Dial {
  if @slack < @remainder {
    Dial { ..self, digits: add_digits(@digits, @long_step), slack: @slack + @shortfall }
  } else {
    Dial { ..self, digits: add_digits(@digits, @short_step), slack: @slack - @remainder }
  }
}

pub spec fn Dial.after(self, rows: Int) -> Dial {
  if rows <= 0 { self } else { @after(rows - 1).next() }
}

// However many rows go by, a dial has the digits of its ramp's value.
pub proof fn dial_follows_ramp(dial: Dial, ramp: Ramp, row: Int, is_negative: Bool, rows: Int) {
  require dial.shows(ramp, row, is_negative), rows >= 0
  decreases rows

  claim dial.after(rows).shows(ramp, row + rows, is_negative)

  if rows > 0 {
    dial_follows_ramp(dial, ramp, row, is_negative, rows - 1)
    dial_keeps_up(dial.after(rows - 1), ramp, row + rows - 1, is_negative)
  }
}

pub inline fn Odometer.advance(edit self) {
  claim every lane in 0..lanes { @dial(lane) == (old self).dial(lane).next() }

  var digits = @digits, slack = @slack
  for lane in 0..lanes {
    (short, long) = (@short_step[lane], @long_step[lane])
    (remainder, shortfall) = (@remainder[lane], @shortfall[lane])
    overflows = slack[lane] < remainder
    slack[lane] = if overflows { slack[lane] + shortfall } else { slack[lane] - remainder }
    digits[lane] = add_digits(digits[lane], if overflows { long } else { short })
  }

  (@digits, @slack) = (digits, slack)
}
