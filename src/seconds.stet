// Turns seconds into ticks and back, so that a time that's copied from the cue sheet gives the same
// ticks. A float alone would miss by one in a long hold at a rate just under a million, so both
// directions count in whole numbers. They leave a tie to the float, since either answer will do.

const millionths = 1_000_000

// Returns the nearest number of ticks.
pub fn to_ticks(seconds: F64, rate: Int) -> Int {
  (digits, power) = seconds.decimal_digits() else panic("the seconds are in range")
  if power >= -6 and nearest(digits * 10.pow(power + 6) * rate, millionths) is some(ticks) {
    return ticks
  }

  (seconds * F64(rate)).round().to_int() else panic("the seconds are in range")
}

// It has at least two decimals, and enough to tell each tick from the next.
pub fn text(ticks: Int, rate: Int) -> Text {
  decimals = max("{rate - 1}".size, 2)
  fraction = nearest(ticks % rate * 10.pow(decimals), rate)
    else return (F64(ticks) / F64(rate)).to_fixed(decimals)

  "{ticks / rate}.{fraction.zero_pad(decimals)}"
}

// Returns the whole number that's nearest to a fraction, or none for a tie.
fn nearest(numerator: Int, denominator: Int) -> Int? {
  if 2 * (numerator % denominator) == denominator { return none }
  (numerator + denominator / 2) / denominator
}
