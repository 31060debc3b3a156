// Shows that adding words of digits adds their numbers, so that a dial keeps up with its ramp.
part of odometer

spec fn carry_into(biased: u64, step: u64, place: Int) -> Int {
  if place <= 0 or place > 8 { return 0 }
  Int(
    byte_of(biased, place - 1) + byte_of(step, place - 1) + carry_into(biased, step, place - 1)
      >= 256
  )
}

proof fn bytes_add_by_column(biased: u64, step: u64) {
  require every place in 0..8 { byte_of(biased, place) >= bias and byte_of(step, place) <= 9 }

  claim every place in 0..8 {
    byte_of(add_digits(biased, step), place) + 10 * carry_into(biased, step, place + 1)
      == byte_of(biased, place) + byte_of(step, place) + carry_into(biased, step, place)
  }
}

proof fn digits_add(biased: u64, step: u64, a: Int, b: Int) {
  require spells(biased, a, bias), spells(step, b, 0)

  claim spells(add_digits(biased, step), a + b, bias)

  bytes_add_by_column(biased, step)

  // The bytes carry into a place just when the decimal columns do.
  prove every place in 0..9 { carry_into(biased, step, place) == digits.carry(a, b, place) } by {
    if place > 0 { digits.adds_by_column(a, b, place - 1) }
  }
}

proof fn dial_keeps_up(dial: Dial, ramp: Ramp, row: Int, is_negative: Bool) {
  require dial.shows(ramp, row, is_negative)

  claim dial.next().shows(ramp, row + 1, is_negative)

  stride = ramp.distance.floor_div(ramp.period)
  carried = ramp.carry + ramp.distance * row
  overflows = dial.slack < dial.remainder
  step = stride + Int(overflows)
  rest = carried.floor_mod(ramp.period) + dial.remainder - (if overflows { ramp.period } else { 0 })
  divides_as(
    ramp.carry + ramp.distance * (row + 1),
    ramp.period,
    carried.floor_div(ramp.period) + step,
    rest,
  )
  digits_add(
    dial.digits,
    if overflows { dial.long_step } else { dial.short_step },
    signed(ramp.at(row), is_negative),
    signed(step, is_negative),
  )
}

proof fn divides_as(number: Int, divisor: Int, quotient: Int, rest: Int) {
  require number == quotient * divisor + rest, 0 <= rest < divisor

  claim number.floor_div(divisor) == quotient and number.floor_mod(divisor) == rest
}

proof fn splits_fours(low: u64, high: u64) {
  require low < 10_000, high < 10_000

  claim ((((low + (high << 32)) * 5243) >> 19) & 0x7f_0000_007f) == low / 100 + ((high / 100) << 32)

  prove (low * 5243) >> 19 == low / 100 and (high * 5243) >> 19 == high / 100
}

proof fn splits_pairs(a: u64, b: u64, c: u64, d: u64) {
  require a < 100, b < 100, c < 100, d < 100

  spec pairs = a + (b << 16) + (c << 32) + (d << 48)
  claim (((pairs * 103) >> 10) & 0x000f_000f_000f_000f)
    == a / 10 + ((b / 10) << 16) + ((c / 10) << 32) + ((d / 10) << 48)
}

proof fn digits_spell(number: Int, word: Int) {
  spec eight = number.floor_mod(lane_limit)
  spec low = eight % 10_000
  spec high = eight / 10_000

  require word
    == pair(low % 100)
      + (pair(low / 100) << 16)
      + (pair(high % 100) << 32)
      + (pair(high / 100) << 48)

  claim spells(word, number, 0)

  prove digit(number, 0) == low % 100 % 10 and digit(number, 1) == low % 100 / 10
  prove digit(number, 2) == low / 100 % 10 and digit(number, 3) == low / 100 / 10
  prove digit(number, 4) == high % 100 % 10 and digit(number, 5) == high % 100 / 10
  prove digit(number, 6) == high / 100 % 10 and digit(number, 7) == high / 100 / 10
}

spec fn pair(number: Int) -> Int { number % 10 + ((number / 10) << 8) }
