// Decimal digits, for proofs about the odometers and what's printed from them. None of it is built.

// A number without its last few digits. A negative one is taken in ten's complement.
pub spec fn leading(number: Int, dropped: Int) -> Int {
  if dropped <= 0 { number } else { leading(number, dropped - 1).floor_div(10) }
}

// The units are at place 0.
pub spec fn digit(number: Int, place: Int) -> Int {
  claim 0 <= result <= 9

  leading(number, place).floor_mod(10)
}

pub spec fn byte_of(word: Int, place: Int) -> Int {
  require 0 <= place < 8

  (word >> (8 * place)) % 256
}

// Says that a word's bytes are a number's last eight digits, each plus `bias`.
pub spec fn spells(word: Int, number: Int, bias: Int) -> Bool {
  opaque
  every place in 0..8 { byte_of(word, place) == digit(number, place) + bias }
}

// What a sum carries into a place.
pub spec fn carry(a: Int, b: Int, place: Int) -> Int {
  leading(a + b, place) - leading(a, place) - leading(b, place)
}

pub proof fn adds_by_column(a: Int, b: Int, place: Int) {
  require place >= 0
  decreases place

  spec column = digit(a, place) + digit(b, place) + carry(a, b, place)
  claim 0 <= carry(a, b, place) <= 1
  claim digit(a + b, place) + 10 * carry(a, b, place + 1) == column

  if place > 0 { adds_by_column(a, b, place - 1) }
}

// A number's last few digits, as text.
pub spec fn last_digits(number: Int, count: Int) -> List<u8> {
  claim result.size == max(count, 0)
  claim every at, byte in result { byte == '0' + digit(number, count - 1 - at) }

  if count <= 0 {
    []
  } else {
    [u8('0' + digit(number, count - 1))] + last_digits(number, count - 1)
  }
}

// A number is written as its leading part, if it has one, and then its last digits.
pub proof fn splits_in_decimal(number: Int, count: Int) {
  require number >= 0, count >= 1, count == 1 or leading(number, count - 1) > 0
  decreases count

  spec high = leading(number, count)
  claim high >= 0
  claim signed_decimal(number)
    == (if high > 0 { signed_decimal(high) } else { [] }) + last_digits(number, count)

  if count > 1 { splits_in_decimal(number, count - 1) }
}
