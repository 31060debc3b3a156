// Prints rows of CSV whose numbers are ramps. For dozens of rows at a time, every number keeps its
// sign and its length, so a row is one pattern of text with holes for the odometers' digits.
import cpu/simd512
import ./buffer { Buffer }
import ./odometer { Odometer, lane_digits, lane_limit, lanes }
import ./ramp { Ramp }

// A row has the first number, the label, the other numbers and the tail. A comma follows each
// number, and the row's last byte becomes the end of the line.
pub type Stencil {
  label: List<u8>,
  fields: List<Field>,
  groups: List<Group>,
  pattern: Buffer = Buffer {},
  row: Size = 0,  // How many have been printed.
}

// A number, and how it's printed in the rows before `until`.
data Field {
  ramp: Ramp,  // As of row 0.
  until: Size = 0,
  is_negative: Bool = false,
  high_part: Int = 0,  // The digits that don't fit in a lane, or else 0.
  holes: Size = 0,
}

// An odometer, and where the part of the pattern that has its holes ends.
data Group { odometer: Odometer = Odometer(), end: Size = 0 }

// In a pattern, a byte from here up is a hole, and its low bits pick a byte of the odometer.
const first_hole: u8 = 0x80
const block = lanes * lane_digits

pub fn Stencil.new(ramps: [Ramp], take label: List<u8>) -> Stencil {
  Stencil {
    label,
    fields: ramps.map(ramp => Field { ramp }),
    groups: List.filled(ramps.size.ceil_div(lanes), Group {}),
  }
}

// Prints the next rows, which all have this tail.
pub fn Stencil.print(edit self, edit out: Buffer, count: Size, tail: [u8]) {
  end = @row + count
  while @row < end {
    rows = min(@cut(tail), end) - @row
    out.make_room(rows * @pattern.size)
    fill(edit out.bytes[out.size..], @pattern.bytes, edit @groups, rows)
    out.size += rows * @pattern.size
    @row += rows
  }
}

// Makes the pattern for the next row, and returns the first row that it doesn't suit.
fn Stencil.cut(edit self, tail: [u8]) -> Size {
  @pattern.size = 0
  @pattern.make_room(@label.size + @fields.size * longest_field + tail.size)
  var until = never_ends
  for index in 0..@fields.size {
    edit field = @fields[index]
    edit group = @groups[index / lanes]
    if field.until == @row {
      ramp = field.ramp.after(@row)
      field.reshape(ramp, @row)
      group.odometer.set(index % lanes, ramp)
    }

    field.add_pattern(edit @pattern, index % lanes)
    if index == 0 { @pattern.extend(@label) }
    group.end = @pattern.size
    until = min(until, field.until)
  }

  @pattern.extend(tail)
  @pattern.bytes[@pattern.size - 1] = '\n'
  @groups[@groups.size - 1].end = @pattern.size
  until
}

const longest_field = "-9223372036854775807,".size
const never_ends: Size = 1 << 56
const powers_of_ten: List<Int> = List.filled_by(lane_digits + 1, power => 10.pow(power))

fn Field.reshape(edit self, ramp: Ramp, row: Size) {
  size = ramp.value.abs()
  @is_negative = ramp.value < 0
  @high_part = size / lane_limit
  @holes = min(max(size, 1).ilog10() + 1, lane_digits)

  base = @high_part * lane_limit
  most = base + powers_of_ten[@holes] - 1
  least = if @high_part > 0 {
    base
  } else if @holes > 1 {
    powers_of_ten[@holes - 1]
  } else {
    Int(@is_negative)
  }

  rows = if @is_negative { ramp.rows_within(-most, -least) } else { ramp.rows_within(least, most) }
  @until = if rows is some(count) and count < never_ends - row { row + count } else { never_ends }
}

inline fn Field.add_pattern(self, edit pattern: Buffer, lane: Size) {
  var at = pattern.size
  pattern.bytes[at] = '-'
  at += Int(@is_negative)
  if @high_part > 0 {
    pattern.size = at
    pattern.extend("{@high_part}")
    at = pattern.size
  }

  // The holes of a whole lane, with its units last, and then without those that aren't needed.
  holes = 0x0001_0203_0405_0607 + 0x0101_0101_0101_0101 * u64(first_hole + lane * lane_digits)
  pattern.bytes.store_le64(at, holes >> (8 * (lane_digits - @holes)))
  pattern.bytes[at + @holes] = ','
  pattern.size = at + @holes + 1
}

simd fn fill(edit out: [u8], pattern: [u8], edit groups: [Group], rows: Size) {
  simd512.enable()
  var row_start: Size = 0
  for _ in 0..rows {
    var start: Size = 0
    for edit group in groups {
      var digits = [u8(0); block], words = group.odometer.digits
      for at in 0..block { digits[at] = u8.wrap(words[at / 8] >> (8 * (at % 8))) }
      group.odometer.advance()
      loop {
        fill_block(
          edit out[row_start + start..row_start + start + block],
          pattern[start..start + block],
          digits,
        )
        out.prefetch(row_start + start + 16 * block)
        start += block
        if start >= group.end { break }
      }

      start = group.end
    }

    row_start += start
  }
}

inline fn fill_block(edit out: [u8], pattern: [u8], digits: [u8; block]) {
  require out.size == block, pattern.size == block

  var text = [u8(0); block]
  for at in 0..block { text[at] = pattern[at] }
  for at in 0..block {
    digit = digits[text[at] % block] +% ('0' -% odometer.bias)
    text[at] = if text[at] >= first_hole { digit } else { text[at] }
  }

  for at in 0..block { out[at] = text[at] }
}
