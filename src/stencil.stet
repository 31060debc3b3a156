// Prints rows of CSV whose numbers are ramps. For dozens of rows at a time, every number keeps its
// sign and its length, so a row is one pattern of text with holes for the odometers' digits.
part proofs/stencil

import cpu/simd512
import ./buffer { Buffer }
import ./digits { byte_of, digit, last_digits, leading }
import ./odometer { Dial, Odometer, lane_digits, lane_limit, lanes }
import ./ramp { Ramp }

// A row has the first number, the label, the other numbers and the tail. A comma follows each
// number, and the row's last byte becomes the end of the line.
pub type Stencil {
  pub readonly label: List<u8>,
  pub readonly ramps: ProofOnly<List<Ramp>>,
  fields: List<Field>,
  groups: List<Group>,
  pattern: Buffer = Buffer {},
  pub readonly row: Size = 0,  // How many have been printed.
}
  claim @fields.size > 0 and @groups.size == @fields.size.ceil_div(lanes) and is_plain(@label)
  claim @ramps.size == @fields.size
    and every index, field in @fields { field.ramp == @ramps[index] }
  claim every index, field in @fields {
    field.until == @row or field.is_ready(dial_of(@groups, index), @row)
  }

// The text of a row's first numbers, and of the label if that's among them.
pub spec fn numbers(ramps: [Ramp], label: [u8], row: Int, count: Int) -> List<u8> {
  require count <= ramps.size

  if count <= 0 { return [] }
  numbers(ramps, label, row, count - 1)
    + signed_decimal(ramps[count - 1].at(row))
    + [',']
    + (if count == 1 { label } else { [] })
}

pub spec fn ended(text: [u8]) -> List<u8> { text[..max(text.size - 1, 0)] + ['\n'] }

pub spec fn line(ramps: [Ramp], label: [u8], tail: [u8], row: Int) -> List<u8> {
  ended(numbers(ramps, label, row, ramps.size) + tail)
}

// The lines of the rows from `first` up to `end`.
pub spec fn lines(ramps: [Ramp], label: [u8], tail: [u8], first: Int, end: Int) -> List<u8> {
  decreases end - first

  if end <= first {
    []
  } else {
    lines(ramps, label, tail, first, end - 1) + line(ramps, label, tail, end - 1)
  }
}

// Says that none of these bytes would be taken for a hole.
pub spec fn is_plain(text: [u8]) -> Bool {
  every byte in text { byte < first_hole }
}

// A number, and how it's printed in the rows before `until`.
data Field {
  ramp: Ramp,  // As of row 0.
  until: Size = 0,
  is_negative: Bool = false,
  high_part: Int = 0,  // The digits that don't fit in a lane, or else 0.
  holes: Size = 0,
}

// An odometer, and where the part of the pattern that has its holes ends.
data Group { odometer: Odometer = Odometer(), end: Size = 0 }

// In a pattern, a byte from here up is a hole, and its low bits pick a byte of the odometer.
const first_hole: u8 = 0x80
const block = lanes * lane_digits

pub fn Stencil.new(ramps: [Ramp], take label: List<u8>) -> Stencil {
  require ramps.size > 0
  proved require is_plain(label)
  claim result.ramps == ramps and result.label == label and result.row == 0

  Stencil {
    label,
    ramps: proof_only(ramps),
    fields: ramps.map(ramp => Field { ramp }),
    groups: List.filled(ramps.size.ceil_div(lanes), Group {}),
  }
}

// Prints the next rows, which all have this tail.
pub fn Stencil.print(edit self, edit out: Buffer, count: Size, tail: [u8]) {
  proved require out.is_whole(), is_plain(tail)
  claim @ramps == old @ramps and @label == old @label and @row == old @row + count
  claim out.is_whole()
    and out.text() == (old out).text() + lines(@ramps, @label, tail, old @row, @row)

  end: Size = @row + count
  while @row < end {
    // Each pattern adds whole lines.
    invariant out.is_whole()
      and out.text() == (old out).text() + lines(@ramps, @label, tail, old @row, @row)

    rows = min(@reshape(), end) - @row
    @cut(tail)
    proof lines_join(@ramps, @label, tail, old @row, @row, @row + rows)
    @stamp(edit out, rows, proof_only(tail))
  }
}

// Suits each field to the next row, and returns the first row that one of them doesn't suit.
fn Stencil.reshape(edit self) -> Size {
  require @row < never_ends
  claim @ramps == old @ramps and @label == old @label and @row == old @row
  claim result > @row and every field in @fields { field.until >= result }

  var until = never_ends
  for index in 0..@fields.size {
    edit field = @fields[index]
    if field.until == @row {
      ramp = field.ramp.after(@row)
      field.reshape(ramp, @row)
      @groups[index / lanes].odometer.set(index % lanes, ramp)
      prove field.is_ready(dial_of(@groups, index), @row)
    }

    until = min(until, field.until)
  }

  until
}

// Makes the pattern for the fields as they are.
fn Stencil.cut(edit self, tail: [u8]) {
  proved require every field in @fields { field.until > @row }
  claim @ramps == old @ramps
    and @label == old @label
    and @row == old @row
    and @fields == old @fields
  claim is_cut(@pattern, @groups, @fields, @label, tail)

  @pattern.size = 0
  @pattern.make_room(@label.size + @fields.size * longest_field + tail.size)
  for index, field in @fields {
    invariant @pattern.is_whole() and @pattern.text() == layout(@fields, @label, index)

    field.add_pattern(edit @pattern, index % lanes)
    if index == 0 { @pattern.extend(@label) }
    @groups[index / lanes].end = @pattern.size
  }

  @pattern.extend(tail)
  @pattern.bytes[@pattern.size - 1] = '\n'
  @groups[@groups.size - 1].end = @pattern.size
}

// Prints rows from the pattern.
inline fn Stencil.stamp(edit self, edit out: Buffer, rows: Size, tail: ProofOnly<List<u8>>) {
  proved require out.is_whole(), is_plain(tail), is_cut(@pattern, @groups, @fields, @label, tail)
  proved require rows > 0, every field in @fields { field.until >= @row + rows }
  claim @ramps == old @ramps and @label == old @label and @row == old @row + rows
  claim out.is_whole()
    and out.text() == (old out).text() + lines(@ramps, @label, tail, old @row, @row)

  spec job = Job { ramps: @ramps, label: @label, tail, first: @row }
  prove every row in 0..rows { prints(@pattern.bytes, @groups, row, job.line(row)) } by {
    pattern_prints_line(@pattern, @groups, @fields, job, row)
  }

  prove every index, field in @fields {
    dial_of(@groups, index).after(rows).shows(field.ramp, @row + rows, field.is_negative)
  } by {
    odometer.dial_follows_ramp(dial_of(@groups, index), field.ramp, @row, field.is_negative, rows)
  }

  out.make_room(rows * @pattern.size)
  fill(edit out.bytes[out.size..], @pattern.bytes, edit @groups, rows, proof_only(job))
  out.size += rows * @pattern.size
  @row += rows
}

const longest_field = "-9223372036854775807,".size
const never_ends: Size = 1 << 56
const powers_of_ten: List<Int> = List.filled_by(lane_digits + 1, power => 10.pow(power))

fn Field.reshape(edit self, ramp: Ramp, row: Size) {
  require row < never_ends
  proved require ramp.value == @ramp.at(row),
    every later: Size { ramp.at(later) == @ramp.at(row + later) }
  claim @ramp == old @ramp and @is_negative == (ramp.value < 0) and @suits(row)

  size = ramp.value.abs()
  @is_negative = ramp.value < 0
  @high_part = size / lane_limit
  @holes = min(max(size, 1).ilog10() + 1, lane_digits)

  base = @high_part * lane_limit
  most = base + powers_of_ten[@holes] - 1
  least = if @high_part > 0 {
    base
  } else if @holes > 1 {
    powers_of_ten[@holes - 1]
  } else {
    Int(@is_negative)
  }

  rows = if @is_negative { ramp.rows_within(-most, -least) } else { ramp.rows_within(least, most) }
  @until = if rows is some(count) and count < never_ends - row { row + count } else { never_ends }

  prove every later in row..@until { @fits(@ramp.at(later)) } by {
    leading_divides(@ramp.at(later).abs(), @holes - 1)
  }
}

inline fn Field.add_pattern(self, edit pattern: Buffer, lane: Size) {
  proved require pattern.is_whole(), lane < lanes, 1 <= @holes <= lane_digits
  claim pattern.is_whole() and pattern.text() == (old pattern).text() + @pattern(lane)

  var at = pattern.size
  pattern.bytes[at] = '-'
  at += Int(@is_negative)
  if @high_part > 0 {
    pattern.size = at
    pattern.extend("{@high_part}")
    at = pattern.size
  }

  // The holes of a whole lane, with its units last, and then without those that aren't needed.
  holes = 0x0001_0203_0405_0607 + 0x0101_0101_0101_0101 * u64(first_hole + lane * lane_digits)
  pattern.bytes.store_le64(at, holes >> (8 * (lane_digits - @holes)))
  pattern.bytes[at + @holes] = ','
  pattern.size = at + @holes + 1
}

simd fn fill(edit out: [u8], pattern: [u8], edit groups: [Group], rows: Size, job: ProofOnly<Job>) {
  proved require groups.size > 0,
    every row in 0..rows { prints(pattern, groups, row, job.line(row)) }
  spec size = rows * (old groups)[groups.size - 1].end
  claim size <= out.size and out[..size] == job.lines(rows)
  claim every number, group in groups { group.is_after((old groups)[number], rows) }

  simd512.enable()
  var row_start: Size = 0
  for row in 0..rows {
    invariant row_start == row * (old groups)[groups.size - 1].end
    invariant row_start <= out.size and out[..row_start] == job.lines(row)
    invariant every number, group in groups { group.is_after((old groups)[number], row) }

    spec text = job.line(row)
    prove prints(pattern, old groups, row, text)
    var start: Size = 0
    for number, edit group in groups {
      invariant start == start_of(old groups, number)
      invariant row_start + start <= out.size and out[..row_start] == job.lines(row)
      invariant start <= text.size and every at in 0..start { out[row_start + at] == text[at] }
      invariant every other, each in groups {
        each.is_after((old groups)[other], row + Int(other < number))
      }

      var digits = [u8(0); block], words = group.odometer.digits
      for at in 0..block { digits[at] = u8.wrap(words[at / 8] >> (8 * (at % 8))) }
      spec first = (old groups)[number].odometer
      prove every at in 0..block {
        digits[at] == byte_of(first.dial(at / 8).after(row).digits, at % 8)
      }

      group.odometer.advance()
      loop {
        invariant every at in 0..min(start, group.end) { out[row_start + at] == text[at] }

        fill_block(
          edit out[row_start + start..row_start + start + block],
          pattern[start..start + block],
          digits,
        )
        out.prefetch(row_start + start + 16 * block)
        start += block
        if start >= group.end { break }
      }

      start = group.end
    }

    row_start += start
  }
}

inline fn fill_block(edit out: [u8], pattern: [u8], digits: [u8; block]) {
  require out.size == block, pattern.size == block
  claim every at in 0..block { out[at] == filled(pattern[at], digits) }

  var text = [u8(0); block]
  for at in 0..block { text[at] = pattern[at] }
  for at in 0..block {
    digit = digits[text[at] % block] +% ('0' -% odometer.bias)
    text[at] = if text[at] >= first_hole { digit } else { text[at] }
  }

  for at in 0..block { out[at] = text[at] }
}
