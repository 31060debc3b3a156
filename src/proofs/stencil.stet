// Shows that a pattern, with its holes filled from the odometers, is a row's text.
part of stencil

// Says that a field's sign, high part and number of holes are those of a value.
spec fn Field.fits(self, value: Int) -> Bool {
  @is_negative == (value < 0)
    and 1 <= @holes <= lane_digits
    and @high_part == leading(value.abs(), @holes)
    and (@holes == 1 or leading(value.abs(), @holes - 1) > 0)
}

spec fn Field.suits(self, row: Int) -> Bool {
  row < @until
    and 1 <= @holes <= lane_digits
    and every later in row..@until { @fits(@ramp.at(later)) }
}

spec fn Field.is_ready(self, dial: Dial, row: Int) -> Bool {
  @suits(row) and dial.shows(@ramp, row, @is_negative)
}

spec fn dial_of(groups: [Group], index: Int) -> Dial {
  require 0 <= index < lanes * groups.size

  groups[index / lanes].odometer.dial(index % lanes)
}

proof fn leading_divides(number: Int, count: Int) {
  require 0 <= count <= lane_digits

  claim powers_of_ten.size > count
    and powers_of_ten[count] > 0
    and leading(number, count) == number.floor_div(powers_of_ten[count])
}

spec fn Field.prefix(self) -> List<u8> {
  (if @is_negative { ['-'] } else { [] })
    + (if @high_part > 0 { signed_decimal(@high_part) } else { [] })
}

spec fn holes_of(lane: Int, count: Int) -> List<u8> {
  range_list(0, count).map(at => u8.wrap(first_hole + lane * lane_digits + count - 1 - at))
}

spec fn Field.pattern(self, lane: Int) -> List<u8> { @prefix() + holes_of(lane, @holes) + [','] }

// The pattern of the first fields.
spec fn layout(fields: [Field], label: [u8], count: Int) -> List<u8> {
  require count <= fields.size

  if count <= 0 { return [] }
  layout(fields, label, count - 1)
    + fields[count - 1].pattern((count - 1) % lanes)
    + (if count == 1 { label } else { [] })
}

spec fn is_cut(pattern: Buffer, groups: [Group], fields: [Field], label: [u8], tail: [u8]) -> Bool {
  groups.size == fields.size.ceil_div(lanes)
    and groups.size > 0
    and pattern.is_whole()
    and pattern.text() == ended(layout(fields, label, fields.size) + tail)
    and groups[groups.size - 1].end == pattern.size
    and every number in 0..groups.size - 1 {
      groups[number].end == layout(fields, label, lanes * number + lanes).size
    }
}

// The rows that `fill` is to print, counting from `first`.
spec data Job { ramps: List<Ramp>, label: List<u8>, tail: List<u8>, first: Int }

spec fn Job.line(self, row: Int) -> List<u8> { line(@ramps, @label, @tail, @first + row) }

spec fn Job.lines(self, rows: Int) -> List<u8> {
  lines(@ramps, @label, @tail, @first, @first + rows)
}

spec fn Group.is_after(self, earlier: Group, rows: Int) -> Bool {
  @end == earlier.end and every lane in 0..lanes {
    @odometer.dial(lane) == earlier.odometer.dial(lane).after(rows)
  }
}

spec fn start_of(groups: [Group], number: Int) -> Int {
  require 0 <= number <= groups.size

  if number == 0 { 0 } else { groups[number - 1].end }
}

spec fn filled(byte: u8, digits: [u8; block]) -> Int {
  if byte < first_hole { byte } else { (digits[byte % block] + '0' + 256 - odometer.bias) % 256 }
}

// What a byte of the pattern becomes, this many rows on.
spec fn stamped(byte: u8, meter: Odometer, row: Int) -> Int {
  if byte < first_hole { return byte }
  hole = Int(byte) % block
  (byte_of(meter.dial(hole / 8).after(row).digits, hole % 8) + '0' + 256 - odometer.bias) % 256
}

// Says that each group's odometer turns its part of the pattern into that part of the text.
spec fn prints(pattern: [u8], groups: [Group], row: Int, text: [u8]) -> Bool {
  groups.size > 0
    and text.size == groups[groups.size - 1].end
    and text.size <= pattern.size
    and every number, group in groups {
      start_of(groups, number) <= group.end <= text.size
        and every at in start_of(groups, number)..group.end {
          stamped(pattern[at], group.odometer, row) == text[at]
        }
    }
}

proof fn field_prints_number(field: Field, meter: Odometer, lane: Int, first: Int, row: Int) {
  require 0 <= lane < lanes, field.is_ready(meter.dial(lane), first), 0 <= row < field.until - first

  spec text = signed_decimal(field.ramp.at(first + row)) + [',']
  claim field.pattern(lane).size == text.size
  claim every at, byte in field.pattern(lane) { stamped(byte, meter, row) == text[at] }

  value = field.ramp.at(first + row)
  prove field.fits(value)
  odometer.dial_follows_ramp(meter.dial(lane), field.ramp, first, field.is_negative, row)
  digits.splits_in_decimal(value.abs(), field.holes)
  prove digits.spells(meter.dial(lane).after(row).digits, value.abs(), odometer.bias)
  prove every at, byte in holes_of(lane, field.holes) {
    stamped(byte, meter, row) == last_digits(value.abs(), field.holes)[at]
  }
}

spec fn are_ready(groups: [Group], fields: [Field], job: Job, row: Int) -> Bool {
  groups.size == fields.size.ceil_div(lanes)
    and job.ramps.size == fields.size
    and is_plain(job.label)
    and row >= 0
    and every index, field in fields {
      field.ramp == job.ramps[index]
        and field.is_ready(dial_of(groups, index), job.first)
        and job.first + row < field.until
    }
}

proof fn group_prints_numbers(
  groups: [Group],
  fields: [Field],
  job: Job,
  row: Int,
  number: Int,
  count: Int,
) {
  require are_ready(groups, fields, job, row), 0 <= number < groups.size, 0 <= count <= fields.size
  decreases count

  spec pattern = layout(fields, job.label, count)
  spec text = numbers(job.ramps, job.label, job.first + row, count)
  spec start = layout(fields, job.label, min(lanes * number, count)).size
  spec end = layout(fields, job.label, min(lanes * number + lanes, count)).size
  claim pattern.size == text.size and start <= end <= text.size
  claim every at in start..end {
    stamped(pattern[at], groups[number].odometer, row) == text[at]
  }

  if count > 0 {
    index = count - 1
    group_prints_numbers(groups, fields, job, row, number, index)
    field_prints_number(
      fields[index],
      groups[index / lanes].odometer,
      index % lanes,
      job.first,
      row,
    )
  }
}

proof fn pattern_prints_line(
  pattern: Buffer,
  groups: [Group],
  fields: [Field],
  job: Job,
  row: Int,
) {
  require are_ready(groups, fields, job, row), is_plain(job.tail)
  require is_cut(pattern, groups, fields, job.label, job.tail)

  claim prints(pattern.bytes, groups, row, job.line(row))

  text = job.line(row)
  group_prints_numbers(groups, fields, job, row, 0, fields.size)
  prove every number, group in groups {
    start_of(groups, number) <= group.end <= text.size
      and every at in start_of(groups, number)..group.end {
        stamped(pattern.bytes[at], group.odometer, row) == text[at]
      }
  } by {
    group_prints_numbers(groups, fields, job, row, number, fields.size)
  }
}

proof fn lines_join(ramps: [Ramp], label: [u8], tail: [u8], first: Int, middle: Int, end: Int) {
  require first <= middle <= end

  claim lines(ramps, label, tail, first, end)
    == lines(ramps, label, tail, first, middle) + lines(ramps, label, tail, middle, end)
}
