// Shows that the table's points lie on a circle, and move around it no faster than their angle.
part of fixed

// These bound a point's distance from the center, and from the next entry's point.
pub const circle_radius = one + 3
const longest_side = 1_647_101

// The build checks each entry of the table.
const table_is_round: Bool = is_round(sines)

fn is_round(table: [i32]) -> Bool {
  table.size == table_size + 1
    and table[table_size] == table[0]
    and every entry in 0..table_size { is_round_at(table, entry) }
}

fn is_round_at(table: [i32], entry: Int) -> Bool {
  ahead = (entry + table_size / 4) % table_size
  (x, y) = (Int(table[ahead]), Int(table[entry]))
  is_short(x, y, one + 1) and is_short(table[ahead + 1] - x, table[entry + 1] - y, longest_side)
}

fn is_short(x: Int, y: Int, length: Int) -> Bool { x * x + y * y <= length * length }

spec fn corner(entry: Int) -> Vector {
  Vector {
    x: sines[(entry + table_size / 4).floor_mod(table_size)],
    y: sines[entry.floor_mod(table_size)],
    z: 0,
  }
}

proof fn table_is_whole() {
  claim sines.size == table_size + 1 and sines[table_size] == sines[0]

  prove table_is_round
}

proof fn entry_is_round(entry: Int) {
  require 0 <= entry < table_size

  claim corner(entry).is_within(one + 1)
  claim corner(entry + 1).minus(corner(entry)).is_within(longest_side)

  prove is_round(sines)

  ahead = (entry + table_size / 4) % table_size
  prove is_round_at(sines, entry)
  prove corner(entry) == Vector { x: sines[ahead], y: sines[entry], z: 0 }
  prove corner(entry + 1) == Vector { x: sines[ahead + 1], y: sines[entry + 1], z: 0 }
}

proof fn corners_are_close(entry: Int) {
  claim corner(entry).is_within(one + 1)
  claim corner(entry + 1).minus(corner(entry)).is_within(longest_side)

  index = entry.floor_mod(table_size)
  entry_is_round(index)
}

// The point between two corners, before it's rounded.
spec fn on_side(angle: Int) -> Vector {
  entry = angle.floor_div(1 << between_bits)
  between = angle.floor_mod(1 << between_bits)
  corner(entry).times(1 << between_bits).plus(corner(entry + 1).minus(corner(entry)).times(between))
}

// The table's cosine and sine of an angle, which may count whole turns too.
pub spec fn circle_point(angle: Int) -> Vector {
  opaque
  on_side(angle).rounded(1 << between_bits)
}

pub proof fn circle_repeats(angle: Int) {
  claim circle_point(angle) == circle_point(angle.floor_mod(1 << 32))
}

proof fn rounding_is_small(angle: Int) {
  claim circle_point(angle)
    .times(1 << between_bits)
    .minus(on_side(angle))
    .is_within(2 << between_bits)

  vector.rounding_is_within(on_side(angle), 1 << between_bits)
}

proof fn sides_are_short(angle: Int, turn: Int) {
  require turn >= 0
  decreases turn

  claim on_side(angle + turn).minus(on_side(angle)).is_within(turn * longest_side)

  if turn > 0 {
    last = angle + turn - 1
    entry = last.floor_div(1 << between_bits)
    side = corner(entry + 1).minus(corner(entry))
    sides_are_short(angle, turn - 1)
    corners_are_close(entry)
    vector.sum_is_within(
      on_side(last).minus(on_side(angle)),
      side,
      (turn - 1) * longest_side,
      longest_side,
    )
  }
}

pub proof fn is_on_circle(angle: Int) {
  claim circle_point(angle).z == 0 and circle_point(angle).is_within(circle_radius)

  entry = angle.floor_div(1 << between_bits)
  between = angle.floor_mod(1 << between_bits)
  rest = (1 << between_bits) - between
  corners_are_close(entry)
  corners_are_close(entry + 1)
  vector.multiple_is_within(corner(entry), one + 1, rest)
  vector.sum_is_within(
    corner(entry).times(rest),
    corner(entry + 1).times(between),
    (one + 1) * rest,
    (one + 1) * between,
  )
  rounding_is_small(angle)
  error = circle_point(angle).times(1 << between_bits).minus(on_side(angle))
  vector.sum_is_within(on_side(angle), error, (one + 1) << between_bits, 2 << between_bits)
  vector.part_is_within(circle_point(angle), circle_radius, 1 << between_bits)
}

// An angle's size in fixed-point radians, and a millionth more, with room for rounding.
pub spec fn arc(angle: Int) -> Int { angle.abs() * longest_side / (1 << between_bits) + 5 }

pub proof fn chord_is_within_arc(from: Int, to: Int) {
  claim circle_point(to).minus(circle_point(from)).is_within(arc(to - from))

  (low, high) = (min(from, to), max(from, to))
  scale = 1 << between_bits
  length = (high - low) * longest_side
  side = on_side(high).minus(on_side(low))
  low_error = circle_point(low).times(scale).minus(on_side(low))
  high_error = circle_point(high).times(scale).minus(on_side(high))
  chord = circle_point(high).minus(circle_point(low))
  sides_are_short(low, high - low)
  rounding_is_small(low)
  vector.sum_is_within(high_error, low_error, 2 * scale, 2 * scale)
  vector.sum_is_within(side, high_error.minus(low_error), length, 4 * scale)
  vector.is_within_longer(chord.times(scale), length + 4 * scale, arc(to - from) * scale)
  vector.part_is_within(chord, arc(to - from), scale)
}
