// Fixed-point angles, sines and rotations. They are all the geometry that a tick needs.
part proofs/fixed

import math { tau }
import ./vector { Vector }

// A fraction of a turn, in units of 2^-32. It wraps around, as angles do.
pub type Angle = u32

// Sines and coordinates have 30 bits after the point.
const fraction_bits = 30
pub const one = 1 << fraction_bits

// The top 12 bits of an angle pick an entry of the table, and the rest interpolate to the next.
// That's accurate to 3e-7, from a table that fits in the first-level cache.
const table_size = 1 << 12
const between_bits = 20

const sines: List<i32> = List.filled_by(table_size + 1, index => {
  i32(from_float((tau * F64(index) / F64(table_size)).sin()))
})

// This is rounded up.
pub const radians_in_turn = from_float(tau) + 1

const quarter_turn: Angle = 1 << 30

// Returns the nearest fixed-point number.
pub fn from_float(value: F64) -> Int {
  (value * F64(one)).round().to_int() else panic("the number is small")
}

pub fn to_float(value: Int) -> F64 { F64(value) / F64(one) }

// Returns the angle nearest to a number of turns, which may be negative or more than one.
pub fn angle_of_turns(turns: F64) -> Angle {
  units = (turns - turns.floor()) * F64(1 << 32)
  u32.wrap(units.round().to_int() else panic("an angle is finite"))
}

fn sine(angle: Angle) -> i32 {
  index = Int(angle >> between_bits)
  between = Int(angle) % (1 << between_bits)
  below = Int(sines[index])
  i32(below + (((sines[index + 1] - below) * between) >> between_bits))
}

pub data Rotation { cos: i32, sin: i32 }

pub spec fn Rotation.vector(self) -> Vector { Vector { x: @cos, y: @sin, z: 0 } }

pub fn Rotation.new(angle: Angle) -> Rotation {
  claim result.vector() == circle_point(angle) by { table_is_whole() }

  Rotation { cos: sine(angle +% quarter_turn), sin: sine(angle) }
}

pub fn Rotation.inverse(self) -> Rotation { Rotation { cos: @cos, sin: -@sin } }

// Turns a point of a plane from its first axis toward its second.
fn Rotation.turn(self, first: i32, second: i32) -> (i32, i32) {
  (
    i32((Int(first) * @cos - Int(second) * @sin) >> fraction_bits),
    i32((Int(first) * @sin + Int(second) * @cos) >> fraction_bits),
  )
}

// A vector whose length is one, apart from rounding.
pub data Direction { x: i32, y: i32, z: i32 }

pub spec fn Direction.vector(self) -> Vector { Vector { x: @x, y: @y, z: @z } }

// The longitude runs from x toward y, and the latitude from there toward z.
pub fn Direction.new(longitude: Angle, latitude: Angle) -> Direction {
  up = Rotation(latitude)
  Direction { x: up.cos, y: 0, z: up.sin }.about_z(Rotation(longitude))
}

pub fn Direction.about_x(self, rotation: Rotation) -> Direction {
  claim result.vector() == @vector().about_x(rotation.vector()).rounded(one)

  (y, z) = rotation.turn(@y, @z)
  Direction { x: @x, y, z }
}

pub fn Direction.about_z(self, rotation: Rotation) -> Direction {
  claim result.vector() == @vector().about_z(rotation.vector()).rounded(one)

  (x, y) = rotation.turn(@x, @y)
  Direction { x, y, z: @z }
}

// Returns the cosine of the angle between two directions.
pub fn Direction.dot(self, other: Direction) -> Int {
  claim result == @vector().dot(other.vector()).floor_div(one)

  (Int(@x) * other.x + Int(@y) * other.y + Int(@z) * other.z) >> fraction_bits
}
