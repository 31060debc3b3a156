// Exact vectors, for proofs about how far apart two directions can be. None of this is built.
import ./fixed { one }

pub spec data Vector { x: Int, y: Int, z: Int }

pub spec fn Vector.plus(self, other: Vector) -> Vector {
  Vector { x: @x + other.x, y: @y + other.y, z: @z + other.z }
}

pub spec fn Vector.minus(self, other: Vector) -> Vector {
  Vector { x: @x - other.x, y: @y - other.y, z: @z - other.z }
}

pub spec fn Vector.times(self, factor: Int) -> Vector {
  Vector { x: @x * factor, y: @y * factor, z: @z * factor }
}

pub spec fn Vector.dot(self, other: Vector) -> Int { @x * other.x + @y * other.y + @z * other.z }

// Divides by a scale, and rounds down.
pub spec fn Vector.rounded(self, scale: Int) -> Vector {
  require scale > 0

  Vector { x: @x.floor_div(scale), y: @y.floor_div(scale), z: @z.floor_div(scale) }
}

// Multiplies x and y, as a complex number, by those of `spin`, and z by its z.
pub spec fn Vector.spun(self, spin: Vector) -> Vector {
  Vector { x: @x * spin.x - @y * spin.y, y: @x * spin.y + @y * spin.x, z: @z * spin.z }
}

// These two turn it by a point of the unit circle, whose radius is `one`, and so scale it by that.
pub spec fn Vector.about_z(self, point: Vector) -> Vector { @spun(Vector { ..point, z: one }) }

pub spec fn Vector.about_x(self, point: Vector) -> Vector {
  @cycled().about_z(point).cycled().cycled()
}

pub spec fn Vector.cycled(self) -> Vector { Vector { x: @y, y: @z, z: @x } }

// Says that the vector is no longer than this.
pub spec fn Vector.is_within(self, length: Int) -> Bool {
  opaque
  length >= 0 and @dot(self) <= length * length
}

proof fn root_is_within(value: Int, limit: Int) {
  require limit >= 0, value * value <= limit * limit

  claim -limit <= value <= limit
}

proof fn square_is_within(value: Int, limit: Int) {
  require -limit <= value <= limit

  claim 0 <= value * value <= limit * limit
}

// The Cauchy-Schwarz inequality, from Lagrange's identity.
pub proof fn dot_is_within(a: Vector, b: Vector, a_length: Int, b_length: Int) {
  require a.is_within(a_length), b.is_within(b_length)

  claim a.dot(b).abs() <= a_length * b_length

  cross = Vector { x: a.y * b.z - a.z * b.y, y: a.z * b.x - a.x * b.z, z: a.x * b.y - a.y * b.x }
  square_is_positive(cross)
  prove a.dot(b) * a.dot(b) + cross.dot(cross) == a.dot(a) * b.dot(b)
  root_is_within(a.dot(b), a_length * b_length)
}

proof fn square_is_positive(a: Vector) { claim a.dot(a) >= 0 }

// The triangle inequality.
pub proof fn sum_is_within(a: Vector, b: Vector, a_length: Int, b_length: Int) {
  require a.is_within(a_length), b.is_within(b_length)

  claim a.plus(b).is_within(a_length + b_length)
  claim a.minus(b).is_within(a_length + b_length)

  dot_is_within(a, b, a_length, b_length)
}

pub proof fn multiple_is_within(a: Vector, length: Int, factor: Int) {
  require a.is_within(length), factor >= 0

  claim a.times(factor).is_within(length * factor)

  mul_monotonic(a.dot(a), length * length, factor * factor)
}

pub proof fn part_is_within(a: Vector, length: Int, factor: Int) {
  require a.times(factor).is_within(length * factor), factor > 0

  claim a.is_within(length)
}

pub proof fn is_within_longer(a: Vector, length: Int, longer: Int) {
  require a.is_within(length), length <= longer

  claim a.is_within(longer)
}

pub proof fn rounding_is_within(a: Vector, scale: Int) {
  require scale > 0

  spec error = a.rounded(scale).times(scale).minus(a)
  claim error.is_within(2 * scale)

  square_is_within(error.x, scale)
  square_is_within(error.y, scale)
  square_is_within(error.z, scale)
}

pub proof fn spun_is_within(a: Vector, spin: Vector, length: Int, gain: Int) {
  require a.is_within(length), Vector { ..spin, z: 0 }.is_within(gain), spin.z.abs() <= gain

  claim a.spun(spin).is_within(length * gain)

  level = a.x * a.x + a.y * a.y
  square_is_within(spin.z, gain)
  mul_monotonic(spin.x * spin.x + spin.y * spin.y, gain * gain, level)
  mul_monotonic(a.dot(a), length * length, gain * gain)
}

pub proof fn cycled_is_within(a: Vector, length: Int) {
  require a.is_within(length)

  claim a.cycled().is_within(length) and a.cycled().cycled().is_within(length)
}
