// Where a direction appears in a picture of the dome, which has north at the top and east on the
// left. The middle is the zenith, and distance from there is proportional to angle, as in a dome
// master.
import masks
import math { pi }
import cpu/simd512
import ./canvas { Estimate, Point, fine_pixel }
import ./fixed { Direction }
import ./projector { Compass }

pub const center = Point { x: 512.0, y: 512.0 }
pub const radius = 470.0

// Returns none for what's below the horizon, where a cup around the star ball blocks its light.
pub fn place(compass: Compass, direction: Direction) -> Point? {
  up = F64(direction.dot(compass.zenith))
  if up <= 0.0 { return none }
  north = F64(direction.dot(compass.north))
  east = F64(direction.dot(compass.east))
  distance = radius * north.hypot(east).atan2(up) / (pi / 2.0)
  azimuth = east.atan2(north)
  Point { x: center.x - distance * azimuth.sin(), y: center.y - distance * azimuth.cos() }
}

pub const batch_size = 64

// Directions that are placed together. Any that are left at 0 count as below the horizon.
pub type Batch {
  x: [i32; batch_size] = [0; batch_size],
  y: [i32; batch_size] = [0; batch_size],
  z: [i32; batch_size] = [0; batch_size],
}

pub fn Batch.new(directions: [Direction]) -> Batch {
  var batch = Batch {}
  for index, direction in directions {
    (batch.x[index], batch.y[index], batch.z[index]) = (direction.x, direction.y, direction.z)
  }

  batch
}

pub inline fn Batch.direction(self, index: Size) -> Direction {
  Direction { x: @x[index], y: @y[index], z: @z[index] }
}

// `visible` has a bit for each direction that's above the horizon.
pub data Placed { visible: u64, x: [i32; batch_size], y: [i32; batch_size] }

pub fn Placed.estimate(self, index: Size) -> Estimate { Estimate { x: @x[index], y: @y[index] } }

// This estimates what `place` returns, from the tangent of half of the angle from the zenith.
pub simd fn Batch.place(self, compass: Compass) -> Placed {
  simd512.enable()
  var ups = [i32(0); batch_size], x = [i32(0); batch_size], y = [i32(0); batch_size]
  for index in 0..batch_size {
    ups[index] = @along(index, compass.zenith)
    up = F64(ups[index])
    (north, east) = (F64(@along(index, compass.north)), F64(@along(index, compass.east)))
    level = north * north + east * east
    inverse = 1.0 / ((level + up * up).sqrt() + up)
    scale = fine_per_half_radian * inverse * arctangent_ratio(level * inverse * inverse)
    (x[index], y[index]) = (to_fine(scale * east), to_fine(scale * north))
  }

  Placed { visible: masks.bitmask_x64(index => ups[index] > 0), x, y }
}

const fine_per_half_radian = -2.0 * radius / (pi / 2.0) * F64(fine_pixel)

inline fn Batch.along(self, index: Size, other: Direction) -> i32 {
  i32(@direction(index).dot(other))
}

// Only what's below the horizon is clamped.
inline fn to_fine(value: F64) -> i32 { i32(value.to_int_clamped(i32.min_value(), i32.max_value())) }

// Returns atan(t) / t, given the square of a t from 0 to 1. This is the polynomial through its 12
// Chebyshev nodes, which gives an arctangent to within 4e-11.
inline fn arctangent_ratio(square: F64) -> F64 {
  fourth = square * square
  var odd = -0.0006633954571104786, even = 0.0047324841934219194
  (odd, even) = (odd * fourth - 0.015828322749149415, even * fourth + 0.03382621895278687)
  (odd, even) = (odd * fourth - 0.053956680571371714, even * fourth + 0.07228278345377252)
  (odd, even) = (odd * fourth - 0.08974171958363882, even * fourth + 0.11091922963683302)
  (odd, even) = (odd * fourth - 0.14283813255743194, even * fourth + 0.19999901102171555)
  (odd, even) = (odd * fourth - 0.3333333129088999, even * fourth + 0.9999999999293037)
  odd * square + even
}
