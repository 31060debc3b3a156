fn radians(angle: Angle) -> F64 { tau * F64(Int(angle)) / F64(1 << 32) }

fn is_near(value: Int, expected: F64, error: F64) -> Bool {
  (to_float(value) - expected).abs() <= error
}

test "quarter turns are exact" {
  expect Rotation(0) == Rotation { cos: one, sin: 0 }
  expect Rotation(1 << 30) == Rotation { cos: 0, sin: one }
  expect Rotation(2 << 30) == Rotation { cos: -one, sin: 0 }
  expect Rotation(3 << 30) == Rotation { cos: 0, sin: -one }
}

// Interpolation is worst halfway between two entries.
test "the table is accurate at each entry, and between each pair" {
  for entry in 0..table_size {
    for between in [0, 1 << 19, (1 << 20) - 1] {
      angle = u32((entry << between_bits) + between)
      expect is_near(Rotation(angle).sin, radians(angle).sin(), 3e-7)
      expect is_near(Rotation(angle).cos, radians(angle).cos(), 3e-7)
    }
  }
}

test "a direction matches floating point" (longitude: Angle, latitude: Angle) {
  direction = Direction(longitude, latitude)
  expect is_near(direction.x, radians(latitude).cos() * radians(longitude).cos(), 1e-6)
  expect is_near(direction.y, radians(latitude).cos() * radians(longitude).sin(), 1e-6)
  expect is_near(direction.z, radians(latitude).sin(), 1e-6)
}

test "a rotation's inverse undoes it" (longitude: Angle, latitude: Angle, angle: Angle) {
  start = Direction(longitude, latitude)
  rotation = Rotation(angle)
  expect is_near(start.about_x(rotation).about_x(rotation.inverse()).dot(start), 1.0, 2e-6)
  expect is_near(start.about_z(rotation).about_z(rotation.inverse()).dot(start), 1.0, 2e-6)
}

expect Direction(1 << 30, 0).about_x(Rotation(1 << 30)) == Direction { x: 0, y: 0, z: one }
expect angle_of_turns(-0.25) == 3 << 30
expect angle_of_turns(7.5) == 1 << 31
expect angle_of_turns(-1e-30) == 0
