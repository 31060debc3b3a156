import random
import ./fixed { Angle, Rotation }

fn check_estimates(compass: Compass, directions: [Direction]) {
  placed = Batch(directions).place(compass)
  expect (placed.visible >> (directions.size - 1)) <= 1
  for index, direction in directions {
    exact = place(compass, direction)
    expect ((placed.visible >> index) & 1 == 1) == (exact is not none)
    if exact is some(point) {
      estimate = placed.estimate(index)
      expect (center.x + F64(estimate.x) / F64(fine_pixel) - point.x).abs() < 3e-7
      expect (center.y + F64(estimate.y) / F64(fine_pixel) - point.y).abs() < 3e-7
    }
  }
}

fn leaning(angle: Angle) -> Compass {
  Compass {
    north: Direction(0, 0).about_x(Rotation(angle)),
    east: Direction(1 << 30, 0).about_x(Rotation(angle)),
    zenith: Direction(0, 1 << 30).about_x(Rotation(angle)),
  }
}

test "estimates are as near as the canvas needs" (lean: Angle, seed: u32) {
  var rng = random.new(seed)
  directions =
    List.filled_by(batch_size, _ => Direction(u32(rng.below(1 << 32)), u32(rng.below(1 << 32))))
  check_estimates(leaning(lean), directions)
}

test "estimates are near enough at the zenith, the nadir and the horizon" {
  altitudes: List<Angle> = [1 << 30, (1 << 30) - 1, 3 << 30, 0, 1, 2, u32.max_value()]
  check_estimates(leaning(0), altitudes.map(altitude => Direction(12_345_678, altitude)))
}
