type UsualRate = Int where 1 <= it <= 100

test "ordinary times are read and written as floating point does it, ties included" (
  rate: UsualRate,
  count: u16,
) {
  seconds = F64(count) / each(10.0, 100.0, 1000.0, 1e7)
  expect F64(to_ticks(seconds, rate)) == (seconds * F64(rate)).round()
  expect text(count, rate) == (F64(count) / F64(rate)).to_fixed(2)
}

expect to_ticks(0.29, 50) == 14 and to_ticks(0.05, 50) == 3
expect text(1, 40) == "0.03" and text(3, 40) == "0.07"
