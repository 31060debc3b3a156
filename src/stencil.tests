// Prints the rows in two stretches, and compares them with rows that are printed number by number.
fn check_rows(ramps: [Ramp], label: Str, count: Size) {
  var stencil = Stencil(ramps, copy label.bytes), out = Buffer {}, expected = ""
  stencil.print(edit out, count, "")
  stencil.print(edit out, count, "1,0,")
  for row in 0..2 * count {
    for index, ramp in ramps {
      value = ramp.value + (ramp.carry + ramp.distance * row).floor_div(ramp.period)
      expected.add("{value},{if index == 0 { label } else { "" }}")
    }

    if row >= count { expected.add("1,0,") }
    expected.truncate(expected.size - 1)
    expected.push('\n')
  }

  expect out.contents().utf8_lossy() == expected
}

data DrawnRamp { value: i32, distance: i32, period: u32, carry: u32 }
type DrawnRamps = List<DrawnRamp> where 1 <= it.size <= 20

test "any ramps are printed as they would be one by one" (drawn: DrawnRamps, label_size: u8) {
  ramps = drawn.map(each => {
    period = Int(each.period) + 1
    Ramp { value: each.value, distance: each.distance, period, carry: each.carry % period }
  })

  check_rows(ramps, "x,".repeat(label_size / 2), 20)
}

test "a number can gain or lose a digit or its sign, at any size" {
  for edge in List.filled_by(18, power => 10.pow(power)) + [0, 300_000_000] {
    for sign in [1, -1] {
      check_rows(
        [
          Ramp { value: sign * edge - 3 },
          Ramp { value: sign * edge + 3, distance: -1 },
          Ramp { value: sign * edge - 3, distance: 2, period: 3, carry: 2 },
          Ramp { value: sign * edge + 3, distance: -5, period: 3 },
          Ramp { value: sign * edge, distance: 0 },
        ],
        "a,",
        6,
      )
    }
  }
}

test "a long number may take an age to change" {
  check_rows([Ramp { value: 100_000_000, period: 1 << 32 }], "", 2)
}
