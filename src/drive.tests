fn positions(edit drive: Drive, target: Position, ticks: Size) -> List<Int> {
  drive.head_for(target, ticks)
  var visited = List<Int>()
  for _ in 0..ticks {
    drive.advance()
    visited.push(drive.position)
  }

  visited
}

test "steps are spread evenly, in either direction" {
  var drive = Drive.standing(Motor(360, 3, -360, 360), 0)
  expect positions(edit drive, 10, 4) == [2, 5, 7, 10]
  expect drive.most_steps() == 3
  expect positions(edit drive, 8, 4) == [9, 9, 8, 8]
  expect drive.most_steps() == 1
  expect positions(edit drive, 8, 2) == [8, 8]
  expect drive.most_steps() == 0
}

test "moves match a version that divides" (speed: u8, moves: List<(i8, u8)>) {
  var drive = Drive.standing(Motor(100, Int(speed) + 1, -128, 127), 0)
  for (target, spare_ticks) in moves {
    start = drive.position
    ticks = max(drive.motor.ticks_between(start, target), 1) + spare_ticks
    expected =
      List.filled_by(ticks, tick => start + ((target - start) * (tick + 1)).floor_div(ticks))
    expect positions(edit drive, target, ticks) == expected
  }
}

test "skipping ticks is the same as running them" (from: i8, to: i8, ticks: u8, first: u8) {
  var drive = Drive.standing(Motor(100, 256, -128, 127), from)
  drive.head_for(to, Int(ticks) + 1)
  for _ in 0..min(first, ticks) { drive.advance() }
  earlier = copy drive
  while drive.ticks_done < drive.ticks {
    drive.advance()
    expect earlier.after(drive.ticks_done - earlier.ticks_done) == drive
  }
}

test "a drive can skip to the end of the longest move" {
  end = motor.max_cable_turns * motor.max_steps
  var drive = Drive.standing(Motor(motor.max_steps, 1, -end, end), -end)
  drive.head_for(end - 1, 2 * end)
  expect drive.after(2 * end).position == end - 1
}
