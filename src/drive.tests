fn positions(edit drive: Drive, target: Position, ticks: Size) -> List<Int> {
  drive.head_for(target, ticks)
  var visited = List<Int>()
  for _ in 0..ticks {
    drive.advance()
    visited.push(drive.position)
  }

  visited
}

test "steps are spread evenly, in either direction" {
  var drive = Drive.parked(Motor(360, 3, -360, 360))
  expect positions(edit drive, 10, 4) == [2, 5, 7, 10]
  expect drive.most_steps() == 3
  expect positions(edit drive, 8, 4) == [9, 9, 8, 8]
  expect drive.most_steps() == 1
  expect positions(edit drive, 8, 2) == [8, 8]
  expect drive.most_steps() == 0
}

test "moves match a version that divides" (speed: u8, moves: List<(i8, u8)>) {
  var drive = Drive.parked(Motor(100, Int(speed) + 1, -128, 127))
  for (target, spare_ticks) in moves {
    start = drive.position
    ticks = max(drive.motor.ticks_between(start, target), 1) + spare_ticks
    expected =
      List.filled_by(ticks, tick => start + ((target - start) * (tick + 1)).floor_div(ticks))
    expect positions(edit drive, target, ticks) == expected
  }
}
