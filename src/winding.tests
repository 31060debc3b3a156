fn in_degrees(low: Position, high: Position) -> Motor { Motor(360, 1, low, high) }

test "it takes the short way across the end of a turn" {
  expect route(in_degrees(-270, 270), [10, 350, 20]) == [10, -10, 20]
}

test "it unwinds when the cable would run out" {
  expect route(in_degrees(-180, 180), [170, 190]) == [170, -170]
}

test "it starts the long way round if that saves unwinding later" {
  expect route(in_degrees(-270, 270), [170, 280, 170, 280]) == [-190, -80, -190, -80]
}

test "of two equally long routes, it takes the one that twists the cable less" {
  expect route(in_degrees(-720, 720), [120, 240]) == [120, -120]
}

test "a cue that the cable can't reach is named" {
  expect route(in_degrees(-90, 90), [90, 270, 91]) fails OutOfReach { cue: 2 }
}

expect route(in_degrees(0, 0), []).is_empty()
expect route(in_degrees(-720, 720), [30, 30, 30]) == [30, 30, 30]

// Tries every position on the cable for every cue. Returns none if there's no route.
fn least_travel(motor: Motor, from: Int, steps: [Position]) -> Int? {
  step = steps.first() else return from.abs()
  var travels = List<Int>()
  for to in motor.low..=motor.high {
    if (to - step) % motor.turn == 0 and least_travel(motor, to, steps[1..]) is some(rest) {
      travels.push((to - from).abs() + rest)
    }
  }

  travels.min()
}

type Reach = Int where 0 <= it <= 20
type Tenth = Int where 0 <= it < 10
type FewCues = List<Tenth> where it.size <= 6

test "no route travels less" (below: Reach, above: Reach, cues: FewCues) {
  motor = Motor(10, 1, -below, above)
  steps: List<Position> = cues.map(step => Position(step))
  least = least_travel(motor, 0, steps) else {
    expect route(motor, steps) fails OutOfReach { .. }
    return
  }

  var travel = 0, from = 0
  for to in route(motor, steps) {
    travel += (to - from).abs()
    from = to
  }

  expect travel + from.abs() == least
}
