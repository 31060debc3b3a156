fn in_degrees(low: Position, high: Position) -> Motor { Motor(360, 1, low, high) }

test "it takes the short way across the end of a turn" {
  expect route(in_degrees(-270, 270), [10, 350, 20]) == [10, -10, 20]
}

test "it unwinds when the cable would run out" {
  expect route(in_degrees(-180, 180), [170, 190]) == [170, -170]
}

test "it starts the long way round if that saves unwinding later" {
  expect route(in_degrees(-270, 270), [170, 280, 170, 280]) == [-190, -80, -190, -80]
}

test "of two equally long routes, it takes the one that twists the cable less" {
  expect route(in_degrees(-720, 720), [120, 240]) == [120, -120]
}

test "a cue that the cable can't reach is named" {
  expect route(in_degrees(-90, 90), [90, 270, 91]) fails OutOfReach { cue: 2 }
}

expect route(in_degrees(0, 0), []).is_empty()
expect route(in_degrees(-720, 720), [30, 30, 30]) == [30, 30, 30]

// Tries every position on the cable for every cue. Returns none if there's no route.
fn least_travel(motor: Motor, from: Int, steps: [Position]) -> Int? {
  step = steps.first() else return from.abs()
  var travels = List<Int>()
  for to in motor.low..=motor.high {
    if (to - step) % motor.turn == 0 and least_travel(motor, to, steps[1..]) is some(rest) {
      travels.push((to - from).abs() + rest)
    }
  }

  travels.min()
}

type Reach = Int where 0 <= it <= 20
type Tenth = Int where 0 <= it < 10
type FewCues = List<Tenth> where it.size <= 6

test "no route travels less" (below: Reach, above: Reach, cues: FewCues) {
  motor = Motor(10, 1, -below, above)
  steps: List<Position> = cues.map(step => Position(step))
  least = least_travel(motor, 0, steps) else {
    expect route(motor, steps) fails OutOfReach { .. }
    return
  }

  var travel = 0, from = 0
  for to in route(motor, steps) {
    travel += (to - from).abs()
    from = to
  }

  expect travel + from.abs() == least
}

// Tries every route whose moves are less than a turn, and returns the least of their costs.
fn least_cost(motor: Motor, from: Int, steps: [Position]) -> (Int, Int)? {
  step = steps.first() else return (from.abs(), 0)
  var costs = List<(Int, Int)>()
  for to in max(motor.low, from - motor.turn + 1)..=min(motor.high, from + motor.turn - 1) {
    if (to - step) % motor.turn == 0
        and least_cost(motor, to, steps[1..]) is some((travel, twist)) {
      costs.push((travel + (to - from).abs(), twist + to.abs()))
    }
  }

  costs.min()
}

fn check_tie(motor: Motor, steps: [Position]) {
  least = least_cost(motor, 0, steps) else return
  var travel = 0, twist = 0, from = 0
  for to in route(motor, steps) {
    expect (to - from).abs() < motor.turn
    (travel, twist, from) = (travel + (to - from).abs(), twist + to.abs(), to)
  }

  expect (travel + from.abs(), twist) == least
}

test "no equally short route stays nearer to park" (below: Reach, above: Reach, cues: FewCues) {
  check_tie(Motor(10, 1, -below, above), cues.map(step => Position(step)))
}

// Coarse gears give the most ties.
test "nor does one in any show of four cues, with up to six steps in a turn" {
  for turn in 2..=6 {
    for (low, high) in [(-2 * turn, 2 * turn), (-turn, turn), (-1, 2 * turn), (-2 * turn, 1)] {
      for number in 0..turn.pow(4) {
        check_tie(
          Motor(turn, 1, low, high),
          List<Position>.filled_by(4, cue => number / turn.pow(cue) % turn),
        )
      }
    }
  }
}
