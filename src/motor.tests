import math { tau }

fn with_turn(turn: Steps) -> Motor { Motor(turn, 10, 0, 0) }

test "a step's angle is right to one unit" (turn: Steps, position: Position) {
  exact = position.floor_mod(turn) * (1 << 32) / turn
  expect 0 <= exact - Int(with_turn(turn).angle_at(position)) <= 1
}

test "a step is the nearest one to its own angle" (turn: Steps, position: Position) {
  motor = with_turn(turn)
  expect motor.nearest_step(motor.angle_at(position)) == position.floor_mod(turn)
}

test "an angle rounds to the nearer step, and the last half step rounds to 0" {
  motor = with_turn(360)
  expect motor.nearest_step(fixed.angle_of_turns(10.4 / 360.0)) == 10
  expect motor.nearest_step(fixed.angle_of_turns(10.6 / 360.0)) == 11
  expect motor.nearest_step(fixed.angle_of_turns(359.6 / 360.0)) == 0
}

test "radians are never too few" (turn: Steps, steps: Steps) {
  exact = tau * F64(steps) / F64(turn)
  expect exact <= fixed.to_float(with_turn(turn).radians(steps)) <= exact * 1.000001 + 1e-9
}

expect with_turn(360).ticks_between(5, 5) == 0
expect with_turn(360).ticks_between(5, -15) == 2
expect with_turn(360).ticks_between(5, 26) == 3

test "a motor goes the shorter way round, or the positive way on a tie" {
  expect [0, 1, 2, 3].map(step => Motor(4, 1, 0, 0).shorter_way(-9, step)) == [-8, -7, -10, -9]
}
