// Chooses which way a motor turns to each cue.
//
// A cue fixes an axis's angle, but a long cable allows that angle at several positions, a whole
// turn apart. Always taking the shorter way would wind the cable up until a long unwinding was
// forced, so the whole show is planned at once, from park to park.
import ./motor { Motor, Position }

// The cable doesn't reach the angle of the cue that has this index.
pub data OutOfReach { cue: Int }

// The steps that a route travels, and then, to break ties, the sum of its distances from park.
type Cost = (Int, Int)

// Takes the step within a turn that each cue needs, and returns the position to go to for each.
pub fn route(motor: Motor, steps: [Position]) -> List<Position> {
  claim fails == steps.any(step => not motor.reaches(step))
  claim if succeeds { result.size == steps.size }
  claim if succeeds {
    every cue, position in result {
      motor.allows(position) and motor.same_angle(position, steps[cue])
    }
  }

  if steps.find_where(step => not motor.reaches(step)) is some(cue) { fail OutOfReach { cue } }
  goes_up = best_directions(motor, steps)
  var positions = List<Position>(), position: Position = 0
  for cue, step in steps {
    prefers_up = goes_up[cue * turn_count(motor) + turn_index(motor, position)]
    position = next_position(motor, position, step, prefers_up)
    positions.push(position)
  }

  positions
}

// For each cue, and each turn of the cable that the motor may be in before it, says whether the
// cheapest route from there goes up. It works back from the end of the show.
fn best_directions(motor: Motor, steps: [Position]) -> List<Bool> {
  width = turn_count(motor)
  var goes_up = List.filled(steps.size * width, false)
  var costs = List<Cost>.filled(width, (0, 0)), earlier_costs = copy costs
  last = steps.last() else return goes_up
  for position in motor.lowest_position(last)..=motor.high by motor.turn {
    costs[turn_index(motor, position)] = (position.abs(), 0)
  }

  for cue, step in reverse steps {
    previous = if cue == 0 { 0 } else { steps[cue - 1] }
    for from in motor.lowest_position(previous)..=motor.high by motor.turn {
      up = cost_through(motor, costs, from, next_position(motor, from, step, true))
      down = cost_through(motor, costs, from, next_position(motor, from, step, false))
      goes_up[cue * width + turn_index(motor, from)] = up <= down
      earlier_costs[turn_index(motor, from)] = if up <= down { up } else { down }
    }

    swap(edit costs, edit earlier_costs)
  }

  goes_up
}

fn cost_through(motor: Motor, costs: [Cost], from: Position, to: Position) -> Cost {
  (travel, twist) = costs[turn_index(motor, to)]
  (travel + (to - from).abs(), twist + to.abs())
}

// Turns the preferred way to a step's angle, or the other way if the cable is too short. A move of
// a whole turn or more would never save any travel.
fn next_position(motor: Motor, from: Position, step: Position, prefers_up: Bool) -> Position {
  require motor.allows(from), motor.reaches(step)
  claim motor.allows(result) and motor.same_angle(result, step)

  up = from + (step - from).floor_mod(motor.turn)
  down = if up == from { from } else { up - motor.turn }
  if down < motor.low or (prefers_up and up <= motor.high) { up } else { down }
}

fn turn_index(motor: Motor, position: Position) -> Int { (position - motor.low) / motor.turn }

fn turn_count(motor: Motor) -> Int { turn_index(motor, motor.high) + 1 }
