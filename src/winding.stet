// Chooses which way a motor turns to each cue.
//
// A cue fixes an axis's angle, but a long cable allows that angle at several positions, a whole
// turn apart. Always taking the shorter way would wind the cable up until a long unwinding was
// forced, so the whole show is planned at once, from park to park. A run leaves no choice, so the
// jump before it has to land where there's cable for all of it. Nor does a very short way, which is
// always taken if it has room.
import ./motor { Motor, Position, angles_move_together }

// What some ticks do to a motor, in steps from where it begins them.
pub data Sweep { lowest: Int = 0, highest: Int = 0, end: Int = 0, travel: Int = 0 }
  where lowest <= 0 <= highest and lowest <= end <= highest

pub fn Sweep.straight(steps: Int) -> Sweep {
  Sweep { lowest: min(steps, 0), highest: max(steps, 0), end: steps, travel: steps.abs() }
}

pub fn Sweep.then(self, next: Sweep) -> Sweep {
  Sweep {
    lowest: min(@lowest, @end + next.lowest),
    highest: max(@highest, @end + next.highest),
    end: @end + next.end,
    travel: @travel + next.travel,
  }
}

// The step within a turn that a cue needs, and the sweep that gets there if the cue is a run.
pub data Stop { step: Position, sweep: Frozen<Sweep>? = none }

// No winding gets through the cue that has this index.
pub data OutOfReach { cue: Int }

// The steps that a route travels, and then, to break ties, the sum of its distances from park.
type Cost = (Int, Int)

// A motor may stand at either end of this, or at any whole turn between.
data Room { first: Position, last: Position }

spec fn Room.has(self, position: Int) -> Bool { @first <= position <= @last }

// Says that it's on the cable and at a stop's angle, and that all of it can be run to.
spec fn Room.suits(self, motor: Motor, stop: Stop) -> Bool {
  motor.low <= @first <= @last <= motor.high
    and motor.same_angle(@first, stop.step)
    and motor.same_angle(@last, stop.step)
    and if stop.sweep is some(sweep) {
      motor.low <= @first - sweep.end + sweep.lowest
        and @last - sweep.end + sweep.highest <= motor.high
    }
}

// Says that a run to this room begins within the one before, and if `is_exact`, anywhere in it.
spec fn Room.follows(self, before: Room, stop: Stop, is_exact: Bool) -> Bool {
  if stop.sweep is some(sweep) {
    if is_exact {
      @first == before.first + sweep.end and @last == before.last + sweep.end
    } else {
      @first >= before.first + sweep.end and @last <= before.last + sweep.end
    }
  }
}

// Says that a motor is on its cable and at a stop's angle, and stayed on the cable if it ran there.
pub spec fn Stop.is_met(self, motor: Motor, from: Int, to: Int) -> Bool {
  motor.low <= to <= motor.high
    and motor.same_angle(to, @step)
    and if @sweep is some(sweep) {
      to == from + sweep.end
        and motor.low <= from + sweep.lowest
        and from + sweep.highest <= motor.high
    }
}

pub spec fn is_route(motor: Motor, stops: [Stop], positions: [Position]) -> Bool {
  positions.size == stops.size and every cue, stop in stops {
    stop.is_met(motor, if cue == 0 { 0 } else { positions[cue - 1] }, positions[cue])
  }
}

// Rule 12. Says that no jump passes up a way of at most an eighth of a turn that has room. A place
// has room for the runs after it just when some route goes through it.
pub spec fn takes_short_ways(motor: Motor, stops: [Stop], positions: [Position]) -> Bool {
  positions.size <= stops.size and every other: List<Position> {
    every cue, position in positions {
      if is_route(motor, stops, other)
          and stops[cue].sweep is none
          and 8 * (other[cue] - if cue == 0 { 0 } else { positions[cue - 1] }).abs() <= motor.turn {
        position == other[cue]
      }
    }
  }
}

// Says that these rooms, for the first stops, leave out no route.
spec fn hold_every_route(motor: Motor, stops: [Stop], rooms: [Room]) -> Bool {
  rooms.size <= stops.size and every positions: List<Position> {
    every cue, room in rooms {
      if is_route(motor, stops, positions) { room.has(positions[cue]) }
    }
  }
}

// Says that each sweep leads from the angle before it to its own stop's.
pub spec fn are_in_step(motor: Motor, stops: [Stop]) -> Bool {
  every cue, stop in stops {
    if stop.sweep is some(sweep) {
      cue > 0 and motor.same_angle(stops[cue - 1].step + sweep.end, stop.step)
    }
  }
}

// Returns the position to go to for each stop.
pub fn route(motor: Motor, stops: [Stop]) -> List<Position> {
  proved require are_in_step(motor, stops)
  claim if succeeds { is_route(motor, stops, result) }
  claim if succeeds { takes_short_ways(motor, stops, result) }
  claim if fails {
    every positions: List<Position> { not is_route(motor, stops, positions) }
  }

  claim if every stop in stops { stop.sweep is none } {
    fails == stops.any(stop => not motor.reaches(stop.step))
  }

  rooms = rooms_for(motor, stops)
  goes_up = best_directions(motor, stops, rooms)
  var positions = List<Position>(), position: Position = 0
  for cue, stop in stops {
    invariant is_route(motor, stops[..cue], positions) and takes_short_ways(motor, stops, positions)
    invariant if cue > 0 {
      position == positions[cue - 1] and rooms[cue - 1].has(position)
    } else {
      position == 0
    }

    prove if stop.sweep is some(sweep) { motor.same_angle(position + sweep.end, stop.step) } by {
      angles_move_together(motor, position, stops[cue - 1].step, stop.sweep?.end else 0)
    }

    prefers_up = goes_up[cue * turn_count(motor) + turn_index(motor, position)]
    position = next_position(motor, position, stop, rooms[cue], prefers_up)
    positions.push(position)
  }

  positions
}

// Returns the room at each stop that leaves enough cable for the runs before and after it.
fn rooms_for(motor: Motor, stops: [Stop]) -> List<Room> {
  proved require are_in_step(motor, stops)
  claim if succeeds {
    result.size == stops.size
      and (every cue, room in result { room.suits(motor, stops[cue]) })
      and every cue in 1..stops.size { result[cue].follows(result[cue - 1], stops[cue], true) }
  }

  claim if fails {
    every positions: List<Position> { not is_route(motor, stops, positions) }
  }

  claim if succeeds { hold_every_route(motor, stops, result) }
  claim if fails {
    stops.any(stop => stop.sweep is not none or not motor.reaches(stop.step))
  }

  var rooms = List<Room>(), room = Room { first: 0, last: 0 }
  for cue, stop in stops {
    invariant rooms.size == cue and if cue > 0 { room == rooms[cue - 1] } else { room.has(0) }
    invariant every done in 1..cue { rooms[done].follows(rooms[done - 1], stops[done], false) }
    invariant hold_every_route(motor, stops, rooms)

    room = room_after(motor, room, stop) else fail OutOfReach { cue }
    rooms.push(room)
  }

  for cue in reverse 1..stops.size {
    invariant every done, each in rooms { each.suits(motor, stops[done]) }
    invariant every done in 1..stops.size {
      rooms[done].follows(rooms[done - 1], stops[done], false)
    }

    // Each later run can begin anywhere in the room before it.
    invariant every done in max(cue, 1)..stops.size {
      rooms[done].follows(rooms[done - 1], stops[done], true)
    }

    sweep = stops[cue].sweep else continue
    proof angles_move_together(motor, rooms[cue].first, stops[cue - 1].step + sweep.end, -sweep.end)
    proof angles_move_together(motor, rooms[cue].last, stops[cue - 1].step + sweep.end, -sweep.end)
    rooms[cue - 1] = Room { first: rooms[cue].first - sweep.end, last: rooms[cue].last - sweep.end }
  }

  rooms
}

// Returns where a motor can get to at a stop, from its room at the one before.
fn room_after(motor: Motor, before: Room, stop: Stop) -> Room? {
  claim if result is some(room) {
    room.suits(motor, stop) and room.follows(before, stop, false)
  }

  claim if stop.sweep is none { (result is not none) == motor.reaches(stop.step) }
  claim every from: Position {
    every to: Position {
      if before.has(from) and stop.is_met(motor, from, to) { result is some(room) and room.has(to) }
    }
  }

  (low, high) = match stop.sweep {
    none => (Int(motor.low), Int(motor.high))
    some(sweep) => (
      max(before.first, motor.low - sweep.lowest) + sweep.end,
      min(before.last, motor.high - sweep.highest) + sweep.end,
    )
  }

  first = low + (stop.step - low).floor_mod(motor.turn)
  last = high - (high - stop.step).floor_mod(motor.turn)
  prove motor.same_angle(first, stop.step) and motor.same_angle(last, stop.step)

  if first <= high { Room { first, last } } else { none }
}

// For each cue, and each turn of the cable that the motor may be in before it, says whether the
// cheapest route from there goes up. It works back from the end of the show.
fn best_directions(motor: Motor, stops: [Stop], rooms: [Room]) -> List<Bool> {
  width = turn_count(motor)
  var goes_up = List.filled(stops.size * width, false)
  var costs = List<Cost>.filled(width, (0, 0)), earlier_costs = copy costs
  final = rooms.last() else return goes_up
  for position in final.first..=final.last by motor.turn {
    costs[turn_index(motor, position)] = (position.abs(), 0)
  }

  for cue, stop in reverse stops {
    before = if cue == 0 { Room { first: 0, last: 0 } } else { rooms[cue - 1] }
    for from in before.first..=before.last by motor.turn {
      up = cost_through(motor, costs, from, next_position(motor, from, stop, rooms[cue], true))
      down = cost_through(motor, costs, from, next_position(motor, from, stop, rooms[cue], false))
      goes_up[cue * width + turn_index(motor, from)] = up <= down
      earlier_costs[turn_index(motor, from)] = if up <= down { up } else { down }
    }

    swap(edit costs, edit earlier_costs)
  }

  goes_up
}

fn cost_through(motor: Motor, costs: [Cost], from: Position, to: Position) -> Cost {
  (travel, twist) = costs[turn_index(motor, to)]
  (travel + (to - from).abs(), twist + to.abs())
}

// A jump takes a way of at most an eighth of a turn, or else the preferred way to its stop's angle.
// If there's no room there, it goes to the nearest place that has some, and makes no more whole
// turns than that.
fn next_position(
  motor: Motor,
  from: Position,
  stop: Stop,
  room: Room,
  prefers_up: Bool,
) -> Position {
  claim if stop.sweep is none and room.suits(motor, stop) {
    room.has(result) and motor.same_angle(result, stop.step)
  }

  claim if stop.sweep is some(sweep) { result == from + sweep.end }
  claim every near: Position {
    if stop.sweep is none
        and room.has(near)
        and motor.same_angle(near, stop.step)
        and 8 * (near - from).abs() <= motor.turn {
      result == near
    }
  }

  if stop.sweep is some(sweep) { return from + sweep.end }
  up = from + (stop.step - from).floor_mod(motor.turn)
  down = if up == from { from } else { up - motor.turn }
  prove motor.same_angle(up, stop.step) and motor.same_angle(down, stop.step)
  goes_up = 8 * (up - from) <= motor.turn or (prefers_up and 8 * (from - down) > motor.turn)
  (if goes_up { up } else { down }).clamp(room.first, room.last)
}

fn turn_index(motor: Motor, position: Position) -> Int { (position - motor.low) / motor.turn }

fn turn_count(motor: Motor) -> Int { turn_index(motor, motor.high) + 1 }
