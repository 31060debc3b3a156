// Turns a show's cues into positions for each motor, and plays them on the projector.
import ./fixed { Angle }
import ./motor { Motor, Position }
import ./projector { Projector }
import ./show { Cue, Show }
import ./sky
import ./statement { Mistake }
import ./winding

// A jump and the hold that follows it. A show has a leg for each cue, and then one that parks the
// motors in the dark, so that the next show begins with its cables unwound.
pub data Leg {
  cue: Cue?,
  targets: List<Position>,
  start: Int,  // How many ticks come before it.
  jump: Pace,
  hold_ticks: Int,
}

pub fn Leg.name(self) -> Str {
  if @cue is some(cue) { cue.name } else { "(park)" }
}

pub fn Leg.arrival(self) -> Int { @start + @jump.ticks }

pub fn Leg.end(self) -> Int { @arrival() + @hold_ticks }

pub fn Leg.is_hold(self, tick: Int) -> Bool { tick > @arrival() }

pub fn total_ticks(legs: [Leg]) -> Int {
  last = legs.last() else panic("every plan ends by parking")
  last.end()
}

// How long a jump takes, and which axis needs all of that time. It has none if nothing moves.
pub data Pace { ticks: Size, slowest: Size? }

fn pace(motors: [Motor], from: [Position], to: [Position]) -> Pace {
  require from.size == motors.size, to.size == motors.size

  // Every motor has time to arrive.
  claim every axis, motor in motors { (to[axis] - from[axis]).abs() <= result.ticks * motor.speed }

  // The slowest couldn't arrive a tick sooner.
  claim match result.slowest {
    some(axis) => (to[axis] - from[axis]).abs() > (result.ticks - 1) * motors[axis].speed
    none => result.ticks == 0
  }

  var found = Pace { ticks: 0, slowest: none }
  for axis, motor in motors {
    ticks = motor.ticks_between(from[axis], to[axis])
    if ticks > found.ticks { found = Pace { ticks, slowest: axis } }
  }

  found
}

pub fn legs_of(show: Show) -> List<Leg> {
  motors = show.motors()
  aims = show.cues.map(cue => aim(show, cue))
  routes = List.filled_by(motors.size, axis => route(show, axis, aims))
  parked = List<Position>.filled(motors.size, 0)

  var legs = List<Leg>(), from = copy parked, start = 0
  for index, cue in show.cues {
    targets: List<Position> = routes.map(positions => positions[index])
    jump = pace(motors, from, targets)
    legs.push(Leg { cue, targets, start, jump, hold_ticks: cue.hold_ticks })
    start += jump.ticks + cue.hold_ticks
    from = targets
  }

  jump = pace(motors, from, parked)
  legs.push(Leg { cue: none, targets: parked, start, jump, hold_ticks: 1 })
  legs
}

// Returns the angle that a cue needs of each axis. It's worked out afresh from the date and the
// latitude, and never from the cue before, so no error builds up over a show.
fn aim(show: Show, cue: Cue) -> List<Angle> {
  var angles: List<Angle> = [
    sky.degrees(cue.latitude),
    show.home.daily_angle(cue.when),
    show.home.precession_angle(cue.when),
  ]

  for planet in show.planets {
    (pan, tilt) = show.home.sight(planet.orbit, cue.when)
      else fail Mistake { line: cue.line, message: "{planet.name} collides with the home world" }

    angles.extend([pan, tilt])
  }

  angles
}

fn route(show: Show, index: Size, aims: [List<Angle>]) -> List<Position> {
  axis = show.axes[index]
  steps: List<Position> = aims.map(angles => axis.motor.nearest_step(angles[index]))
  winding.route(axis.motor, steps) catch winding.OutOfReach { cue } {
    above = axis.motor.degrees(steps[cue])
    angle = (if above > 180.0 { above - 360.0 } else { above }).to_fixed(2)
    message = "the cable of {axis.name} doesn't reach {angle} degrees"
    fail Mistake { line: show.cues[cue].line, message }
  }
}

// Returns the index of the leg that a tick is in. Ticks count from 1.
pub fn leg_at(legs: [Leg], tick: Int) -> Size { legs.partition_point(leg => leg.end() < tick) }

// Returns the projector as it is after a tick, without running the ticks before it.
pub fn projector_at(show: Show, legs: [Leg], tick: Int) -> Projector {
  index = leg_at(legs, tick)
  leg = legs[index]

  // A hold is a move that goes nowhere, which sets the shutters for standing still. The first leg
  // starts where the last one ends, at park.
  (from, ticks, ticks_done) = if leg.is_hold(tick) {
    (index, 1, 1)
  } else {
    ((index - 1).floor_mod(legs.size), leg.jump.ticks, tick - leg.start)
  }

  obliquity = sky.degrees(show.home.obliquity)
  var machine = Projector.standing(show.motors(), legs[from].targets, obliquity)
  machine.begin_move(leg.targets, ticks, if leg.cue is none { :dark } else { :lit })
  machine.advance_by(ticks_done)
  machine
}
