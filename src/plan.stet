// Turns a show's cues into positions for each motor, and says when each is reached.
part proofs/plan

import ./aim { sky_angles }
import ./course { Course, nearest_step, path }
import ./date_limit
import ./fixed { Angle }
import ./motor { Motor, Position }
import ./run_limit
import ./show { Approach, Axis, Cue, Hold, Show }
import ./statement { Mistake }
import ./winding { Stop, Sweep }

// This leaves room in an Int for one more jump and hold.
type Tick = Int where 0 <= it <= 126 << 56

// A jump or a run, and the hold that follows it. A show has a leg for each cue, and then one that
// parks the motors in the dark, so that the next show begins with its cables unwound.
pub data Leg {
  cue: Cue?,
  targets: List<Position>,
  start: Tick,  // How many ticks come before it.
  way: Way,
  hold_ticks: Hold,
}

pub type Way = jump(Pace) | run(Frozen<Course>)

pub fn Way.ticks(self) -> Size {
  match self {
    :jump(jump) => jump.ticks
    :run(course) => course.ticks
  }
}

pub fn Leg.name(self) -> Str {
  if @cue is some(cue) { cue.name } else { "(park)" }
}

pub fn Leg.arrival(self) -> Int { @start + @way.ticks() }

pub fn Leg.end(self) -> Int { @arrival() + @hold_ticks }

pub spec fn Leg.has(self, tick: Int) -> Bool { @start < tick <= @end() }

pub fn Leg.is_hold(self, tick: Int) -> Bool { tick > @arrival() }

// Returns what a whole show does to each motor, from park.
pub fn whole_sweeps(legs: [Leg]) -> List<Sweep> {
  var sweeps = List.filled(legs[0].targets.size, Sweep {})
  for leg in legs {
    for axis, edit whole in sweeps {
      whole = match leg.way {
        :jump(_) => whole.then(Sweep.straight(leg.targets[axis] - whole.end))
        :run(course) => whole.then(course.sweeps[axis])
      }
    }
  }

  sweeps
}

pub fn total_ticks(legs: [Leg]) -> Int {
  last = legs.last() else panic("every plan ends by parking")
  last.end()
}

pub data Pace { ticks: Size, paced_by: Pacer }

// What decides a jump's length: the axis that needs all of it, the show's `jump` setting, or
// nothing, if it has no setting and nothing moves.
pub type Pacer = slowest(Size) | setting | nothing

pub spec fn can_arrive(motors: [Motor], from: [Position], to: [Position], ticks: Int) -> Bool {
  from.size == motors.size
    and to.size == motors.size
    and every axis, motor in motors { (to[axis] - from[axis]).abs() <= ticks * motor.speed }
}

// Says that every motor has time to arrive. A timed jump takes the ticks that it's given, and in
// any other the slowest motor couldn't arrive a tick sooner.
pub spec fn Pace.suits(
  self,
  motors: [Motor],
  from: [Position],
  to: [Position],
  approach: Approach,
) -> Bool {
  can_arrive(motors, from, to, @ticks) and match @paced_by {
    :slowest(axis) => approach is :quickest_jump
      and axis < motors.size
      and (to[axis] - from[axis]).abs() > (@ticks - 1) * motors[axis].speed
    :setting => approach is :timed_jump(ticks) and @ticks == ticks
    :nothing => approach is :quickest_jump and @ticks == 0
  }
}

fn quickest_pace(show: Show, from: [Position], to: [Position]) -> Pace {
  require from.size == show.axes.size, to.size == show.axes.size
  claim result.suits(motors_of(show), from, to, :quickest_jump)

  var found = Pace { ticks: 0, paced_by: :nothing }
  for axis, each in show.axes {
    ticks = each.motor.ticks_between(from[axis], to[axis])
    if ticks > found.ticks { found = Pace { ticks, paced_by: :slowest(axis) } }
  }

  found
}

// Refuses a timed jump that a motor can't keep up with, and no other.
fn pace_to(show: Show, cue: Cue, from: [Position], to: [Position]) -> Pace {
  require from.size == show.axes.size, to.size == show.axes.size
  proved require cue.approach is not :run(_)

  spec motors = motors_of(show)
  claim if succeeds { result.suits(motors, from, to, cue.approach) }
  claim fails == (cue.approach is :timed_jump(given) and not can_arrive(motors, from, to, given))

  quickest = quickest_pace(show, from, to)
  :timed_jump(ticks) = cue.approach else return quickest
  if quickest.paced_by is :slowest(axis) and ticks < quickest.ticks {
    fail show.axes[axis].too_slow(cue, (to[axis] - from[axis]).abs().ceil_div(ticks))
  }

  Pace { ticks, paced_by: :setting }
}

pub spec fn motors_of(show: Show) -> List<Motor> { show.axes.map(axis => axis.motor) }

// Says that a leg begins at this place and time, and ends on the cables. A jump takes the time that
// its cue gives, or else its slowest motor's, and a run plays just as its cue says.
pub spec fn Leg.follows(self, show: Show, from: [Position], start: Int) -> Bool {
  @start == start
    and from.size == show.axes.size
    and @targets.size == show.axes.size
    and (every axis, motor in motors_of(show) { motor.low <= @targets[axis] <= motor.high })
    and match @way {
      :jump(jump) => jump.suits(motors_of(show), from, @targets, @cue?.approach else :quickest_jump)
      :run(course) =>
        @cue is some(cue) and is_course_of(show, cue, course) and course.leads(show, from, @targets)
    }
}

pub spec fn is_course_of(show: Show, cue: Cue, course: Course) -> Bool {
  identical(course.cue, cue)
    and cue.approach is :run(run)
    and course.ticks == run.ticks
    and run_limit.can_follow(show, cue, run)
}

// Says that each leg begins where and when the one before it ended, and the first at park.
pub spec fn are_joined(show: Show, legs: [Leg], parked: [Position]) -> Bool {
  every index, leg in legs {
    if index == 0 {
      leg.follows(show, parked, 0)
    } else {
      leg.follows(show, legs[index - 1].targets, legs[index - 1].end())
    }
  }
}

// Says that the legs go from park through each of the show's cues, and back to park.
pub spec fn is_plan(show: Show, legs: [Leg]) -> Bool {
  legs.size == show.cues.size + 1
    and (every index, cue in show.cues {
      identical(legs[index].cue, some(cue)) and legs[index].hold_ticks == cue.hold_ticks
    })
    and legs[legs.size - 1].cue is none
    and (every target in legs[legs.size - 1].targets { target == 0 })
    and are_joined(show, legs, legs[legs.size - 1].targets)
}

// Says that each leg brings each motor to the step that's nearest to its cue's sky.
pub spec fn shows_its_cues(show: Show, legs: [Leg]) -> Bool {
  every leg in legs {
    if leg.cue is some(cue) { points_at(show, cue, leg.targets) }
  }
}

pub spec fn points_at(show: Show, cue: Cue, targets: [Position]) -> Bool {
  sky_angles(show, cue.when.instant(), cue.latitude) returns angles
    and targets.size == show.axes.size
    and every axis, target in targets { is_nearest(show.axes[axis].motor, target, angles, axis) }
}

spec fn is_nearest(motor: Motor, position: Int, angles: [Angle], axis: Int) -> Bool {
  angles.get(axis) is some(angle) and position.floor_mod(motor.turn) == motor.nearest_step(angle)
}

pub fn legs_of(show: Show) -> List<Leg> {
  claim if succeeds { is_plan(show, result) and shows_its_cues(show, result) }
  claim if succeeds { date_limit.is_kept(show) }

  date_limit.check(show)
  goals = goals_of(show)
  var routes = List<List<Position>>()
  for axis in 0..show.axes.size {
    invariant routes.size == axis
    invariant every done, positions in routes { is_route(show, positions, goals, done) }

    routes.push(route(show, axis, goals))
  }

  parked = List<Position>.filled(show.axes.size, 0)
  var legs = List<Leg>(), from = copy parked, start: Tick = 0
  for index, cue in show.cues {
    invariant shows_its_cues(show, legs)
    invariant legs.size == index and are_joined(show, legs, parked)
    invariant every done, leg in legs {
      identical(leg.cue, some(show.cues[done])) and leg.hold_ticks == show.cues[done].hold_ticks
    }

    invariant if index == 0 {
      from == parked and start == 0
    } else {
      from == legs[index - 1].targets and start == legs[index - 1].end()
    }

    invariant from.size == show.axes.size
    invariant if index > 0 {
      every axis, position in from { position == routes[axis][index - 1] }
    }

    targets: List<Position> = routes.map(positions => positions[index])
    proof routes_meet_goal(show, goals, routes, index, from, targets)
    way = way_to(show, cue, goals[index], from, targets)
    legs.push(Leg { cue, targets, start, way, hold_ticks: cue.hold_ticks })
    prove legs[index].follows(show, from, start)
    start = next_start(legs[index], cue.line)
    from = targets
  }

  way = Way.jump(quickest_pace(show, from, parked))
  legs.push(Leg { cue: none, targets: parked, start, way, hold_ticks: 1 })
  legs
}

fn way_to(show: Show, cue: Cue, goal: Goal, from: [Position], to: [Position]) -> Way {
  proved require goal.is_for(show, cue)

  if goal.course is some(course) { :run(course) } else { :jump(pace_to(show, cue, from, to)) }
}

fn next_start(leg: Leg, line: Int) -> Tick {
  Tick.of(leg.end()) else fail Mistake { line, message: "the show has too many ticks to count" }
}

// What a cue needs of the motors, before their turns are chosen.
data Goal { angles: List<Angle>, course: Frozen<Course>? }

fn goals_of(show: Show) -> List<Goal> {
  claim if succeeds { result.size == show.cues.size and are_goals(show, result) }

  var goals = List<Goal>()
  for cue in show.cues {
    goal = goal_of(show, cue, goals.last())
    goals.push(goal)
  }

  goals
}

fn goal_of(show: Show, cue: Cue, before: read Goal?) -> Goal {
  claim if succeeds { result.is_for(show, cue) }
  claim if succeeds and result.course is not none {
    before is some(goal) and result.follows(show, goal)
  }

  :run(run) = cue.approach else return Goal { angles: aim.at_cue(show, cue), course: none }
  run_limit.check(show, cue, run)
  angles = before?.angles else panic("a run has a cue before it")
  start =
    List<Int>.filled_by(show.axes.size, axis => show.axes[axis].motor.nearest_step(angles[axis]))
  prove start == steps_for(show, angles)
  course = Frozen.of(Course(show, cue, run.ticks, start))
  end = aim.at_cue(show, cue)
  prove aim.in_run(show, cue, run.ticks) returns last and last == end
  prove every axis, each in show.axes {
    each.motor.same_angle(start[axis] + course.sweeps[axis].end, steps_for(show, end)[axis])
  } by {
    prove nearest_step(show, cue, run.ticks, axis) is some(step)
      and step == steps_for(show, end)[axis]
    prove start[axis] + course.sweeps[axis].end == path(show, cue, start, run.ticks)[axis]
  }

  Goal { angles: end, course }
}

fn route(show: Show, index: Size, goals: [Goal]) -> List<Position> {
  require index < show.axes.size
  proved require are_goals(show, goals)
  claim if succeeds { is_route(show, result, goals, index) }

  // With no run, it's only refused if no position on the cable will do for some cue.
  claim if fails and goals.all(goal => goal.course is none) {
    any goal in goals { not show.axes[index].motor.can_point_at(goal.angles[index]) }
  }

  // Otherwise it's only refused if no winding will do.
  claim if fails {
    every positions: List<Position> { not is_route(show, positions, goals, index) }
  }

  axis = show.axes[index]
  stops = goals.map(goal => Stop {
    step: axis.motor.nearest_step(goal.angles[index]),
    sweep: goal.course.map(course => Frozen.of(course.sweeps[index])),
  })

  prove stops == stops_for(show, goals, index)
  proof goals_are_in_step(show, goals, index)
  winding.route(axis.motor, stops) catch winding.OutOfReach { cue } {
    fail Mistake { line: show.cues[cue].line, message: shortfall(axis, stops[cue]) }
  }
}

fn shortfall(axis: Axis, stop: Stop) -> Text {
  if stop.sweep is not none { return "the cable of {axis.name} is too short for this run" }
  above = axis.motor.degrees(stop.step)
  angle = (if above > 180.0 { above - 360.0 } else { above }).to_fixed(2)
  "the cable of {axis.name} doesn't reach {angle} degrees"
}

// Returns the index of the leg that a tick is in. Ticks count from 1.
pub fn leg_at(legs: [Leg], tick: Int) -> Size {
  claim result == 0 or legs[result - 1].end() < tick
  claim result == legs.size or tick <= legs[result].end()

  legs.partition_point(leg => leg.end() < tick)
}
