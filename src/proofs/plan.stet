// Shows that the motors' routes through their goals make the legs of a plan.
part of plan

spec fn steps_for(show: Show, angles: [Angle]) -> List<Int> {
  range_list(0, show.axes.size)
    .map(axis => show.axes[axis].motor.nearest_step(angles.get(axis) else 0))
}

spec fn Goal.is_for(self, show: Show, cue: Cue) -> Bool {
  sky_angles(show, cue.when.instant(), cue.latitude) returns angles
    and angles == @angles
    and if @course is some(course) {
      is_course_of(show, cue, course)
    } else {
      cue.approach is not :run(_)
    }
}

// Says that its run leads from the steps of the goal before to its own.
spec fn Goal.follows(self, show: Show, before: Goal) -> Bool {
  opaque
  start = steps_for(show, before.angles)
  @course is some(course) and course.is_true(show, start) and every axis, each in show.axes {
    each.motor.same_angle(start[axis] + course.sweeps[axis].end, steps_for(show, @angles)[axis])
  }
}

spec fn are_goals(show: Show, goals: [Goal]) -> Bool {
  goals.size <= show.cues.size and every index, goal in goals {
    goal.is_for(show, show.cues[index])
      and if goal.course is not none { index > 0 and goal.follows(show, goals[index - 1]) }
  }
}

spec fn stops_for(show: Show, goals: [Goal], axis: Int) -> List<Stop> {
  require 0 <= axis < show.axes.size

  goals.map(goal => Stop {
    step: show.axes[axis].motor.nearest_step(goal.angles.get(axis) else 0),
    sweep: if goal.course is some(course) {
      course.sweeps.get(axis).map(sweep => Frozen.of(sweep))
    } else {
      none
    },
  })
}

spec fn is_route(show: Show, positions: [Position], goals: [Goal], axis: Int) -> Bool {
  0 <= axis < show.axes.size
    and (every goal in goals { axis < goal.angles.size })
    and winding.is_route(show.axes[axis].motor, stops_for(show, goals, axis), positions)
}

proof fn goals_are_in_step(show: Show, goals: [Goal], axis: Int) {
  require are_goals(show, goals), 0 <= axis < show.axes.size

  claim winding.are_in_step(show.axes[axis].motor, stops_for(show, goals, axis))

  stops = stops_for(show, goals, axis)
  prove every index, goal in goals {
    if goal.course is some(run) {
      show.axes[axis].motor.same_angle(
        stops[index - 1].step + run.sweeps[axis].end,
        stops[index].step,
      )
    }
  } by {
    prove goal.follows(show, goals[index - 1])
    prove stops[index - 1].step == steps_for(show, goals[index - 1].angles)[axis]
  }
}

proof fn routes_meet_goal(
  show: Show,
  goals: [Goal],
  routes: [List<Position>],
  index: Int,
  from: [Position],
  to: [Position],
) {
  require are_goals(show, goals), 0 <= index < goals.size
  require routes.size == show.axes.size, from.size == routes.size, to.size == routes.size
  require every axis, positions in routes {
    is_route(show, positions, goals, axis)
      and to[axis] == positions[index]
      and if index > 0 { from[axis] == positions[index - 1] }
  }

  claim points_at(show, show.cues[index], to)
  claim every axis, motor in motors_of(show) { motor.low <= to[axis] <= motor.high }
  claim if goals[index].course is some(course) { course.leads(show, from, to) }

  prove every axis, each in show.axes {
    stops_for(show, goals, axis)[index]
      .is_met(each.motor, if index == 0 { 0 } else { from[axis] }, to[axis])
  }

  if goals[index].course is some(run) {
    start = steps_for(show, goals[index - 1].angles)
    prove every axis, each in show.axes { each.motor.same_angle(start[axis], from[axis]) }
    course.winding_leaves_course(run, show, start, from)
  }
}
