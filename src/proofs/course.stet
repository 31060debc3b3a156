// Says what it means for a course to be true of its run, and proves what that gives at each tick.
part of course

// How far a motor has gone by then.
pub spec fn gone(show: Show, cue: Cue, start: [Int], tick: Int, axis: Int) -> Int {
  (path(show, cue, start, tick).get(axis) else 0) - (start.get(axis) else 0)
}

// Says that this is what the run does from `start`, and that the motors can keep up with it.
pub spec fn Course.is_true(self, show: Show, start: [Int]) -> Bool {
  start.size == show.axes.size
    and @sweeps.size == start.size
    and are_marks(show, @cue, start, @marks)
    and are_skylines(show, @cue, start, @ticks, @skylines)
    and (every axis, sweep in @sweeps {
      covers(show, @cue, start, @ticks, axis, sweep, show.axes[axis].motor.speed)
    })
}

// Says that a motor's first ticks each have a sky, keep within a sweep and a speed, and end at its
// end.
pub spec fn covers(
  show: Show,
  cue: Cue,
  start: [Int],
  ticks: Int,
  axis: Int,
  sweep: Sweep,
  speed: Int,
) -> Bool {
  sweep.end == gone(show, cue, start, ticks, axis) and every tick in 1..=ticks {
    nearest_step(show, cue, tick, axis) is not none
      and sweep.lowest <= gone(show, cue, start, tick, axis) <= sweep.highest
      and (gone(show, cue, start, tick, axis) - gone(show, cue, start, tick - 1, axis)).abs()
        <= speed
  }
}

spec fn are_demands(show: Show, cue: Cue, start: [Int], ticks: Int, demands: [Demand]) -> Bool {
  demands.size == start.size and every axis, demand in demands {
    covers(show, cue, start, ticks, axis, demand.sweep, demand.most_steps)
  }
}

pub spec fn are_marks(show: Show, cue: Cue, start: [Int], marks: [List<Int>]) -> Bool {
  every index, mark in marks {
    every axis, steps in mark { steps == gone(show, cue, start, index * mark_ticks, axis) }
  }
}

// Says that in a run's first ticks, a beam clears the horizon if its planet is above its skyline.
pub spec fn are_skylines(show: Show, cue: Cue, start: [Int], ticks: Int, skylines: [Int]) -> Bool {
  every tick in 1..=ticks {
    every lamp, skyline in skylines {
      sky_height(show, cue, tick, lamp) <= skyline or not is_low(show, cue, start, tick, lamp)
    }
  }
}

// Says that a beam doesn't clear the horizon in a tick.
pub spec fn is_low(show: Show, cue: Cue, start: [Int], tick: Int, lamp: Int) -> Bool {
  opaque
  move = lit_move(show, cue, start, tick)
  move.has_lamp(lamp) and not move.is_open(lamp, 1)
}

// Says that the run goes from one place to another, and keeps on the cables.
pub spec fn Course.leads(self, show: Show, from: [Int], to: [Int]) -> Bool {
  opaque
  @is_true(show, from) and to.size == from.size and every axis, sweep in @sweeps {
    to[axis] == from[axis] + sweep.end
      and show.axes[axis].motor.low <= from[axis] + sweep.lowest
      and from[axis] + sweep.highest <= show.axes[axis].motor.high
  }
}

// What's known of a motor in any tick of such a run.
pub spec fn Course.is_sound(
  self,
  show: Show,
  from: [Int],
  to: [Int],
  tick: Int,
  axis: Int,
) -> Bool {
  (before, after) = (path(show, @cue, from, tick - 1), path(show, @cue, from, tick))
  axes = show.axes.size
  if not (0 <= axis < axes and before.size == axes and after.size == axes and to.size == axes) {
    return false
  }

  motor = show.axes[axis].motor
  motor.low <= before[axis] <= motor.high
    and motor.low <= after[axis] <= motor.high
    and (after[axis] - before[axis]).abs() <= motor.speed
    and -motor.turn < 2 * (after[axis] - before[axis]) <= motor.turn
    and is_on_sky(show, @cue, tick, axis, after[axis])
    and if tick == @ticks { after[axis] == to[axis] }
}

pub proof fn tick_is_sound(
  course: Course,
  show: Show,
  from: [Int],
  to: [Int],
  tick: Int,
  axis: Int,
) {
  require course.leads(show, from, to), 1 <= tick <= course.ticks, 0 <= axis < show.axes.size

  claim course.is_sound(show, from, to, tick, axis)
}

// In such a run, the lighting alone decides each shutter.
pub proof fn lit_beams_are_clear(
  course: Course,
  show: Show,
  from: [Int],
  to: [Int],
  tick: Int,
  lamp: Int,
) {
  require course.leads(show, from, to), 1 <= tick <= course.ticks

  spec move = lit_move(show, course.cue, from, tick)
  claim if move.has_lamp(lamp) and course.lighting(show, tick).allows(lamp) {
    move.is_open(lamp, 1)
  }

  prove if course.lighting(show, tick).allows(lamp) {
    not is_low(show, course.cue, from, tick, lamp)
  }
}

// Says that each motor is at the same angle in both lists.
pub spec fn are_alike(show: Show, start: [Int], other: [Int]) -> Bool {
  start.size == show.axes.size
    and other.size == show.axes.size
    and every axis, each in show.axes { each.motor.same_angle(start[axis], other[axis]) }
}

// A run is the same however the cables are wound.
pub proof fn winding_leaves_course(course: Course, show: Show, start: [Int], other: [Int]) {
  require course.is_true(show, start), are_alike(show, start, other)

  claim course.is_true(show, other)

  prove every tick: Int {
    every axis in 0..start.size {
      gone(show, course.cue, start, tick, axis) == gone(show, course.cue, other, tick, axis)
    }
  } by {
    winding_leaves_path(show, course.cue, start, other, tick, axis)
  }

  prove every tick in 1..=course.ticks {
    every lamp in 0..course.skylines.size {
      is_low(show, course.cue, start, tick, lamp) == is_low(show, course.cue, other, tick, lamp)
    }
  } by {
    winding_leaves_beam(show, course.cue, start, other, tick, lamp)
  }
}

proof fn winding_leaves_beam(
  show: Show,
  cue: Cue,
  start: [Int],
  other: [Int],
  tick: Int,
  lamp: Int,
) {
  require are_alike(show, start, other), tick >= 1

  claim is_low(show, cue, start, tick, lamp) == is_low(show, cue, other, tick, lamp)

  (move, again) = (lit_move(show, cue, start, tick), lit_move(show, cue, other, tick))
  prove every axis in 0..start.size { move.track(axis).steps_like(again.track(axis)) } by {
    winding_leaves_path(show, cue, start, other, tick - 1, axis)
    winding_leaves_path(show, cue, start, other, tick, axis)
    motor.angles_move_together(
      show.axes[axis].motor,
      start[axis],
      other[axis],
      gone(show, cue, start, tick, axis),
    )
  }

  if move.has_lamp(lamp) {
    motion.winding_leaves_shutter(move.mount(lamp), again.mount(lamp))
  }
}

proof fn winding_leaves_path(
  show: Show,
  cue: Cue,
  start: [Int],
  other: [Int],
  tick: Int,
  axis: Int,
) {
  require are_alike(show, start, other), 0 <= axis < start.size
  decreases tick

  claim gone(show, cue, start, tick, axis) == gone(show, cue, other, tick, axis)

  if tick > 0 {
    winding_leaves_path(show, cue, start, other, tick - 1, axis)
    each = show.axes[axis].motor
    motor.winding_leaves_way(
      each,
      path(show, cue, start, tick - 1)[axis],
      path(show, cue, other, tick - 1)[axis],
      nearest_step(show, cue, tick, axis) else 0,
    )
  }
}
