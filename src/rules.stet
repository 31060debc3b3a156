// Says where each motor and shutter is at each tick of a planned show, and proves the rules of
// NOTES.md for that. The projector and the timeline claim to follow it. None of it is built.
import ./course { Course }
import ./drive
import ./horizon { Pose, in_full, rounding_margin }
import ./motion { Move }
import ./motor { Position }
import ./plan { Leg, is_plan, motors_of }
import ./show { Cue, Show }

pub spec data Script { show: Show, legs: List<Leg> }

pub spec fn Script.is_planned(self) -> Bool { is_plan(@show, @legs) }

pub spec fn Script.has_tick(self, tick: Int) -> Bool {
  @is_planned() and 1 <= tick <= @legs[@legs.size - 1].end()
}

pub spec fn Script.has_axis(self, axis: Int) -> Bool { 0 <= axis < @show.axes.size }

pub spec fn Script.has_lamp(self, lamp: Int) -> Bool { lamp >= 0 and @has_axis(4 + 2 * lamp) }

// The index of the leg that a tick is in.
pub spec fn Script.leg_of(self, tick: Int) -> Int {
  claim @legs.size == 0 or 0 <= result < @legs.size

  @legs.find_where(leg => tick <= leg.end()) else @legs.size - 1
}

// Where the motors are as a leg begins. The first begins where the last one ends, at park.
pub spec fn Script.positions_before(self, index: Int) -> List<Position> {
  require 0 <= index < @legs.size

  @legs[if index == 0 { @legs.size - 1 } else { index - 1 }].targets
}

// The move that a tick is in, and how many of its ticks are then done. Each tick of a hold is a
// move that goes nowhere, and each tick of a run is a move of its own.
pub spec fn Script.move_of(self, tick: Int) -> (Move, Int) {
  require @legs.size > 0

  index = @leg_of(tick)
  leg = @legs[index]
  hold = Move {
    motors: motors_of(@show),
    from: leg.targets,
    to: leg.targets,
    ticks: 1,
    obliquity: @show.lean,
    lighting: if leg.cue is none { :dark } else { :lit },
  }

  if tick > leg.start + leg.way.ticks() { return (hold, 1) }
  from = @positions_before(index)
  if leg.way is :run(run) { return (run_move(@show, run, from, tick - leg.start), 1) }

  (Move { ..hold, from, ticks: leg.way.ticks() }, tick - leg.start)
}

pub spec fn run_move(show: Show, run: Course, start: [Int], tick: Int) -> Move {
  Move { ..course.lit_move(show, run.cue, start, tick), lighting: run.lighting(show, tick) }
}

// A motor's position at the end of a tick. It's parked before the first.
pub spec fn Script.position(self, axis: Int, tick: Int) -> Int {
  if tick < 1 or @legs.size == 0 { return 0 }
  (move, done) = @move_of(tick)
  if move.has_axis(axis) { move.track(axis).position(done) } else { 0 }
}

pub spec fn Script.is_open(self, lamp: Int, tick: Int) -> Bool {
  if @legs.size == 0 { return false }
  (move, done) = @move_of(tick)
  move.has_lamp(lamp) and move.is_open(lamp, done)
}

// Rules 1 and 2. No motor exceeds its speed, or passes an end of its cable.
pub proof fn motors_keep_their_limits(script: Script, axis: Int, tick: Int) {
  require script.has_tick(tick), script.has_axis(axis)

  spec motor = script.show.axes[axis].motor
  claim (script.position(axis, tick) - script.position(axis, tick - 1)).abs() <= motor.speed
  claim motor.low <= script.position(axis, tick) <= motor.high

  (move, done) = script.move_of(tick)
  ticks_join(script, axis, tick)
  drive.pace_is_even(move.from[axis], move.to[axis], move.ticks, done - 1, done)
  move_keeps_limits(script, axis, tick)
}

// Says that an axis passes an angle during a tick.
pub spec fn Script.passes(self, axis: Int, tick: Int, angle: Int) -> Bool {
  @has_axis(axis)
    and @show.axes[axis].motor.passes(@position(axis, tick - 1), @position(axis, tick), angle)
}

// Says that a lamp may point this way during a tick, in whatever order its five motors step.
pub spec fn Script.may_point(self, lamp: Int, tick: Int, pose: Pose) -> Bool {
  @passes(0, tick, pose.latitude)
    and @passes(1, tick, pose.daily)
    and @passes(2, tick, pose.precession)
    and @passes(3 + 2 * lamp, tick, pose.pan)
    and @passes(4 + 2 * lamp, tick, pose.tilt)
    and pose.obliquity == @show.lean
}

// The next two proofs take their limits from the projector's own margin. This holds them to the 1.5
// and 7 seconds of arc that README.md gives. A second of arc is 5,205.66 in fixed point.
claim 2 * (rounding_margin / 2) >= 3 * 5206 and 2 * rounding_margin <= 7 * 5205

// Rule 3. An open lamp points above the horizon for the whole of its tick, with half of the margin
// left for the error in the table's sines.
pub proof fn open_lamps_are_above_horizon(script: Script, lamp: Int, tick: Int, pose: Pose) {
  require script.has_tick(tick), script.has_lamp(lamp), script.may_point(lamp, tick, pose)

  claim if script.is_open(lamp, tick) { pose.textbook_height() > in_full(rounding_margin / 2) }

  (move, done) = script.move_of(tick)
  lamp_ticks_join(script, lamp, tick, pose)
  motion.keeps_near_its_height(move.mount(lamp), move.ticks, done, pose)
}

// The other way round, a lamp that's twice the margin up in a cue's hold is open.
pub proof fn risen_lamps_are_open(script: Script, lamp: Int, tick: Int, pose: Pose) {
  require script.held_cue(tick) is not none,
    script.has_lamp(lamp),
    script.may_point(lamp, tick, pose)

  claim if pose.textbook_height() > in_full(2 * rounding_margin) { script.is_open(lamp, tick) }

  mount = script.move_of(tick).0.mount(lamp)
  lamp_ticks_join(script, lamp, tick, pose)
  prove mount.swing() == 0
  motion.keeps_near_its_height(mount, 1, 1, pose)
}

// A show ends with every motor parked and every lamp shut.
pub proof fn ends_parked(script: Script, axis: Int, lamp: Int) {
  require script.is_planned(), script.has_axis(axis)

  spec last = script.legs[script.legs.size - 1].end()
  claim script.position(axis, last) == 0 and not script.is_open(lamp, last)

  ticks_are_in_one_leg(script, script.legs.size - 1, last)
}

// Rule 4. In a jump each motor is within a step of an even pace, which brings it to its target on
// the last tick. It stands still for the hold, after a run too. `is_plan` says that the jump
// couldn't be shorter, unless it's timed.
pub proof fn motors_keep_pace(script: Script, index: Int, axis: Int, tick: Int) {
  require script.is_planned(), script.has_axis(axis), 0 <= index < script.legs.size
  require script.legs[index].has(tick)
  require script.legs[index].way is :jump(_) or script.legs[index].is_hold(tick)

  spec leg = script.legs[index]
  spec from = script.position(axis, leg.start)
  spec done = tick - leg.start
  claim if done >= leg.way.ticks() {
    script.position(axis, tick) == leg.targets[axis]
  } else {
    (
      (script.position(axis, tick) - from) * leg.way.ticks() - (leg.targets[axis] - from) * done
    ).abs() < leg.way.ticks()
  }

  ticks_are_in_one_leg(script, index, tick)
  ticks_are_in_one_leg(script, index, leg.start + 1)
  ticks_join(script, axis, leg.start + 1)
  if done < leg.way.ticks() {
    drive.pace_is_within_a_step(from, leg.targets[axis], leg.way.ticks(), done)
  }
}

// Rule 5. In the holds of a cue and its revisit, each motor is on the same step of its turn, and
// each shutter is the same, however the cables are wound.
pub proof fn revisits_are_exact(script: Script, tick: Int, other: Int) {
  require script.show.has_one_sky_per_name(), plan.shows_its_cues(script.show, script.legs)
  require script.held_cue(tick) is some(cue)
    and script.held_cue(other) is some(revisit)
    and cue.name == revisit.name

  claim every axis, each in script.show.axes {
    script.position(axis, tick).floor_mod(each.motor.turn)
      == script.position(axis, other).floor_mod(each.motor.turn)
  }

  claim every lamp: Size {
    if script.has_lamp(lamp) { script.is_open(lamp, tick) == script.is_open(lamp, other) }
  }

  (first, second) = (script.leg_of(tick), script.leg_of(other))
  (move, again) = (script.move_of(tick).0, script.move_of(other).0)
  prove script.show.cues[first].has_sky_of(script.show.cues[second])
  prove every axis in 0..move.motors.size { move.track(axis).steps_like(again.track(axis)) }
  prove every lamp: Size {
    if script.has_lamp(lamp) { script.is_open(lamp, tick) == script.is_open(lamp, other) }
  } by {
    motion.winding_leaves_shutter(move.mount(lamp), again.mount(lamp))
  }
}

// Rule 10. A run takes its cue's ticks. At each, a motor is on the step that's nearest to that
// tick's sky, and has gone there the shorter way round, or the positive way on a tie.
pub proof fn runs_follow_the_sky(script: Script, index: Int, axis: Int, done: Int) {
  require script.is_planned(), script.has_axis(axis), 0 <= index < script.show.cues.size
  require script.show.cues[index].approach is :run(run) and 1 <= done <= run.ticks

  spec tick = script.legs[index].start + done
  spec steps = script.position(axis, tick) - script.position(axis, tick - 1)
  spec motor = script.show.axes[axis].motor
  claim script.legs[index].way is :run(_)
    and (script.show.cues[index].approach is :run(given)
      and given.ticks == script.legs[index].way.ticks())
  claim course.is_on_sky(
    script.show,
    script.show.cues[index],
    done,
    axis,
    script.position(axis, tick),
  )
  claim -motor.turn < 2 * steps <= motor.turn

  ticks_are_in_one_leg(script, index, tick)
  ticks_join(script, axis, tick)
  run_tick_is_sound(script, index, axis, done)
}

// Rule 4 too. A timed jump takes just its cue's ticks. After the last of them, each motor is where
// it stays for the hold.
pub proof fn timed_jumps_take_their_time(script: Script, index: Int, axis: Int, ticks: Int) {
  require script.is_planned(), script.has_axis(axis), 0 <= index < script.show.cues.size
  require script.show.cues[index].approach is :timed_jump(given) and ticks == given

  spec leg = script.legs[index]
  claim leg.way is :jump(_) and leg.arrival() == leg.start + ticks
  claim script.position(axis, leg.start + ticks) == leg.targets[axis]

  motors_keep_pace(script, index, axis, leg.start + ticks)
}

// Rule 13. A lamp that's open at one tick of a run is open at every other at which its planet is as
// high. So it never opens while the planet sinks, or shuts while it rises.
pub proof fn lamps_never_blink(script: Script, index: Int, lamp: Int, done: Int, other: Int) {
  require script.is_planned(), script.has_lamp(lamp), 0 <= index < script.show.cues.size
  require script.show.cues[index].approach is :run(run)
    and 1 <= done <= run.ticks
    and 1 <= other <= run.ticks

  spec cue = script.show.cues[index]
  spec start = script.legs[index].start
  claim if script.is_open(lamp, start + done)
      and course.sky_height(script.show, cue, other, lamp)
        >= course.sky_height(script.show, cue, done, lamp) {
    script.is_open(lamp, start + other)
  }

  ticks_are_in_one_leg(script, index, start + done)
  ticks_are_in_one_leg(script, index, start + other)
  ticks_join(script, 4 + 2 * lamp, start + other)
  leg = script.legs[index]
  from = script.positions_before(index)
  if leg.way is :run(run) {
    course.lit_beams_are_clear(run, script.show, from, leg.targets, other, lamp)
  }
}

// The cue whose hold a tick is in.
pub spec fn Script.held_cue(self, tick: Int) -> Cue? {
  if not @has_tick(tick) { return none }
  leg = @legs[@leg_of(tick)]
  if tick > leg.arrival() { leg.cue } else { none }
}

// Each tick begins where the one before it ended.
proof fn ticks_join(script: Script, axis: Int, tick: Int) {
  require script.has_tick(tick), script.has_axis(axis)

  spec move = script.move_of(tick).0
  spec done = script.move_of(tick).1
  claim move.has_axis(axis)
    and move.motors[axis] == script.show.axes[axis].motor
    and 1 <= done <= move.ticks
  claim script.position(axis, tick - 1) == move.track(axis).position(done - 1)

  index = script.leg_of(tick)
  leg = script.legs[index]
  ticks_are_in_one_leg(script, index, tick)
  if leg.way is :run(run) {
    run_tick_is_sound(script, index, axis, min(tick - leg.start, run.ticks))
  }

  from = script.positions_before(index)
  prove leg.follows(script.show, from, leg.start)
  prove move.track(axis).position(0) == move.from[axis]
  if tick > leg.start + 1 {
    ticks_are_in_one_leg(script, index, tick - 1)
  } else {
    prove move.from[axis] == from[axis] and done == 1
    if index > 0 { ticks_are_in_one_leg(script, index - 1, tick - 1) }
    prove script.position(axis, tick - 1) == from[axis]
  }
}

proof fn move_keeps_limits(script: Script, axis: Int, tick: Int) {
  require script.has_tick(tick), script.has_axis(axis)

  spec move = script.move_of(tick).0
  spec motor = script.show.axes[axis].motor
  claim move.has_axis(axis) and (move.to[axis] - move.from[axis]).abs() <= move.ticks * motor.speed
  claim motor.low <= move.from[axis] <= motor.high and motor.low <= move.to[axis] <= motor.high

  index = script.leg_of(tick)
  leg = script.legs[index]
  ticks_join(script, axis, tick)
  if leg.way is :run(_) and not leg.is_hold(tick) {
    run_tick_is_sound(script, index, axis, tick - leg.start)
  }
}

proof fn run_tick_is_sound(script: Script, index: Int, axis: Int, done: Int) {
  require script.is_planned(), script.has_axis(axis), 0 <= index < script.legs.size
  require script.legs[index].way is :run(_), 1 <= done <= script.legs[index].way.ticks()

  spec leg = script.legs[index]
  spec from = script.positions_before(index)
  claim leg.way is :run(run) and run.is_sound(script.show, from, leg.targets, done, axis)

  if leg.way is :run(run) {
    course.tick_is_sound(run, script.show, from, leg.targets, done, axis)
  }
}

proof fn lamp_ticks_join(script: Script, lamp: Int, tick: Int, pose: Pose) {
  require script.has_tick(tick), script.has_lamp(lamp), script.may_point(lamp, tick, pose)

  spec move = script.move_of(tick).0
  spec done = script.move_of(tick).1
  claim move.has_lamp(lamp) and 1 <= done <= move.ticks and move.mount(lamp).passes(done, pose)

  ticks_join(script, 0, tick)
  ticks_join(script, 1, tick)
  ticks_join(script, 2, tick)
  ticks_join(script, 3 + 2 * lamp, tick)
  ticks_join(script, 4 + 2 * lamp, tick)
}

pub proof fn ticks_are_in_one_leg(script: Script, index: Int, tick: Int) {
  require script.is_planned(), 0 <= index < script.legs.size, script.legs[index].has(tick)

  claim script.has_tick(tick) and script.leg_of(tick) == index

  legs = script.legs
  prove every earlier in 0..index { legs[earlier].end() <= legs[index].start }

  legs_are_in_order(script, index, legs.size - 1)
}

proof fn legs_are_in_order(script: Script, earlier: Int, later: Int) {
  require script.is_planned(), 0 <= earlier <= later < script.legs.size
  decreases later

  claim earlier == later or script.legs[earlier].end() <= script.legs[later].start

  if earlier < later { legs_are_in_order(script, earlier, later - 1) }
}
