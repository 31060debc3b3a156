// Plays a plan on the projector, from any tick.
import ./course { Course }
import ./motor { Position }
import ./plan { Leg, is_plan, leg_at }
import ./projector { Projector }
import ./rules { Script, run_move }
import ./show { Show }

// Returns the projector as it is after a tick, without running the ticks before it.
pub fn projector_at(show: Show, legs: [Leg], tick: Int) -> Projector {
  require tick >= 1
  proved require is_plan(show, legs)

  spec script = Script { show, legs }
  claim script.has_tick(tick) and (result.move, result.ticks_done()) == script.move_of(tick)
  claim every axis, drive in result.drives { drive.position == script.position(axis, tick) }
  claim every index, lamp in result.lamps { lamp.is_open == script.is_open(index, tick) }

  index = leg_at(legs, tick)
  leg = legs[index]
  proof rules.ticks_are_in_one_leg(script, index, tick)

  from = if leg.is_hold(tick) { leg.targets } else { leg_before(legs, index).targets }
  if leg.way is :run(course) and not leg.is_hold(tick) {
    prove course.leads(show, from, leg.targets)
    return projector_in_run(show, course, from, tick - leg.start)
  }

  // A hold is a move that goes nowhere, which sets the shutters for standing still.
  (ticks, ticks_done) = if leg.is_hold(tick) { (1, 1) } else { (leg.way.ticks(), tick - leg.start) }
  var machine = Projector.standing(show.motors(), from, show.lean)
  machine.begin_move(leg.targets, ticks, if leg.cue is none { :dark } else { :lit })
  machine.advance_by(ticks_done)
  machine
}

// The first leg starts where the last one ends, at park.
fn leg_before(legs: [Leg], index: Size) -> read Leg { legs[(index - 1).floor_mod(legs.size)] }

fn projector_in_run(show: Show, course: Course, from: [Position], tick: Int) -> Projector {
  require 1 <= tick <= course.ticks
  proved require course.is_true(show, from)
  claim result.move == run_move(show, course, from, tick) and result.ticks_done() == 1

  start = from.map(Int)
  before = course.before(show, tick, start).map(at => Position(at))
  var machine = Projector.standing(show.motors(), before, show.lean)
  course.play(edit machine, show, tick)
  machine
}
