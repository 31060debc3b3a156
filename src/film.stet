// Chooses the ticks of a show that get a picture, and names their files.
import ./picture { Easel, Painter }
import ./plan { Leg }
import ./show { Show }

// Ticks that share one picture: a single tick of a jump, or some of a hold.
data Shot { first_tick: Int, last_tick: Int, interval: Int }

// Returns the first shot after a tick. There's one for each cue, or else for every so many ticks.
fn shot_after(legs: [Leg], interval: Int?, tick: Int) -> Shot? {
  step = interval else {
    next = try legs[legs.partition_point(leg => leg.arrival() < tick)..].first()
    if next.cue is none { return none }
    return Shot { first_tick: next.arrival() + 1, last_tick: next.arrival() + 1, interval: 1 }
  }

  first_tick = (tick / step + 1) * step
  leg = try legs.get(plan.leg_at(legs, first_tick))
  last_tick = if leg.is_hold(first_tick) { leg.end().round_down(step) } else { first_tick }
  Shot { first_tick, last_tick, interval: step }
}

// Calls `save` with a file name and a PNG for each tick that gets one. The names begin with the
// tick, so they sort in the order of the show.
pub fn each_picture<E>(show: Show, legs: [Leg], interval: Int?, save: fn(Str, [u8]) fails E) {
  painter = Painter(show)
  digits = "{plan.total_ticks(legs)}".size
  var easel = Easel(), done = 0
  while shot_after(legs, interval, done) is some(shot) {
    leg = legs[plan.leg_at(legs, shot.first_tick)]
    machine = plan.projector_at(show, legs, shot.first_tick)
    painter.paint(edit easel, machine, leg, leg.is_hold(shot.first_tick))
    for tick in shot.first_tick..=shot.last_tick by shot.interval {
      save("{tick.zero_pad(digits)}-{leg.name()}.png", easel.png())
    }

    done = shot.last_tick
  }
}
