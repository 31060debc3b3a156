// The plain way to choose a motor's turns, which tries every position at every stop. It follows
// rule 12, and takes nothing from winding.stet but the stops that it's given.
import ./motor { Motor }
import ./winding { Stop }

// The steps that a route goes from stop to stop, and the sum of its distances from park at them. A
// run's doubling back is left out, since that's the same on every route.
pub data Score { travel: Int = 0, twist: Int = 0 }

pub fn Score.plus(self, from: Int, to: Int) -> Score {
  Score { travel: @travel + (to - from).abs(), twist: @twist + to.abs() }
}

// Returns the best score of a route through the stops and back to park, or none if there's no
// route.
pub fn best_score(motor: Motor, from: Int, stops: [Stop]) -> Score? {
  if stops.is_empty() { return Score {}.plus(from, 0) }
  var scores = List<Score>()
  for to in motor.low..=motor.high {
    if may_go(motor, from, to, stops) and best_score(motor, to, stops[1..]) is some(rest) {
      scores.push(rest.plus(from, to))
    }
  }

  scores.min_by(score => (score.travel, score.twist))
}

// Says that a motor may go to this position for the first of these stops.
pub fn may_go(motor: Motor, from: Int, to: Int, stops: [Stop]) -> Bool {
  (stop, later) = (stops[0], stops[1..])
  if stop.sweep is some(sweep) {
    return to == from + sweep.end and runs_fit(motor, from, stops[..1])
  }

  (to - stop.step) % motor.turn == 0
    and motor.allows(to)
    and not passes_up_short_way(motor, from, to, later)
    and not makes_needless_turn(motor, from, to, later)
}

// A short way is at most an eighth of a turn, and has room for the runs directly after.
fn passes_up_short_way(motor: Motor, from: Int, to: Int, later: [Stop]) -> Bool {
  for near in from - motor.turn / 8..=from + motor.turn / 8 {
    if (to - near) % motor.turn == 0 and motor.allows(near) and runs_fit(motor, near, later) {
      return to != near
    }
  }

  false
}

// A whole turn is needless if the runs directly after would fit with one fewer.
fn makes_needless_turn(motor: Motor, from: Int, to: Int, later: [Stop]) -> Bool {
  (to - from).abs() >= motor.turn and runs_fit(motor, to - motor.turn * (to - from).sign(), later)
}

// Says that the runs at the start of these stops stay on the cable, if they begin at `from`.
pub fn runs_fit(motor: Motor, from: Int, stops: [Stop]) -> Bool {
  sweep = stops.first()?.sweep else return true
  motor.low <= from + sweep.lowest
    and from + sweep.highest <= motor.high
    and runs_fit(motor, from + sweep.end, stops[1..])
}
