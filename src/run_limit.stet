// Refuses a run in which a tick covers more than an eighth of a turn. The sky would seem to stand
// still or go backward, as a wheel does in a film.
import big { Integer }
import ./calendar { seconds_in_day }
import ./cycle { cycles_of, seconds_in }
import ./show { Cue, Run, Show }
import ./statement { Mistake }

pub fn check(show: Show, cue: Cue, run: Run) {
  if not can_follow(show, cue, run) {
    fail Mistake { line: cue.line, message: "the run is too quick to follow" }
  }
}

pub fn can_follow(show: Show, cue: Cue, run: Run) -> Bool {
  seconds = (cue.when.seconds_from_epoch() - run.since.seconds_from_epoch()).abs()
  8 * run.since.clock_seconds_to(cue.when, run.spin).abs() <= run.ticks * seconds_in_day
    and are_within(run.from_latitude, cue.latitude, 45 * run.ticks)
    and cycles_of(show)
      .all(cycle => 8 * seconds <= seconds_in(run.ticks, cycle.period, cycle.periods))
}

// It goes by the numbers' decimal digits, since in floating point 64.4 - 19.4 is more than 45.
fn are_within(from: F64, to: F64, degrees: Int) -> Bool {
  numbers =
    [from, to, F64(degrees)].map(number => number.decimal_digits() else panic("it's finite"))
  unit = min(min(numbers[0].1, numbers[1].1), numbers[2].1)
  whole = numbers.map(((digits, power)) => Integer.from_int(10).pow(power - unit).mul_int(digits))
  whole[0].sub(whole[1]).abs().compare(whole[2]) <= 0
}
