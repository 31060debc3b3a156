// Refuses a date that's so many turns of an orbit from the epoch that rounding would spoil its sky.
import big { Integer }
import ./calendar { seconds_in_day }
import ./show { Cue, Show }
import ./sky
import ./statement { Mistake }

const most_turns = 10_000_000

fn last_second(period: F64, periods: F64 = 1.0) -> Int {
  seconds_in(8 * most_turns, period, periods)
}

// Returns the whole seconds in some eighths of a turn, for a turn of so many periods. It goes by
// the numbers' decimal digits, since in floating point ten million times 0.0003 is less than 3,000.
pub fn seconds_in(eighths: Int, period: F64, periods: F64 = 1.0) -> Int {
  var product = Integer.from_int(eighths * seconds_in_day / 8), exponent = 0
  for factor in [period, periods] {
    (digits, power) = factor.decimal_digits() else panic("a period is finite")
    product = product.mul_int(digits)
    exponent += power
  }

  scale = Integer.from_int(10).pow(exponent.abs())
  seconds = if exponent >= 0 {
    product.mul(scale)
  } else {
    product.div_rounded(scale, :floor) else panic("a power of ten isn't 0")
  }

  // No date is as far off as the largest Int.
  seconds.to_int() else Int.max_value()
}

spec fn is_within_turns(cue: Cue, period: F64, periods: F64) -> Bool {
  cue.when.seconds_from_epoch().abs() <= last_second(period, periods)
}

pub spec fn is_kept(show: Show) -> Bool {
  every cue in show.cues {
    is_within_turns(cue, show.home.orbit.period, 1.0)
      and is_within_turns(cue, show.home.orbit.period, show.home.precession)
      and every planet in show.planets {
        planet.orbit == sky.sun or is_within_turns(cue, planet.orbit.period, 1.0)
      }
  }
}

pub fn check(show: Show) {
  claim succeeds == is_kept(show)

  home = last_second(show.home.orbit.period)
  precession = last_second(show.home.orbit.period, show.home.precession)
  planets = show.planets.map(planet => last_second(planet.orbit.period))
  for cue in show.cues {
    seconds = cue.when.seconds_from_epoch().abs()
    if seconds > home { fail too_far(cue, "the home world") }
    if seconds > precession { fail too_far(cue, "the precession") }
    for index, planet in show.planets {
      if seconds > planets[index] and planet.orbit != sky.sun { fail too_far(cue, planet.name) }
    }
  }
}

fn too_far(cue: Cue, name: Str) -> Mistake {
  message = "the date is more than {most_turns} turns of {name} from 2000"
  Mistake { line: cue.line, message }
}
