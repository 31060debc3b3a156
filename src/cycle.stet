// What goes round in a show's sky, and how long it takes. The limits on dates and on runs both
// count these turns.
import big { Integer }
import ./calendar { seconds_in_day }
import ./show { Show }
import ./sky

// A turn takes so many periods, of so many days each. They aren't multiplied, since that would
// round.
pub data Cycle { name: Str, period: F64, periods: F64 = 1.0 }

pub spec fn Cycle.takes(self, period: F64, periods: F64) -> Bool {
  identical(@period, period) and identical(@periods, periods)
}

// A message names the first that's too fast, so the order matters. The sun has no orbit to count.
pub fn cycles_of(show: Show) -> List<Cycle> {
  claim result.size >= 2
    and result[0].takes(show.home.orbit.period, 1.0)
    and result[1].takes(show.home.orbit.period, show.home.precession)
  claim every planet in show.planets {
    planet.orbit == sky.sun or any cycle in result { cycle.takes(planet.orbit.period, 1.0) }
  }

  claim every index in 2..result.size {
    any planet in show.planets {
      planet.orbit != sky.sun and result[index].takes(planet.orbit.period, 1.0)
    }
  }

  year = show.home.orbit.period
  var cycles: List<Cycle> = [
    Cycle { name: "the home world", period: year },
    Cycle { name: "the precession", period: year, periods: show.home.precession },
  ]

  for planet in show.planets {
    if planet.orbit != sky.sun {
      cycles.push(Cycle { name: planet.name, period: planet.orbit.period })
    }
  }

  cycles
}

// Returns the whole seconds in some turns. It goes by the numbers' decimal digits, since in
// floating point ten million times 0.0003 is less than 3,000.
pub fn seconds_in(turns: Int, period: F64, periods: F64) -> Int {
  var product = Integer.from_int(turns * seconds_in_day), exponent = 0
  for factor in [period, periods] {
    (digits, power) = factor.decimal_digits() else panic("a period is finite")
    product = product.mul_int(digits)
    exponent += power
  }

  scale = Integer.from_int(10).pow(exponent.abs())
  seconds = if exponent >= 0 {
    product.mul(scale)
  } else {
    product.div_rounded(scale, :floor) else panic("a power of ten isn't 0")
  }

  // No date is as far off as the largest Int.
  seconds.to_int() else Int.max_value()
}
