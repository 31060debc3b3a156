// Draws whole shows, with any gearing and up to nine lamps. Each keeps the numbers that it was
// written from, so that a test needn't trust the program's reading of them.
import sim
import ./motors { Gear }
import ./plan
import ./show { Show }

pub data Circle { radius: F64, period: F64, phase: F64, inclination: F64 = 0.0, node: F64 = 0.0 }

pub data Visit {
  name: Text,
  year: Int,
  month: Int,
  day: Int,
  minute: Int,
  latitude: F64,
  hold: Int,
  run: Lapse? = none,
  jump: Int? = none,
}

pub data Lapse { ticks: Int, spins: Bool }

pub data Drawn {
  home: Circle,
  obliquity: F64,
  precession: F64,
  planets: List<Circle>,  // The first is the sun.
  gears: List<Gear>,      // In the timeline's order.
  visits: List<Visit>,    // The cues, and then some revisits.
}

pub type Lamps = Int where 0 <= it <= 9

fn whole(low: Int, high: Int) -> Int { low + Sim.below(high - low + 1) }

// Returns a number with two decimal places.
pub fn between(low: Int, high: Int) -> F64 { F64(whole(100 * low, 100 * high)) / 100.0 }

// No motor takes more than `slowest` ticks for a turn, which limits the show's length.
pub fn Drawn.new(lamps: Lamps, slowest: Int) -> Drawn {
  var planets = List<Circle>(), names: List<Text> = ["latitude", "daily", "precession"]
  for lamp in 0..lamps {
    planets.push(if lamp == 0 { Circle { radius: 0.0, period: 1.0, phase: 0.0 } } else { planet() })
    names.extend(["p{lamp}.pan", "p{lamp}.tilt"])
  }

  var visits = List.filled_by(whole(1, 3), index => visit("c{index}"))
  for _ in 0..whole(1, 2) {
    visits.push(Visit { ..sim.one_of(visits), hold: whole(1, 3) })
  }

  Drawn {
    home: Circle { radius: between(2, 3), period: between(50, 900), phase: between(-360, 360) },
    obliquity: between(0, 180),
    precession: between(100, 30_000),
    planets,
    gears: names.map(name => gear(name, slowest)),
    visits,
  }
}

// Some of its cues and revisits are followed by runs, which its motors are quick and free enough
// for.
pub fn Drawn.with_runs(lamps: Lamps) -> Drawn {
  drawn = Drawn(lamps, slowest: 4)
  var visits = List<Visit>()
  for index, visit in drawn.visits {
    visits.push(visit)
    for _ in 0..whole(Int(index == 0), 2) {
      visits.push(run_from(visits[visits.size - 1], "r{visits.size}"))
    }
  }

  visits.push(Visit { ..visits[1], run: none })
  gears = drawn.gears.map(gear => Gear { ..gear, speed: gear.turn, low: -36_000, high: 36_000 })
  Drawn { ..drawn, gears, visits }
}

// Times most of its jumps, some with no tick to spare and some with many.
pub fn Drawn.timed(self) -> Drawn {
  legs = plan.legs_of(@show()) catch _ { panic("a drawn show is accepted") }
  var visits = copy @visits
  for index, edit visit in visits {
    if visit.run is none and Sim.below(4) < 3 {
      visit.jump = max(legs[index].way.ticks(), 1) + sim.one_of([0, 1, whole(0, 600)])
    }
  }

  Drawn { ..self, visits }
}

// No year is under 50 days, so 60 ticks are enough for any of these.
fn run_from(before: Visit, name: Str) -> Visit {
  (end, ticks) = (Visit { ..visit(name), year: before.year }, whole(60, 300))
  near = Visit { ..end, month: before.month, day: (before.day + whole(-3, 3)).clamp(1, 28) }
  sim.one_of([
    Visit { ..near, run: Lapse { ticks, spins: true } },
    Visit { ..end, run: Lapse { ticks, spins: false } },
    Visit { ..end, minute: (before.minute + 720) % 1440, run: Lapse { ticks, spins: false } },
    Visit { ..before, name, latitude: end.latitude, run: Lapse { ticks: 4, spins: true } },
  ])
}

// It keeps clear of the home world's orbit.
fn planet() -> Circle {
  Circle {
    radius: sim.one_of([0.4, 1.5, 3.5, 30.0]),
    period: between(50, 9000),
    phase: between(-360, 360),
    inclination: between(0, 180),
    node: between(-360, 360),
  }
}

// Its cable is long enough for any angle, if only just.
fn gear(name: Str, slowest: Int) -> Gear {
  turn = sim.one_of([whole(1000, 100_000), whole(12, 1000), whole(1, 1 << 24), 1 << 24])
  speed =
    turn.ceil_div(sim.one_of([slowest, slowest, whole(slowest / 4, slowest), whole(1, slowest)]))
  length = 360 + 360.ceil_div(turn) + sim.one_of([0, whole(0, 720)])
  below = whole(0, length)
  Gear { name, turn, speed, low: -below, high: length - below }
}

fn visit(name: Str) -> Visit {
  Visit {
    name,
    year: sim.one_of([whole(1900, 2100), whole(-30_000, 30_000)]),
    month: whole(1, 12),
    day: whole(1, 28),
    minute: whole(0, 24 * 60 - 1),
    latitude: between(-90, 90),
    hold: whole(1, 3),
  }
}

// `more` has any other lines, such as stars. A hold's or a jump's seconds are also its ticks.
pub fn Drawn.show(self, more: Str = "") -> Show {
  var text = "rate 1\nhome radius {@home.radius} period {@home.period} phase {@home.phase}"
  text += " obliquity {@obliquity} precession {@precession}\n"
  for lamp, orbit in @planets {
    if lamp == 0 {
      text += "sun p0\n"
    } else {
      text += "planet p{lamp} radius {orbit.radius} period {orbit.period} phase {orbit.phase}"
      text += " inclination {orbit.inclination} node {orbit.node}\n"
    }
  }

  for gear in @gears { text += gear.line() }

  for index, visit in @visits {
    jump = visit.jump.map(ticks => " jump {ticks}") else ""
    if @visits[..index].any(earlier => earlier.name == visit.name) {
      text += "revisit {visit.name}{jump} hold {visit.hold}\n"
    } else {
      text += if visit.run is some(run) {
        "run {visit.name} seconds {run.ticks} spin {if run.spins { "on" } else { "off" }}"
      } else {
        "cue {visit.name}{jump}"
      }

      text += " date {visit.year}-{visit.month.zero_pad(2)}-{visit.day.zero_pad(2)}"
      text += " time {(visit.minute / 60).zero_pad(2)}:{(visit.minute % 60).zero_pad(2)}"
      text += " latitude {visit.latitude} hold {visit.hold}\n"
    }
  }

  Show.parse(text + more)
}
