// Checks rule 6 for any period and date, against turns that are counted in whole numbers.
import sim
import time
import ./motors { Motors, gear }
import ./plan
import ./show { Show }
import ./statement { Mistake }

// Each period is in millionths. The planet is so far off that it's seen at its own longitude.
data World { year: Int, precession: Int, planet: Int }

// Its periods have any number of digits, though most are short enough for the limit to matter.
fn World.new() -> World {
  [year, precession, planet] = List.filled_by(3, _ => {
    1 + Sim.below(10.pow(Sim.below(sim.one_of([4, 9, 19]))))
  }) else panic("there are three")

  World { year, precession, planet }
}

// Returns the home world's, the precession's and the planet's periods, in 1e-12 days.
fn World.cycles(self) -> List<i128> {
  [i128(@year) * 1_000_000, i128(@year) * @precession, i128(@planet) * 1_000_000]
}

// Both ends of the calendar are further than this from the epoch.
const most_seconds = 31_490_000_000_000

// Returns the last whole second of ten million turns. 1e7 * 86,400 / 1e12 is 108 / 125.
fn last_second(cycle: i128) -> Int { Int(min(cycle * 108 / 125, most_seconds)) }

const finest = 1 << 24

// Its cues are on lines 9 and up, at these seconds from noon on 2000-01-01.
fn World.show(self, cues: [Int]) -> Show {
  var text = Motors(axis => gear(axis, finest, finest, (-360, 360))).then("""
    home period {@year}e-6 phase 0 precession {@precession}e-6
    sun Sol
    planet Flit radius 1e12 period {@planet}e-6

    """)

  for index, seconds in cues {
    (days, clock) = ((seconds + 43_200).floor_div(86_400), (seconds + 43_200).floor_mod(86_400))
    date = time.Date { year: 2000, month: 1, day: 1 }.plus_days(days.floor_mod(146_097))
      else panic("it's within 400 years")

    year = date.year + 400 * days.floor_div(146_097)
    text += "cue c{index} date {year}-{date.month.zero_pad(2)}-{date.day.zero_pad(2)} latitude 0"
    text += " time {time.TimeOfDay.from_ms_since_midnight(1000 * clock)}\n"
  }

  Show.parse(text)
}

// Returns what's left of a turn, after taking the whole ones away exactly. 1e12 / 86,400 is
// 312,500,000 / 27.
fn part_turn(seconds: Int, cycle: i128) -> F64 {
  (count, turn) = (i128(seconds) * 312_500_000, cycle * 27)
  F64(count % turn) / F64(turn)
}

fn World.check_sky(self, seconds: Int, leg: plan.Leg) {
  turns = @cycles().map(cycle => part_turn(seconds, cycle))
  (sun, precession, planet) = (turns[0] + 0.5, turns[1], turns[2])
  daily = F64(seconds % 86_400) / 86_400.0 + sun + precession
  for axis, angle in [0.0, daily, precession, sun, 0.0, planet, 0.0] {
    error = F64(leg.targets[axis]) / F64(finest) - angle

    // The floats' own rounding is allowed a third of a step.
    expect (error - error.round()).abs() <= (0.5 + 1.0 / 3.0) / F64(finest)
  }
}

test "a cue within ten million turns of 2000 gets its sky" (is_before: Bool) {
  world = World()
  last = world.cycles().map(last_second).min() else panic("there are three")
  seconds = sim.one_of([last, Sim.below(last + 1)]) * if is_before { -1 } else { 1 }
  world.check_sky(seconds, plan.legs_of(world.show([seconds]))[0])
}

type CueCount = Int where 1 <= it <= 3

test "any show either gets its skies, or is refused at the first cue that's further" (
  count: CueCount,
) {
  world = World()
  limits = world.cycles().map(last_second)
  cues = List.filled_by(count, _ => {
    last = sim.one_of(limits)
    sim.one_of([Sim.below(most_seconds), Sim.below(last + 1), last, last + 1]) * sim.one_of([1, -1])
  })

  show = world.show(cues)
  for index, seconds in cues {
    for cycle, name in ["the home world", "the precession", "Flit"] {
      if i128(seconds.abs()) * 125 <= world.cycles()[cycle] * 108 { continue }
      message = "the date is more than 10000000 turns of {name} from 2000"
      expect plan.legs_of(show) fails Mistake { line: 9 + index, message }
      return
    }
  }

  legs = plan.legs_of(show)
  for index, seconds in cues { world.check_sky(seconds, legs[index]) }
}
