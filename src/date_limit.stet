// Refuses a date that's so many turns of an orbit from the epoch that rounding would spoil its sky.
import ./cycle { cycles_of, seconds_in }
import ./show { Cue, Show }
import ./sky
import ./statement { Mistake }

const most_turns = 10_000_000

// Returns how many seconds from the epoch a date may be, for a turn of so many periods.
fn last_second(period: F64, periods: F64) -> Int { seconds_in(most_turns, period, periods) }

spec fn is_within_turns(cue: Cue, period: F64, periods: F64) -> Bool {
  cue.when.seconds_from_epoch().abs() <= last_second(period, periods)
}

pub spec fn is_kept(show: Show) -> Bool {
  every cue in show.cues {
    is_within_turns(cue, show.home.orbit.period, 1.0)
      and is_within_turns(cue, show.home.orbit.period, show.home.precession)
      and every planet in show.planets {
        planet.orbit == sky.sun or is_within_turns(cue, planet.orbit.period, 1.0)
      }
  }
}

pub fn check(show: Show) {
  claim succeeds == is_kept(show)

  cycles = cycles_of(show)
  last_seconds = cycles.map(cycle => last_second(cycle.period, cycle.periods))
  for cue in show.cues {
    seconds = cue.when.seconds_from_epoch().abs()
    for index, cycle in cycles {
      if seconds > last_seconds[index] { fail too_far(cue, cycle.name) }
    }
  }
}

fn too_far(cue: Cue, name: Str) -> Mistake {
  message = "the date is more than {most_turns} turns of {name} from 2000"
  Mistake { line: cue.line, message }
}
