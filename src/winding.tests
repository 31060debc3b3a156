import ./plain_winding { Score, best_score, may_go, runs_fit }

fn in_degrees(low: Position, high: Position) -> Motor { Motor(360, 1, low, high) }

fn jumps(motor: Motor, steps: [Position]) -> List<Position> {
  route(motor, steps.map(step => Stop { step }))
}

test "a route takes the short way across the end of a turn" {
  expect jumps(in_degrees(-270, 270), [10, 350, 20]) == [10, -10, 20]
}

test "a route unwinds when the cable would run out" {
  expect jumps(in_degrees(-180, 180), [170, 190]) == [170, -170]
}

test "a route starts the long way round if that saves unwinding later" {
  expect jumps(in_degrees(-270, 270), [170, 280, 170, 280]) == [-190, -80, -190, -80]
}

test "of two equally long routes, the one that twists the cable less is taken" {
  expect jumps(in_degrees(-720, 720), [120, 240]) == [120, -120]
}

test "a cue that the cable can't reach is named" {
  expect jumps(in_degrees(-90, 90), [90, 270, 91]) fails OutOfReach { cue: 2 }
}

expect jumps(in_degrees(0, 0), []).is_empty()
expect jumps(in_degrees(-720, 720), [30, 30, 30]) == [30, 30, 30]

// A run that goes straight, after a stop at this step.
fn straight(from: Int, end: Int) -> Stop {
  Stop { step: (from + end).floor_mod(360), sweep: Frozen.of(Sweep.straight(end)) }
}

test "the jump before a run makes the whole turns that it needs, and no other jump does" {
  stops = [Stop { step: 20 }, Stop { step: 10 }, straight(10, 1400), Stop { step: 340 }]
  expect route(in_degrees(-720, 720), stops) == [20, -710, 690, 700]
}

test "a run needs cable for its furthest point, and not just for its end" {
  stops = [Stop { step: 170 }, Stop { step: 170, sweep: Frozen.of(Sweep { highest: 101 }) }]
  expect route(in_degrees(-270, 271), stops) == [170, 170]
  expect route(in_degrees(-270, 270), stops) == [-190, -190]
}

test "runs in a row share one winding, and the first that it can't last for is named" {
  stops = [Stop { step: 0 }, straight(0, 200), straight(200, 200), straight(40, 300)]
  expect route(in_degrees(-360, 340), stops) == [-360, -160, 40, 340]
  expect route(in_degrees(-360, 339), stops) fails OutOfReach { cue: 3 }
  expect route(in_degrees(-359, 339), stops) fails OutOfReach { cue: 2 }
}

test "a cable that a run has wound stays wound, though unwinding would cost no travel" {
  stops = [Stop { step: 0 }, straight(0, 1090), Stop { step: 5 }, Stop { step: 5 }]
  expect route(in_degrees(0, 1440), stops) == [0, 1090, 1085, 1085]
}

test "a short way is passed up if the cable has no room for it, or for the runs directly after" {
  expect jumps(in_degrees(-360, 29), [30]) == [-330]
  stops = [Stop { step: 30 }, straight(30, 100), straight(130, 100)]
  expect route(in_degrees(-360, 230), stops) == [30, 130, 230]
  expect route(in_degrees(-360, 229), stops) == [-330, -230, -130]
}

type Reach = Int where 0 <= it <= 20
type Tenth = Int where 0 <= it < 10
type FewCues = List<Tenth> where it.size <= 6

// Checks that the route keeps the rules and scores as well as the search's best, or else that it's
// refused at the first stop that the search can't get to.
fn check_route(motor: Motor, stops: [Stop]) {
  positions = route(motor, stops) catch OutOfReach { cue } {
    expect best_score(motor, 0, stops[..cue]) is not none
    expect best_score(motor, 0, stops[..=cue]) is none
    return
  }

  var score = Score {}, from = 0
  for cue, to in positions {
    expect may_go(motor, from, to, stops[cue..])
    if stops[cue].sweep is none and stops.get(cue + 1)?.sweep is none {
      expect (to - from).abs() < motor.turn
    }

    score = score.plus(from, to)
    from = to
  }

  expect score.plus(from, 0) == best_score(motor, 0, stops)
}

test "no route travels less, or as little while it stays nearer to park" (
  below: Reach,
  above: Reach,
  cues: FewCues,
) {
  check_route(Motor(10, 1, -below, above), cues.map(step => Stop { step }))
}

// Coarse gears give the most ties.
test "no equally short route stays nearer to park, in any four cues on coarse gears" {
  for turn in 2..=6 {
    for (low, high) in [(-2 * turn, 2 * turn), (-turn, turn), (-1, 2 * turn), (-2 * turn, 1)] {
      for number in 0..turn.pow(4) {
        check_route(
          Motor(turn, 1, low, high),
          List.filled_by(4, cue => Stop { step: number / turn.pow(cue) % turn }),
        )
      }
    }
  }
}

type DrawnStop = jump(Tenth) | run(out: Reach, back: Reach, is_up: Bool)
type DrawnStops = List<DrawnStop> where it.size <= 6

fn stops_of(first: Tenth, drawn: DrawnStops) -> List<Stop> {
  var stops: List<Stop> = [Stop { step: first }]
  for each in drawn {
    stops.push(match each {
      :jump(step) => Stop { step }
      :run(out, back, is_up) => {
        sign = if is_up { 1 } else { -1 }
        sweep = Sweep.straight(sign * out).then(Sweep.straight(-sign * back))
        Stop {
          step: (stops[stops.size - 1].step + sweep.end).floor_mod(10),
          sweep: Frozen.of(sweep),
        }
      }
    })
  }

  stops
}

test "with runs, no route scores better, or gets further before it's refused" (
  below: Reach,
  above: Reach,
  first: Tenth,
  drawn: DrawnStops,
) {
  check_route(Motor(10, 1, -below, above), stops_of(first, drawn))
}

test "a jump only makes a whole turn if the runs after it wouldn't fit with one fewer" (
  below: Reach,
  above: Reach,
  first: Tenth,
  drawn: DrawnStops,
) {
  (motor, stops) = (Motor(10, 1, -below, above), stops_of(first, drawn))
  positions = route(motor, stops) catch OutOfReach { .. } { return }
  var from = 0
  for cue, to in positions {
    if stops[cue].sweep is none and (to - from).abs() >= 10 {
      expect not runs_fit(motor, to - 10 * (to - from).sign(), stops[cue + 1..])
    }

    from = to
  }
}
