// The plain way to make a timeline, which runs every tick in turn. The fast one has to match it.
import ./aim
import ./fixed { Angle }
import ./motor { Position }
import ./plan { Leg }
import ./projector { Lighting, Projector }
import ./show { Cue, Show }
import ./sky

// Ticks for which the projector is in one state: a single tick of a jump or a run, or the whole of
// a hold.
pub data Span { leg: read Leg, first_tick: Int, ticks: Int, is_hold: Bool }

// Runs the show, and calls `visit` with the projector's state for each span. Ticks count from 1.
pub fn play<E>(show: Show, legs: [Leg], visit: fn(Projector, Span) fails E) {
  parked = List<Position>.filled(show.axes.size, 0)
  var machine = Projector.standing(show.motors(), parked, sky.degrees(show.home.obliquity))
  for leg in legs {
    lighting: Lighting = if leg.cue is none { :dark } else { :lit }
    if leg.way is :jump(jump) and jump.ticks > 0 {
      ticks = if leg.cue?.approach is some(:timed_jump(given)) { given } else { jump.ticks }
      machine.begin_move(leg.targets, ticks, lighting)
    }

    lightings = leg.cue.map(cue => run_lightings(show, cue, machine)) else []
    for tick in leg.start + 1..=leg.arrival() {
      if leg.cue is some(cue) and cue.approach is :run(_) {
        done = tick - leg.start
        machine.begin_move(run_targets(show, cue, done, machine), 1, lightings[done - 1])
      }

      machine.advance()
      visit(machine, Span { leg, first_tick: tick, ticks: 1, is_hold: false })
    }

    // A move that goes nowhere sets the shutters for standing still.
    machine.begin_move(leg.targets, 1, lighting)
    machine.advance()
    visit(machine, Span {
      leg,
      first_tick: leg.arrival() + 1,
      ticks: leg.hold_ticks,
      is_hold: true,
    })
  }
}

// Rehearses a cue's run with every lamp lit. A lamp that's shut at some tick is then kept shut at
// each tick when its planet is no higher.
fn run_lightings(show: Show, cue: Cue, take machine: Projector) -> List<Lighting> {
  :run(run) = cue.approach else return []
  var heights = List<List<Int>>(), shut_at = List.filled(show.planets.size, List<Int>())
  for tick in 1..=run.ticks {
    machine.begin_move(run_targets(show, cue, tick, machine), 1, :lit)
    machine.advance()
    heights.push(aim.heights(show, run_angles(show, cue, tick)))
    for index, lamp in machine.lamps {
      if not lamp.is_open { shut_at[index].push(heights[tick - 1][index]) }
    }
  }

  heights.map(now => {
    Lighting.only(List.filled_by(now.size, lamp => shut_at[lamp].all(shut => shut < now[lamp])))
  })
}

fn run_angles(show: Show, cue: Cue, tick: Int) -> List<Angle> {
  aim.in_run(show, cue, tick) catch _ { panic("the run was accepted") }
}

// Of the positions that are on a tick's nearest step, each motor takes the closest, and then the
// higher.
fn run_targets(show: Show, cue: Cue, tick: Int, machine: Projector) -> List<Position> {
  angles = run_angles(show, cue, tick)
  List<Position>.filled_by(angles.size, axis => {
    (motor, from) = (machine.drives[axis].motor, machine.drives[axis].position)
    same_turn = from.floor_div(motor.turn) * motor.turn + motor.nearest_step(angles[axis])
    choices = [same_turn - motor.turn, same_turn, same_turn + motor.turn]
    choices.min_by(to => ((to - from).abs(), -to)) else panic("there are three")
  })
}

// Returns the timeline's rows, without the header.
pub fn rows(show: Show, legs: [Leg]) -> Text {
  var text = ""
  play(show, legs, (machine, span) => {
    moving = if span.leg.cue?.approach is some(:run(_)) { "run" } else { "jump" }
    var state = ",{span.leg.name()},{if span.is_hold { "hold" } else { moving }}"
    for drive in machine.drives { state.add(",{drive.position}") }
    for lamp in machine.lamps { state.add(",{Int(lamp.is_open)}") }
    for tick in span.first_tick..span.first_tick + span.ticks { text.add("{tick}{state}\n") }
  })

  text
}
