// Follows the sky through a run, a tick at a time.
part proofs/course

import ./aim
import ./fixed { Angle }
import ./motion { Move }
import ./motor { Position }
import ./projector { Lamp, Lighting, Projector }
import ./show { ApproachTicks, Cue, Show }
import ./winding { Sweep }

// A run's positions would fill the memory, so they're worked out again when they're played. Only
// the whole turns depend on the ticks before, and a mark at every so many ticks keeps count of
// them.
const mark_ticks = 128

// What a run does to the motors and the shutters, however the cables are wound when it begins.
pub data Course {
  cue: Cue,
  ticks: ApproachTicks,
  sweeps: List<Sweep>,
  marks: List<List<Int>>,  // Each has every motor's steps from where it began.
  // A lamp is open just while its planet is above its skyline, which is the highest that the planet
  // is in any tick when the beam doesn't clear the horizon. Going by each tick alone would make it
  // blink, since the steps come unevenly, and each takes the beam a little past the planet.
  skylines: List<Int>,
}

// Says that a tick has a sky, and that a position is on the step that's nearest to it.
pub spec fn is_on_sky(show: Show, cue: Cue, tick: Int, axis: Int, position: Int) -> Bool {
  nearest_step(show, cue, tick, axis) is some(step)
    and show.axes.get(axis) is some(each)
    and each.motor.same_angle(position, step)
}

pub spec fn nearest_step(show: Show, cue: Cue, tick: Int, axis: Int) -> Int? {
  opaque
  if 0 <= tick <= Int.max_value()
      and aim.in_run(show, cue, tick) returns angles
      and angles.get(axis) is some(angle)
      and show.axes.get(axis) is some(each) {
    each.motor.nearest_step(angle)
  } else {
    none
  }
}

// How high a lamp's planet is at a tick.
pub spec fn sky_height(show: Show, cue: Cue, tick: Int, lamp: Int) -> Int {
  opaque
  if 0 <= tick <= Int.max_value() and aim.in_run(show, cue, tick) returns angles {
    aim.heights(show, angles).get(lamp) else 0
  } else {
    0
  }
}

pub spec fn Course.lighting(self, show: Show, tick: Int) -> Lighting {
  opaque
  :only(
    range_list(0, @skylines.size).map(lamp => sky_height(show, @cue, tick, lamp) > @skylines[lamp])
  )
}

// Where the motors are after a tick, if they were at `from` before it.
pub spec fn stepped(show: Show, cue: Cue, tick: Int, from: [Int]) -> List<Int> {
  claim result.size == show.axes.size

  range_list(0, show.axes.size).map(axis => {
    show.axes[axis].motor.closest(from.get(axis) else 0, nearest_step(show, cue, tick, axis) else 0)
  })
}

// Where the motors are after any tick of a run that begins at `start`.
pub spec fn path(show: Show, cue: Cue, start: [Int], tick: Int) -> List<Int> {
  claim result.size == if tick <= 0 { start.size } else { show.axes.size }

  if tick <= 0 { start } else { stepped(show, cue, tick, path(show, cue, start, tick - 1)) }
}

// The move that a tick of such a run makes, if every lamp may open.
pub spec fn lit_move(show: Show, cue: Cue, start: [Int], tick: Int) -> Move {
  Move {
    motors: show.axes.map(axis => axis.motor),
    from: path(show, cue, start, tick - 1),
    to: path(show, cue, start, tick),
    ticks: 1,
    obliquity: show.lean,
    lighting: :lit,
  }
}

// Takes the steps that the motors begin on. Refuses a run that a motor can't keep up with.
pub fn Course.new(show: Show, cue: Cue, ticks: ApproachTicks, start: [Int]) -> Course {
  require start.size == show.axes.size
  claim if succeeds {
    identical(result.cue, cue) and result.ticks == ticks and result.is_true(show, start)
  }

  // The sky is what takes the time, so one pass gathers all that depends on it.
  var positions = copy start, marks = List<List<Int>>()
  var demands = List.filled(start.size, Demand {})
  var skylines = List.filled(show.planets.size, Int.min_value())
  motors = show.motors()
  for done in 0..ticks {
    invariant positions == path(show, cue, start, done)
    invariant marks.size == done.ceil_div(mark_ticks) and are_marks(show, cue, start, marks)
    invariant are_demands(show, cue, start, done, demands)
    invariant are_skylines(show, cue, start, done, skylines)

    if done % mark_ticks == 0 { marks.push(demands.map(demand => demand.sweep.end)) }
    angles = aim.in_run(show, cue, done + 1)
    next = step_toward(show, positions, angles)
    prove next == stepped(show, cue, done + 1, positions)
    prove every axis in 0..show.axes.size { nearest_step(show, cue, done + 1, axis) is not none }
    add_steps(edit demands, positions, next)
    lamps = projector.lamps_in_tick(motors, positions, next, show.lean)
    prove every lamp in 0..skylines.size {
      is_low(show, cue, start, done + 1, lamp) == (lamps.get(lamp)?.is_open == false)
    }

    raise_skylines(edit skylines, show, angles, lamps, proof_only(cue), proof_only(done + 1))
    positions = next
  }

  check_speeds(show, cue, demands)
  Course { cue, ticks, sweeps: demands.map(demand => demand.sweep), marks, skylines }
}

// What a run's ticks so far ask of a motor's cable, and of its speed.
data Demand { sweep: Sweep = Sweep {}, most_steps: Int = 0 }

fn add_steps(edit demands: [Demand], from: [Int], to: [Int]) {
  for axis, edit demand in demands {
    steps = to[axis] - from[axis]
    demand.sweep = demand.sweep.then(Sweep.straight(steps))
    demand.most_steps = max(demand.most_steps, steps.abs())
  }
}

fn check_speeds(show: Show, cue: Cue, demands: [Demand]) {
  for index, axis in show.axes {
    steps = demands[index].most_steps
    if steps > axis.motor.speed { fail axis.too_slow(cue, steps) }
  }
}

// Takes in a tick, given its sky's angles and the lamps as they would be if they were lit.
fn raise_skylines(
  edit skylines: [Int],
  show: Show,
  angles: [Angle],
  lamps: [Lamp],
  cue: ProofOnly<Cue>,
  tick: ProofOnly<Size>,
) {
  require skylines.size == show.planets.size, lamps.size == skylines.size
  proved require aim.in_run(show, cue, tick) returns sky and sky == angles
  claim every lamp, skyline in skylines {
    skyline >= (old skylines)[lamp]
      and (lamps[lamp].is_open or skyline >= sky_height(show, cue, tick, lamp))
  }

  if lamps.all(lamp => lamp.is_open) { return }
  heights = aim.heights(show, angles)
  for lamp, edit skyline in skylines {
    if not lamps[lamp].is_open { skyline = max(skyline, heights[lamp]) }
  }
}

// Returns where the motors are after a tick, given where they were before it and its sky's angles.
fn step_toward(show: Show, from: [Int], angles: [Angle]) -> List<Int> {
  List.filled_by(show.axes.size, axis => {
    motor = show.axes[axis].motor
    motor.shorter_way(from[axis], motor.nearest_step(angles[axis]))
  })
}

fn Course.angles_at(self, show: Show, tick: Size) -> List<Angle> {
  claim aim.in_run(show, @cue, tick) returns angles and result == angles

  aim.in_run(show, @cue, tick) catch _ { panic("the run has no collision") }
}

// Plays a tick, counted from the run's start. Each is a move of its own.
pub fn Course.play(self, edit machine: Projector, show: Show, tick: Size) {
  proved require machine.ticks_done() == machine.move.ticks

  spec from = (old machine).move.to
  claim machine.ticks_done() == 1
    and machine.move == Move {
      ..(old machine).move,
      from,
      to: stepped(show, @cue, tick, from),
      ticks: 1,
      lighting: @lighting(show, tick),
    }

  positions = machine.drives.map(drive => Int(drive.position))
  prove positions == machine.move.to
  angles = @angles_at(show, tick)
  targets = step_toward(show, positions, angles)
  prove targets == stepped(show, @cue, tick, positions)
  heights = aim.heights(show, angles)
  lighting = Lighting.only(List.filled_by(@skylines.size, lamp => heights[lamp] > @skylines[lamp]))
  prove lighting == @lighting(show, tick)
  machine.begin_move(targets.map(at => Position(at)), 1, lighting)
  machine.advance()
}

// Returns where the motors are just before a tick, given where the run begins.
pub fn Course.before(self, show: Show, tick: Int, start: [Int]) -> List<Int> {
  require 1 <= tick <= @ticks
  proved require @is_true(show, start)
  claim result == path(show, @cue, start, tick - 1)

  mark = (tick - 1) / mark_ticks
  var positions = List.filled_by(start.size, axis => start[axis] + @marks[mark][axis])
  for next in mark * mark_ticks + 1..tick {
    invariant positions == path(show, @cue, start, next - 1)

    positions = step_toward(show, positions, @angles_at(show, next))
  }

  positions
}
