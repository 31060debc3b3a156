// Follows the sky through a run, a tick at a time.
import ./aim
import ./show { Cue, RunTicks, Show }
import ./statement { Mistake }
import ./winding { Sweep }

// A run's positions would fill the memory, so they're worked out again when they're played. Only
// the whole turns depend on the ticks before, and a mark at every so many ticks keeps count of
// them.
const mark_ticks = 128

// What a run does to the motors, however they're wound when it begins.
pub data Course {
  cue: Cue,
  ticks: RunTicks,
  sweeps: List<Sweep>,
  marks: List<List<Int>>,  // Each has every motor's steps from where it began.
}

// Takes the steps that the motors begin on. Refuses a run that a motor can't keep up with.
pub fn Course.new(show: Show, cue: Cue, ticks: RunTicks, start: [Int]) -> Course {
  var positions = copy start, marks = List<List<Int>>()
  var sweeps = List.filled(start.size, Sweep {}), most_steps = List.filled(start.size, 0)
  for done in 0..ticks {
    if done % mark_ticks == 0 { marks.push(sweeps.map(sweep => sweep.end)) }
    next = follow(show, cue, done + 1, positions)
    for axis in 0..start.size {
      steps = next[axis] - positions[axis]
      sweeps[axis] = sweeps[axis].then(Sweep.straight(steps))
      most_steps[axis] = max(most_steps[axis], steps.abs())
    }

    positions = next
  }

  for index, axis in show.axes {
    (steps, speed) = (most_steps[index], axis.motor.speed)
    if steps > speed {
      message = "{axis.name} needs {steps} steps in a tick, but its speed is {speed}"
      fail Mistake { line: cue.line, message }
    }
  }

  Course { cue, ticks, sweeps, marks }
}

// Returns where the motors are after a tick, given where they were before it.
fn follow(show: Show, cue: Cue, tick: Int, from: [Int]) -> List<Int> {
  angles = aim.in_run(show, cue, tick)
  List.filled_by(show.axes.size, axis => {
    motor = show.axes[axis].motor
    motor.shorter_way(from[axis], motor.nearest_step(angles[axis]))
  })
}

// The same, for a run that has been accepted.
pub fn Course.follow(self, show: Show, tick: Int, from: [Int]) -> List<Int> {
  follow(show, @cue, tick, from) catch _ { panic("the run has no collision") }
}

// Returns where the motors are just before a tick, given where the run begins.
pub fn Course.before(self, show: Show, tick: Int, start: [Int]) -> List<Int> {
  require 1 <= tick <= @ticks

  mark = (tick - 1) / mark_ticks
  var positions = List.filled_by(start.size, axis => start[axis] + @marks[mark][axis])
  for next in mark * mark_ticks + 1..tick { positions = @follow(show, next, positions) }
  positions
}
