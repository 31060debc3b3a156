// Writes the motor timeline as CSV, with a row for each tick. A row has the position that each
// motor reaches by the end of that tick, and 1 for each lamp that's open throughout it.
import ./buffer { Buffer }
import ./plan { Leg }
import ./projector { Projector }
import ./ramp { Ramp }
import ./show { Show }
import ./stencil { Stencil }

const chunk_ticks = 1000

// Passes the text to `add` a piece at a time, so a long show needs no more memory than a short one.
pub fn write<E>(show: Show, legs: [Leg], add: fn([u8]) fails E) {
  add(header(show))
  total = plan.total_ticks(legs)
  var chunk = Buffer {}
  for first in 0..=total by chunk_ticks {
    chunk.size = 0
    add_rows(edit chunk, show, legs, max(first, 1), min(first + chunk_ticks - 1, total))
    add(chunk.contents())
  }
}

fn header(show: Show) -> List<u8> {
  var text = "tick,cue,phase"
  for axis in show.axes { text.add(",{axis.name}") }
  for planet in show.planets { text.add(",{planet.name}.open") }
  (text + "\n").into_bytes()
}

// Adds the rows of any ticks, including `last`.
fn add_rows(edit out: Buffer, show: Show, legs: [Leg], first: Int, last: Int) {
  var tick = first
  while tick <= last {
    leg = legs[plan.leg_at(legs, tick)]
    machine = plan.projector_at(show, legs, tick)
    count = min(if leg.is_hold(tick) { leg.end() } else { leg.arrival() }, last) + 1 - tick
    if leg.is_hold(tick) {
      add_hold(edit out, leg.name(), machine, tick, count)
    } else {
      add_jump(edit out, leg.name(), machine, tick, count)
    }

    tick += count
  }
}

// This and `add_jump` take the projector as it is after the first tick.
fn add_hold(edit out: Buffer, name: Str, machine: Projector, first: Int, count: Size) {
  var state = concat([name, ",hold,"])
  for drive in machine.drives {
    state.extend_number(drive.position, 10)
    state.push(',')
  }

  var stencil = Stencil([Ramp { value: first }], state)
  stencil.print(edit out, count, shutters(machine))
}

// Prints a stretch at a time in which no shutter moves, so that most ticks need no geometry.
fn add_jump(edit out: Buffer, name: Str, take machine: Projector, first: Int, count: Size) {
  var stencil =
    Stencil([Ramp { value: first }] + machine.drives.map(Ramp.of), concat([name, ",jump,"]))
  var left = count
  loop {
    stretch = 1 + machine.steady_ticks(left - 1)
    stencil.print(edit out, stretch, shutters(machine))
    if stretch == left { return }
    machine.advance_by(stretch)
    left -= stretch
  }
}

fn shutters(machine: Projector) -> List<u8> {
  var text = List<u8>.filled(2 * machine.lamps.size, ',')
  for index, lamp in machine.lamps {
    text[2 * index] = if lamp.is_open { '1' } else { '0' }
  }

  text
}
