// Writes the motor timeline as CSV, with a row for each tick. A row has the position that each
// motor reaches by the end of that tick, and 1 for each lamp that's open throughout it.
import cores
import ./buffer { Buffer }
import ./plan { Leg }
import ./projector { Projector }
import ./ramp { Ramp }
import ./show { Show }
import ./spares { Spares }
import ./stencil { Stencil, is_plain }

// Smaller chunks make a file slower to write, and larger ones only take more memory.
const usual_chunk_bytes = 1 << 19

// Passes the text to `add` a chunk at a time, in order, while other cores print the next chunks.
pub fn write<E: Copy>(
  show: Show,
  legs: [Leg],
  add: concurrent fn([u8]) fails E,
  chunk_bytes: Size = usual_chunk_bytes,
) {
  proved require plan.is_plan(show, legs)

  add(header(show))
  total = plan.total_ticks(legs)
  row_bytes = longest_row(legs)
  chunk_ticks = max(chunk_bytes / row_bytes, 1)
  if total <= chunk_ticks {
    var only = Buffer {}
    add_rows(edit only, show, legs, 1, total)
    add(only.contents())
    return
  }

  // Each core can be printing a chunk while one is being written and another is ready.
  with Spares = spares.Pool(cores.count() + 2) {
    (_, next_tick) = cores.fold_stream(
      1,
      (edit first) => {
        if first > total { return none }
        chunk = Chunk {
          first,
          last: min(first + chunk_ticks - 1, total),
          text: try spares.wait_for_buffer(),
        }

        first = chunk.last + 1
        chunk
      },
      :in_order,
      (),
      (take chunk) => {
        chunk.text.reserve(chunk_ticks * row_bytes)
        add_rows(edit chunk.text, show, legs, chunk.first, chunk.last)
        take chunk.text
      },
      (edit _, take text) => {
        add(text.contents())
        Spares.give_back(text)
      },
    )

    if next_tick <= total { panic("only a failure cancels the wait for a buffer") }
  }
}

data Chunk { first: Int, last: Int, text: Buffer }

// Returns a length that no row exceeds. A motor is furthest from park at a cue.
fn longest_row(legs: [Leg]) -> Size {
  motors = legs[0].targets.size
  var length = "{plan.total_ticks(legs)},,jump,".size + motors
  length += legs.map(leg => leg.name().size).max() else 0
  for axis in 0..motors {
    var furthest = 0
    for leg in legs { furthest = max(furthest, leg.targets[axis].abs()) }
    length += "-{furthest},".size
  }

  length
}

fn header(show: Show) -> List<u8> {
  var text = "tick,cue,phase"
  for axis in show.axes { text.add(",{axis.name}") }
  for planet in show.planets { text.add(",{planet.name}.open") }
  (text + "\n").into_bytes()
}

// Adds the rows of any ticks, including `last`.
fn add_rows(edit out: Buffer, show: Show, legs: [Leg], first: Int, last: Int) {
  require out.size <= out.bytes.size
  proved require plan.is_plan(show, legs)

  var tick = first
  while tick <= last {
    invariant out.is_whole()

    leg = legs[plan.leg_at(legs, tick)]
    machine = plan.projector_at(show, legs, tick)
    count = min(if leg.is_hold(tick) { leg.end() } else { leg.arrival() }, last) + 1 - tick
    if leg.is_hold(tick) {
      add_hold(edit out, leg.name(), machine, tick, count)
    } else {
      add_jump(edit out, leg.name(), machine, tick, count)
    }

    tick += count
  }
}

// This and `add_jump` take the projector as it is after the first tick.
fn add_hold(edit out: Buffer, name: Str, machine: Projector, first: Int, count: Size) {
  proved require out.is_whole(), is_plain(name)
  claim out.is_whole()

  var state = concat([name, ",hold,"])
  for drive in machine.drives {
    state.extend_number(drive.position, 10)
    state.push(',')
  }

  var stencil = Stencil([Ramp { value: first }], state)
  stencil.print(edit out, count, shutters(machine))
}

// Prints a stretch at a time in which no shutter moves, so that most ticks need no geometry.
fn add_jump(edit out: Buffer, name: Str, take machine: Projector, first: Int, count: Size) {
  proved require out.is_whole(), is_plain(name)
  claim out.is_whole()

  var stencil =
    Stencil([Ramp { value: first }] + machine.drives.map(Ramp.of), concat([name, ",jump,"]))
  var left = count
  loop {
    stretch = 1 + machine.steady_ticks(left - 1)
    stencil.print(edit out, stretch, shutters(machine))
    if stretch == left { return }
    machine.advance_by(stretch)
    left -= stretch
  }
}

fn shutters(machine: Projector) -> List<u8> {
  claim is_plain(result)

  var text = List<u8>.filled(2 * machine.lamps.size, ',')
  for index, lamp in machine.lamps {
    text[2 * index] = if lamp.is_open { '1' } else { '0' }
  }

  text
}
