// Writes the motor timeline as CSV, with a row for each tick. A row has the position that each
// motor reaches by the end of that tick, and 1 for each lamp that's open throughout it.
part proofs/timeline

import cores
import ./buffer { Buffer }
import ./course { Course, stepped }
import ./motion { Move }
import ./plan { Leg }
import ./playback
import ./projector { Projector }
import ./ramp { Ramp }
import ./rules { Script }
import ./show { Show }
import ./spares { Spares }
import ./stencil { Stencil, ended, is_plain, line, lines }

// Smaller chunks make a file slower to write, and larger ones only take more memory.
const usual_chunk_bytes = 1 << 19

// Passes the text to `add` a chunk at a time, in order, while other cores print the next chunks.
pub fn write<E: Copy>(
  show: Show,
  legs: [Leg],
  add: concurrent fn([u8]) fails E,
  chunk_bytes: Size = usual_chunk_bytes,
) {
  proved require plan.is_plan(show, legs)

  add(header(show))
  total = plan.total_ticks(legs)
  row_bytes = longest_row(legs)
  chunk_ticks = max(chunk_bytes / row_bytes, 1)
  if total <= chunk_ticks {
    var only = Buffer {}
    add_rows(edit only, show, legs, 1, total)
    add(only.contents())
    return
  }

  // Each core can be printing a chunk while one is being written and another is ready.
  with Spares = spares.Pool(cores.count() + 2) {
    (_, next_tick) = cores.fold_stream(
      1,
      (edit first) => {
        if first > total { return none }
        chunk = Chunk {
          first,
          last: min(first + chunk_ticks - 1, total),
          text: try spares.wait_for_buffer(),
        }

        first = chunk.last + 1
        chunk
      },
      :in_order,
      (),
      (take chunk) => {
        chunk.text.reserve(chunk_ticks * row_bytes)
        add_rows(edit chunk.text, show, legs, chunk.first, chunk.last)
        take chunk.text
      },
      (edit _, take text) => {
        add(text.contents())
        Spares.give_back(text)
      },
    )

    if next_tick <= total { panic("only a failure cancels the wait for a buffer") }
  }
}

data Chunk { first: Int, last: Int, text: Buffer }

// Returns a length that no row exceeds.
fn longest_row(legs: [Leg]) -> Size {
  motors = legs[0].targets.size
  var length = "{plan.total_ticks(legs)},,jump,".size + motors
  length += legs.map(leg => leg.name().size).max() else 0
  for used in plan.whole_sweeps(legs) { length += "-{max(-used.lowest, used.highest)},".size }

  length
}

fn header(show: Show) -> List<u8> {
  var text = "tick,cue,phase"
  for axis in show.axes { text.add(",{axis.name}") }
  for planet in show.planets { text.add(",{planet.name}.open") }
  (text + "\n").into_bytes()
}

// A tick's row, with the positions and shutters that rules.stet proves the rules of.
spec fn row_text(script: Script, tick: Int) -> List<u8> {
  opaque
  if script.legs.size == 0 { return [] }
  leg = script.legs[script.leg_of(tick)]
  axes = script.show.axes.size
  positions = range_list(0, axes).map(axis => script.position(axis, tick))
  are_open = range_list(0, (axes - 3) / 2).map(lamp => Int(script.is_open(lamp, tick)))
  ended(cells([tick]) + leg.name().bytes + phase_of(leg, tick) + cells(positions) + cells(are_open))
}

spec fn phase_of(leg: Leg, tick: Int) -> [u8] {
  if tick > leg.arrival() {
    ",hold,".bytes
  } else if leg.way is :run(_) {
    ",run,".bytes
  } else {
    ",jump,".bytes
  }
}

// Numbers in decimal, each with a comma after it.
spec fn cells(numbers: [Int]) -> List<u8> {
  last = numbers.last() else return []
  cells(numbers[..numbers.size - 1]) + signed_decimal(last) + [',']
}

// The rows of the ticks from `first` up to `end`.
spec fn rows_text(script: Script, first: Int, end: Int) -> List<u8> {
  decreases end - first

  if end <= first {
    []
  } else {
    rows_text(script, first, end - 1) + row_text(script, end - 1)
  }
}

// Adds the rows of any ticks, including `last`.
fn add_rows(edit out: Buffer, show: Show, legs: [Leg], first: Int, last: Int) {
  require out.size <= out.bytes.size, first <= last
  proved require plan.is_plan(show, legs)

  spec script = Script { show, legs }
  claim out.contents() == (old out).contents() + rows_text(script, first, last + 1)

  var tick = first
  while tick <= last {
    invariant out.is_whole() and out.text() == (old out).text() + rows_text(script, first, tick)

    index = plan.leg_at(legs, tick)
    leg = legs[index]
    machine = playback.projector_at(show, legs, tick)
    count = min(if leg.is_hold(tick) { leg.end() } else { leg.arrival() }, last) + 1 - tick
    proof rules.ticks_are_in_one_leg(script, index, tick)
    proof rows_join(script, first, tick, tick + count)
    if leg.is_hold(tick) {
      add_hold(edit out, leg.name(), machine, tick, count, proof_only(script))
    } else if leg.way is :run(course) {
      add_run(edit out, show, leg, course, machine, tick, count, proof_only(script))
    } else {
      add_jump(edit out, leg.name(), machine, tick, count, proof_only(script))
    }

    tick += count
  }
}

// This, `add_jump` and `add_run` take the projector as it is after the first tick.
fn add_hold(
  edit out: Buffer,
  name: Str,
  machine: Projector,
  first: Int,
  count: Size,
  script: ProofOnly<Script>,
) {
  proved require out.is_whole(),
    is_stretch(script, name, true, first, count),
    is_at(machine, script, first)
  claim out.is_whole() and out.text() == (old out).text() + rows_text(script, first, first + count)

  var state = concat([name, ",hold,"])
  add_positions(edit state, machine)
  proof machine_is_at(machine, script, first)
  var stencil = Stencil([Ramp { value: first }], state)
  tail = shutters(machine)
  prove every row in 0..count {
    line(stencil.ramps, stencil.label, tail, row) == row_text(script, first + row)
  } by {
    hold_is_line(script, name, machine, first, count, row)
  }

  proof lines_are_rows(script, stencil.ramps, stencil.label, tail, first, 0, count)
  stencil.print(edit out, count, tail)
}

// Prints a stretch at a time in which no shutter moves, so that most ticks need no geometry.
fn add_jump(
  edit out: Buffer,
  name: Str,
  take machine: Projector,
  first: Int,
  count: Size,
  script: ProofOnly<Script>,
) {
  proved require out.is_whole(),
    is_stretch(script, name, false, first, count),
    script.legs[script.leg_of(first)].way is :jump(_),
    is_at(machine, script, first)
  claim out.is_whole() and out.text() == (old out).text() + rows_text(script, first, first + count)

  var stencil =
    Stencil([Ramp { value: first }] + machine.drives.map(Ramp.of), concat([name, ",jump,"]))
  spec ramps = stencil.ramps
  spec label = stencil.label
  var left = count
  loop {
    invariant stencil.ramps == ramps
      and stencil.label == label
      and stencil.row == count - left
      and left > 0
    invariant machine.move == (old machine).move
      and machine.ticks_done() == (old machine).ticks_done() + stencil.row
    invariant out.is_whole()
      and out.text() == (old out).text() + rows_text(script, first, first + stencil.row)

    stretch = 1 + machine.steady_ticks(left - 1)
    tail = shutters(machine)
    spec done = stencil.row
    prove every row in done..done + stretch {
      line(ramps, label, tail, row) == row_text(script, first + row)
    } by {
      jump_is_line(script, name, machine, ramps, first, count, row)
    }

    proof lines_are_rows(script, ramps, label, tail, first, done, done + stretch)
    proof rows_join(script, first, first + done, first + done + stretch)
    stencil.print(edit out, stretch, tail)
    if stretch == left { return }
    machine.advance_by(stretch)
    left -= stretch
  }
}

// A run's motors keep no even pace, so each row is printed afresh.
fn add_run(
  edit out: Buffer,
  show: Show,
  leg: Leg,
  course: Course,
  take machine: Projector,
  first: Int,
  count: Size,
  script: ProofOnly<Script>,
) {
  proved require out.is_whole(),
    is_run_stretch(script, show, leg, course, first, count),
    is_at(machine, script, first)
  claim out.is_whole() and out.text() == (old out).text() + rows_text(script, first, first + count)

  for tick in first..first + count {
    invariant is_at(machine, script, max(tick - 1, first))

    if tick > first {
      proof run_ticks_join(script, show, leg, course, first, count, tick)
      course.play(edit machine, show, tick - leg.start)
    }

    proof run_is_row(script, show, leg, course, machine, first, count, tick)
    out.extend(run_row(leg.name(), machine, tick))
  }
}

fn run_row(name: Str, machine: Projector, tick: Int) -> List<u8> {
  claim result == run_text(name, machine, tick)

  var row = List<u8>()
  row.extend_number(tick, 10)
  row.push(',')
  row.extend(name)
  row.extend(",run,")
  add_positions(edit row, machine)
  row.extend(shutters(machine))
  row[row.size - 1] = '\n'
  row
}

fn add_positions(edit text: List<u8>, machine: Projector) {
  claim text == old text + cells(positions_of(machine))
  claim if is_plain(old text) { is_plain(text) }

  for drive in machine.drives {
    text.extend_number(drive.position, 10)
    text.push(',')
  }
}

fn shutters(machine: Projector) -> List<u8> {
  claim is_plain(result) and result == cells(shutters_of(machine))

  var text = List<u8>.filled(2 * machine.lamps.size, ',')
  for index, lamp in machine.lamps {
    text[2 * index] = if lamp.is_open { '1' } else { '0' }
  }

  proof flags_are_cells(text, shutters_of(machine))
  text
}
