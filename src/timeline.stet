// Writes the motor timeline as CSV, with a row for each tick. A row has the position that each
// motor reaches by the end of that tick, and 1 for each lamp that's open throughout it.
import ./plan { Leg }
import ./projector { Projector }
import ./show { Show }

const chunk_bytes = 1 << 16

// Passes the text to `add` a piece at a time, so a long show needs no more memory than a short one.
pub fn write<E>(show: Show, legs: [Leg], add: fn([u8]) fails E) {
  var output = header(show), state = List<u8>()
  plan.play(show, legs, (machine, span) => {
    // The rows of a hold only differ in their tick, so the rest is formatted once.
    state.clear()
    add_state(edit state, machine, span)
    for tick in span.first_tick..span.first_tick + span.ticks {
      output.extend_number(tick, 10)
      output.extend(state)
      if output.size >= chunk_bytes {
        add(output)
        output.clear()
      }
    }
  })

  add(output)
}

fn header(show: Show) -> List<u8> {
  var text = "tick,cue,phase"
  for axis in show.axes { text.add(",{axis.name}") }
  for planet in show.planets { text.add(",{planet.name}.open") }
  (text + "\n").into_bytes()
}

fn add_state(edit row: List<u8>, machine: Projector, span: plan.Span) {
  row.push(',')
  row.extend(span.leg.name())
  row.extend(if span.is_hold { ",hold" } else { ",jump" })
  for drive in machine.drives {
    row.push(',')
    row.extend_number(drive.position, 10)
  }

  for lamp in machine.lamps {
    row.extend(if lamp.is_open { ",1" } else { ",0" })
  }

  row.push('\n')
}
