// The plain way to make a timeline, which runs every tick in turn. The fast one has to match it.
import ./motor { Position }
import ./plan { Leg }
import ./projector { Lighting, Projector }
import ./show { Show }
import ./sky

// Ticks for which the projector is in one state: a single tick of a jump, or the whole of a hold.
pub data Span { leg: read Leg, first_tick: Int, ticks: Int, is_hold: Bool }

// Runs the show, and calls `visit` with the projector's state for each span. Ticks count from 1.
pub fn play<E>(show: Show, legs: [Leg], visit: fn(Projector, Span) fails E) {
  parked = List<Position>.filled(show.axes.size, 0)
  var machine = Projector.standing(show.motors(), parked, sky.degrees(show.home.obliquity))
  for leg in legs {
    lighting: Lighting = if leg.cue is none { :dark } else { :lit }
    if leg.jump.ticks > 0 { machine.begin_move(leg.targets, leg.jump.ticks, lighting) }
    for tick in leg.start + 1..=leg.arrival() {
      machine.advance()
      visit(machine, Span { leg, first_tick: tick, ticks: 1, is_hold: false })
    }

    // A move that goes nowhere sets the shutters for standing still.
    machine.begin_move(leg.targets, 1, lighting)
    machine.advance()
    visit(machine, Span {
      leg,
      first_tick: leg.arrival() + 1,
      ticks: leg.hold_ticks,
      is_hold: true,
    })
  }
}

// Returns the timeline's rows, without the header.
pub fn rows(show: Show, legs: [Leg]) -> Text {
  var text = ""
  play(show, legs, (machine, span) => {
    var state = ",{span.leg.name()},{if span.is_hold { "hold" } else { "jump" }}"
    for drive in machine.drives { state.add(",{drive.position}") }
    for lamp in machine.lamps { state.add(",{Int(lamp.is_open)}") }
    for tick in span.first_tick..span.first_tick + span.ticks { text.add("{tick}{state}\n") }
  })

  text
}
