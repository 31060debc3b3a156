// The summary of a plan that a presenter would keep at the console.
import unicode
import ./plan { Leg }
import ./seconds
import ./show { Show }

pub fn cue_sheet(show: Show, legs: [Leg]) -> Text {
  ticks = plan.total_ticks(legs)
  total = "The show takes {seconds.text(ticks, show.rate)} s, or {ticks} ticks.\n"
  [cue_table(show, legs), motor_table(show, legs), total].join("\n")
}

fn cue_table(show: Show, legs: [Leg]) -> Text {
  var rows: List<List<Text>> = [
    ["cue", "date", "latitude", "jump s", "paced by", "arrives s", "hold s"],
  ]

  for leg in legs {
    rows.push([
      leg.name(),
      leg.cue.map(cue => "{cue.when}") else "",
      leg.cue.map(cue => "{cue.latitude}") else "",
      seconds.text(leg.way.ticks(), show.rate),
      match leg.way {
        :jump(jump) => match jump.paced_by {
          :slowest(axis) => show.axes[axis].name
          :setting => "(timed)"
          :nothing => "-"
        }
        :run(_) => "(run)"
      },
      seconds.text(leg.arrival(), show.rate),
      seconds.text(leg.hold_ticks, show.rate),
    ])
  }

  unicode.format_table(rows, [:left, :right, :right, :right, :left, :right, :right])
}

// Says how much of each cable the show uses, in degrees.
fn motor_table(show: Show, legs: [Leg]) -> Text {
  var rows: List<List<Text>> = [["motor", "cable", "used", "travel"]]
  for index, used in plan.whole_sweeps(legs) {
    axis = show.axes[index]
    degrees = [Int(axis.motor.low), axis.motor.high, used.lowest, used.highest, used.travel].map(
      steps => axis.motor.degrees(steps).to_fixed(1)
    )
    rows.push([axis.name, degrees[..2].join(".."), degrees[2..4].join(".."), degrees[4]])
  }

  unicode.format_table(rows, [:left, :right, :right, :right])
}
