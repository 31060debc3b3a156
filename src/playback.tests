import ./helpers { DrawnCues, DrawnMotor, drawn_show }
import ./plain_timeline { play }

test "any tick is the same as in playing the whole show" (
  motors: [DrawnMotor; 5],
  cues: DrawnCues,
) {
  show = drawn_show(motors, cues)
  legs = plan.legs_of(show)
  play(show, legs, (machine, span) => {
    for tick in [span.first_tick, span.first_tick + span.ticks - 1] {
      found = projector_at(show, legs, tick)
      expect found.drives == machine.drives and found.lamps == machine.lamps
      expect found.compass() == machine.compass()
    }
  })
}
