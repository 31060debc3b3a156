import ./helpers { DrawnCues, DrawnMotor, degree_motors, drawn_show }
import ./plain_timeline

fn check_against_plain(show: Show) {
  legs = plan.legs_of(show)
  var text = List<u8>()
  write(show, legs, piece => text.extend(piece))
  expect text == concat([header(show), plain_timeline.rows(show, legs)])
}

test "generated shows match the plain timeline" (motors: [DrawnMotor; 5], cues: DrawnCues) {
  check_against_plain(drawn_show(motors, cues))
}

const tour: Str = embed "../shows/tour.show"

test "the example show matches the plain timeline" { check_against_plain(Show.parse(tour)) }

test "so do shows with no lamps, long names and long positions" {
  lamps = each("", "sun Sol\nplanet Ash radius 2 period 700\n")
  name = "x".repeat(each(1, 70))
  motors =
    degree_motors.replace("steps 360 speed ", each("steps 360 speed ", "steps 9000000 speed 100"))
  check_against_plain(
    Show.parse(
      motors + lamps + """
        cue {name} date 2000-01-01 latitude 10 hold 19
        cue south date 2000-03-01 time 10:00 latitude -70 hold 0
        revisit {name} hold 1
        """
    )
  )
}
