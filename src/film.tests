import ./helpers { degree_motors }

// The holds are ticks 4 to 53, 59 and 60, and the show is parked at 66.
const three_cues = degree_motors + """
  cue start date 2000-01-01 time 12:00 latitude 0 hold 1
  cue north date 2000-01-01 time 14:00 latitude 45 hold 0
  cue again date 2000-01-01 time 14:00 latitude 45 hold 0
  """

// Returns the first and last tick of each shot.
fn shots(interval: Int?) -> List<(Int, Int)> {
  legs = plan.legs_of(Show.parse(three_cues))
  var found = List<(Int, Int)>()
  while shot_after(legs, interval, found.last()?.1 else 0) is some(shot) {
    found.push((shot.first_tick, shot.last_tick))
  }

  found
}

expect shots(none) == [(4, 4), (59, 59), (60, 60)]
expect shots(3) == [(3, 3), (6, 51), (54, 54), (57, 57), (60, 60), (63, 63), (66, 66)]
expect shots(66) == [(66, 66)]
expect shots(each(67, Int.max_value())).is_empty()
