import crc
import ./motors { degree_motors }

fn cues_with(first_hold: Int) -> Text {
  degree_motors.then("""
    cue start date 2000-01-01 time 12:00 latitude 0 hold {first_hold}
    cue north date 2000-01-01 time 14:00 latitude 45 hold 0
    cue again date 2000-01-01 time 14:00 latitude 45 hold 0
    """)
}

// The holds are ticks 4 to 53, 59 and 60, and the show is parked at 66.
const three_cues = cues_with(first_hold: 1)

// Returns the first and last tick of each shot.
fn shots(interval: Int?, cues: Str = three_cues) -> List<(Int, Int)> {
  legs = plan.legs_of(Show.parse(cues))
  var found = List<(Int, Int)>()
  while shot_after(legs, interval, found.last()?.1 else 0) is some(shot) {
    found.push((shot.first_tick, shot.last_tick))
  }

  found
}

expect shots(none) == [(4, 4), (59, 59), (60, 60)]
expect shots(3) == [(3, 3), (6, 51), (54, 54), (57, 57), (60, 60), (63, 63), (66, 66)]
expect shots(66) == [(66, 66)]
expect shots(each(67, Int.max_value())).is_empty()
expect shots(1, cues_with(first_hold: 3))[3..6] == [(4, 67), (68, 131), (132, 153)]

// This run is ticks 61 to 65, and its hold is 66 to 70.
const with_run = three_cues + "\nrun later time 15:00 seconds 0.1 hold 0.1"

expect shots(none, with_run)[3..] == [(66, 66)]
expect shots(2, with_run).filter(((first, _)) => 60 < first <= 70) == [(62, 62), (64, 64), (66, 70)]

// Keeps each file's checksum, and refuses a name that begins with a 5 if it's `faulty`.
type Folder { faulty: Bool, files: Map<Text, u32> = Map() }

fn Folder.save(edit self, name: Str, file: [u8]) -> Bool {
  if @faulty and name.starts_with("5") { return false }
  expect not @files.has(name)
  @files[name] = crc.crc32(0, file)
  true
}

fn Folder.list(self) -> Map<Text, u32> { @files }

locked port Saved = Folder { save, list }

data Refused { name: Text }

fn save_every_sixth(show: Show) {
  each_picture(show, plan.legs_of(show), 6, (name, file) => {
    if not Saved.save(name, file) { fail Refused { name } }
  })
}

test "cores that share the easels save each picture once, as it is when painted alone" {
  set_time_limit(120s)
  show = Show.parse("scatter 20\n" + three_cues)
  (legs, painter) = (plan.legs_of(show), Painter(show))
  with Saved = Folder { faulty: false } {
    save_every_sixth(show)
    expect Saved.list().size == 11
    for tick in 6..=66 by 6 {
      var easel = Easel()
      leg = legs[plan.leg_at(legs, tick)]
      painter.paint(edit easel, playback.projector_at(show, legs, tick), leg, tick)
      expect Saved.list().get("{tick.zero_pad(2)}-{leg.name()}.png") == crc.crc32(0, easel.png())
    }
  }
}

test "a failed save stops the pictures, after all the earlier ones are saved"
    with Saved = Folder { faulty: true } {
  set_time_limit(120s)
  expect save_every_sixth(Show.parse(three_cues)) fails Refused { name: "54-north.png" }
  expect Saved.list().has("48-start.png")
}
