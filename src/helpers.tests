import ./calendar { Date, LocalTime }
import ./motors { Motors, gear }
import ./plan
import ./show { Show }
import ./timeline

pub fn local_time(date: Str, clock: Str) -> LocalTime {
  LocalTime {
    date: Date.parse(date) else panic("it's a date"),
    clock: calendar.parse_clock(clock) else panic("it's a time"),
  }
}

// Returns how far north, east and up a point of the ball appears. It uses the textbook's spherical
// trigonometry in floating point, and none of the program's code. Angles are in radians, and `axes`
// has the latitude, daily, precession, pan and tilt angles.
pub fn textbook_beam(axes: [F64], obliquity: F64) -> (F64, F64, F64) {
  [latitude, sidereal_time, precession, pan, tilt] = axes else panic("a beam has five axes")
  longitude = pan + precession
  sin_declination = tilt.sin() * obliquity.cos() + tilt.cos() * obliquity.sin() * longitude.sin()
  y = tilt.cos() * longitude.sin() * obliquity.cos() - tilt.sin() * obliquity.sin()
  x = tilt.cos() * longitude.cos()
  cos_declination = x.hypot(y)
  hour_angle = sidereal_time - y.atan2(x)
  (
    sin_declination * latitude.cos() - cos_declination * latitude.sin() * hour_angle.cos(),
    -cos_declination * hour_angle.sin(),
    sin_declination * latitude.sin() + cos_declination * latitude.cos() * hour_angle.cos(),
  )
}

pub data DrawnMotor { turn: u8, speed: u8, below: u16, spare: u8 }
pub data DrawnCue { year: i16, hour: u8, latitude: i8 }
pub type DrawnCues = List<DrawnCue> where 1 <= it.size <= 6

// Writes a show that ends by revisiting each cue. Its cables are all long enough for any angle.
pub fn drawn_show(drawn_motors: [DrawnMotor; 5], cues: DrawnCues) -> Show {
  motors = Motors(axis => {
    drawn = drawn_motors[Int(axis)]
    below = Int(drawn.below) % 720
    above = max(480 - below, 0) + drawn.spare
    gear(axis, Int(drawn.turn) + 6, drawn.speed % 20 + 1, (-below, above))
  })

  var text = motors.then("sun Sol\nplanet Ash radius 1.3 period 500 inclination 70 node 20\n")
  for index, cue in cues {
    text += "cue c{index} date {cue.year}-0{cue.hour % 9 + 1}-15 time {(cue.hour % 24).zero_pad(2)}:00"
    text += " latitude {cue.latitude % 91} hold 0.04\n"
  }

  for index in 0..cues.size { text += "revisit c{index}\n" }
  Show.parse(text)
}

type Reader { text: List<u8> = [] }

fn Reader.add(edit self, chunk: [u8]) { @text.extend(chunk) }

fn Reader.all(self) -> List<u8> { @text }

locked port Output = Reader { add, all }

// The chunks are small, so that there are many for the cores to share.
pub fn printed_timeline(show: Show, chunk_bytes: Size = 10_000) -> List<u8> {
  with Output = Reader {} {
    timeline.write(show, plan.legs_of(show), chunk => Output.add(chunk), chunk_bytes)
    Output.all()
  }
}
