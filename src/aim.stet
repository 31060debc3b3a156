// Works out the angle that a sky needs of each axis, and how high its planets are.
import math { tau }
import ./calendar { Instant }
import ./fixed { Angle }
import ./projector { daily_axis, latitude_axis, pan_axis, precession_axis, tilt_axis }
import ./show { Cue, Show }
import ./sky
import ./statement { Mistake }

pub fn at_cue(show: Show, cue: Cue) -> List<Angle> {
  for_line(show, cue.line, cue.when.instant(), cue.latitude)
}

pub fn in_run(show: Show, cue: Cue, tick: Int) -> List<Angle> {
  (when, latitude) = cue.after_tick(tick)
  for_line(show, cue.line, when, latitude)
}

fn for_line(show: Show, line: Int, when: Instant, latitude: F64) -> List<Angle> {
  sky_angles(show, when, latitude) catch Collision { planet } {
    fail Mistake { line, message: "{planet} collides with the home world" }
  }
}

pub data Collision { planet: Text }

// The angles are worked out afresh from the date and the latitude, and never from the cue or the
// tick before, so no error builds up over a show.
pub fn sky_angles(show: Show, when: Instant, latitude: F64) -> List<Angle> {
  var angles: List<Angle> = [
    sky.degrees(latitude),
    show.home.daily_angle(when),
    show.home.precession_angle(when),
  ]

  if show.planets.is_empty() { return angles }
  home = show.home.orbit.place_at(when)

  // Finding all the places first lets the processor work on several at once.
  places = show.planets.map(planet => planet.orbit.place_at(when))
  angles.reserve(2 * places.size)
  for index, planet in show.planets {
    (pan, tilt) = show.home.sight(home, places[index]) else fail Collision { planet: planet.name }
    angles.extend([pan, tilt])
  }

  angles
}

// Returns the sine of each planet's altitude in fixed point, from a sky's own angles and not the
// motors' steps. The sine table's error would make a slow planet waver, so this does without it.
pub fn heights(show: Show, angles: [Angle]) -> List<Int> {
  claim result.size == show.planets.size

  if show.planets.is_empty() { return [] }
  (latitude, daily, lean) =
    (cos_sin(angles[latitude_axis]), cos_sin(angles[daily_axis]), cos_sin(show.lean))
  toward_equinox = latitude.0 * daily.0
  toward_solstice = latitude.0 * daily.1 * lean.0 + latitude.1 * lean.1
  toward_pole = latitude.1 * lean.0 - latitude.0 * daily.1 * lean.1
  List.filled_by(show.planets.size, lamp => {
    longitude = cos_sin(angles[pan_axis(lamp)] +% angles[precession_axis])
    tilt = cos_sin(angles[tilt_axis(lamp)])
    level = toward_equinox * longitude.0 + toward_solstice * longitude.1
    fixed.from_float(level * tilt.0 + toward_pole * tilt.1)
  })
}

fn cos_sin(angle: Angle) -> (F64, F64) {
  radians = tau * F64(angle) / F64(1 << 32)
  (radians.cos(), radians.sin())
}
