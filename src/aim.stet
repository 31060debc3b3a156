// Works out the angle that a sky needs of each axis.
import ./calendar { Instant }
import ./fixed { Angle }
import ./show { Cue, Show }
import ./sky
import ./statement { Mistake }

pub fn at_cue(show: Show, cue: Cue) -> List<Angle> {
  for_line(show, cue.line, cue.when.instant(), cue.latitude)
}

pub fn in_run(show: Show, cue: Cue, tick: Int) -> List<Angle> {
  (when, latitude) = cue.after_tick(tick)
  for_line(show, cue.line, when, latitude)
}

fn for_line(show: Show, line: Int, when: Instant, latitude: F64) -> List<Angle> {
  sky_angles(show, when, latitude) catch Collision { planet } {
    fail Mistake { line, message: "{planet} collides with the home world" }
  }
}

pub data Collision { planet: Text }

// The angles are worked out afresh from the date and the latitude, and never from the cue or the
// tick before, so no error builds up over a show.
pub fn sky_angles(show: Show, when: Instant, latitude: F64) -> List<Angle> {
  var angles: List<Angle> = [
    sky.degrees(latitude),
    show.home.daily_angle(when),
    show.home.precession_angle(when),
  ]

  for planet in show.planets {
    (pan, tilt) = show.home.sight(planet.orbit, when) else fail Collision { planet: planet.name }
    angles.extend([pan, tilt])
  }

  angles
}
