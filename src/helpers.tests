import ./calendar { Date, LocalTime }

pub fn local_time(date: Str, clock: Str) -> LocalTime {
  LocalTime {
    date: Date.parse(date) else panic("it's a date"),
    clock: calendar.parse_clock(clock) else panic("it's a time"),
  }
}

// Returns how far north, east and up a point of the ball appears. It uses the textbook's spherical
// trigonometry in floating point, and none of the program's code. Angles are in radians, and `axes`
// has the latitude, daily, precession, pan and tilt angles.
pub fn textbook_beam(axes: [F64], obliquity: F64) -> (F64, F64, F64) {
  [latitude, sidereal_time, precession, pan, tilt] = axes else panic("a beam has five axes")
  longitude = pan + precession
  sin_declination = tilt.sin() * obliquity.cos() + tilt.cos() * obliquity.sin() * longitude.sin()
  y = tilt.cos() * longitude.sin() * obliquity.cos() - tilt.sin() * obliquity.sin()
  x = tilt.cos() * longitude.cos()
  cos_declination = x.hypot(y)
  hour_angle = sidereal_time - y.atan2(x)
  (
    sin_declination * latitude.cos() - cos_declination * latitude.sin() * hour_angle.cos(),
    -cos_declination * hour_angle.sin(),
    sin_declination * latitude.sin() + cos_declination * latitude.cos() * hour_angle.cos(),
  )
}

// Five lines that give every axis a motor with a step for each degree.
pub const degree_motors = """
  motor latitude steps 360 speed 10 cable -90..90
  motor daily steps 360 speed 30 cable -270..270
  motor precession steps 360 speed 5 cable -180..180
  motor pan steps 360 speed 20 cable -200..200
  motor tilt steps 360 speed 2 cable -30..30

  """
