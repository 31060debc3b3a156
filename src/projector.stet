// The simulated machine. It knows only where its motors are, and nothing about dates or orbits, so
// what it says about a beam is what the real one would do.
//
// The latitude axis carries the daily axis, which carries the precession axis at a fixed lean. That
// one carries the star ball, and beside it a mirror for each lamp, with a pan and a tilt motor.
import ./drive { Drive }
import ./fixed { Angle, Direction, Rotation }
import ./horizon { rounding_margin }
import ./motor { Motor, Position }

// Every list of motors has the ball's three first, and then two for each lamp.
pub const latitude_axis = 0
pub const daily_axis = 1
pub const precession_axis = 2

pub fn pan_axis(lamp: Size) -> Int { 3 + 2 * lamp }

pub fn tilt_axis(lamp: Size) -> Int { 4 + 2 * lamp }

type Clearance = Int where it >= rounding_margin

pub type Lamp {
  pub readonly is_open: Bool = false,
  // How high the beam has to end a tick of this move, to have been above the horizon throughout.
  clearance: Clearance = rounding_margin,
}

pub type Lighting = lit | dark

pub type Projector {
  pub readonly drives: List<Drive>,
  pub readonly lamps: List<Lamp>,
  lean: Rotation,
  lighting: Lighting = :dark,
} where drives.size == 3 + 2 * lamps.size

pub fn Projector.standing(motors: [Motor], positions: [Position], obliquity: Angle) -> Projector {
  require motors.size >= 3, motors.size % 2 == 1, positions.size == motors.size

  Projector {
    drives: List.filled_by(motors.size, axis => Drive.standing(motors[axis], positions[axis])),
    lamps: List.filled((motors.size - 3) / 2, Lamp {}),
    lean: Rotation(obliquity),
  }
}

// Sets every motor off toward its target, so that they all arrive after this many ticks.
pub fn Projector.begin_move(edit self, targets: [Position], ticks: Size, lighting: Lighting) {
  require targets.size == @drives.size

  for axis, target in targets { @drives[axis].head_for(target, ticks) }
  @lighting = lighting

  // However the steps fall within a tick, a beam can't swing further than its five axes together.
  ball_swing = @swing(latitude_axis) + @swing(daily_axis) + @swing(precession_axis)
  for lamp in 0..@lamps.size {
    swing = ball_swing + @swing(pan_axis(lamp)) + @swing(tilt_axis(lamp))
    @lamps[lamp].clearance = rounding_margin + swing
  }
}

// Returns the furthest that an axis turns in a tick of this move, in fixed-point radians.
fn Projector.swing(self, axis: Int) -> Int {
  @drives[axis].motor.radians(@drives[axis].most_steps())
}

// Runs one tick. Afterward the lamps say how their shutters had to be set for the whole of it.
pub fn Projector.advance(edit self) {
  claim never allocates

  // No motor exceeds its speed.
  claim every axis, drive in @drives {
    (drive.position - (old @drives)[axis].position).abs() <= drive.motor.speed
  }

  // A lamp is open exactly when the show is lit and its beam clears the horizon.
  claim every index, lamp in @lamps {
    lamp.is_open
      == (@lighting == :lit
        and beam_of(@drives, index).dot(zenith_of(@drives, @lean)) > lamp.clearance)
  }

  // So no lamp is open with its beam on the horizon or below it.
  claim every index, lamp in @lamps {
    if lamp.is_open { beam_of(@drives, index).dot(zenith_of(@drives, @lean)) > 0 }
  }

  for edit drive in @drives { drive.advance() }
  zenith = zenith_of(@drives, @lean)
  for lamp in 0..@lamps.size {
    height = beam_of(@drives, lamp).dot(zenith)
    @lamps[lamp].is_open = @lighting == :lit and height > @lamps[lamp].clearance
  }
}

// Runs this many ticks, in the time of one.
pub fn Projector.advance_by(edit self, ticks: Size) {
  require ticks > 0

  for edit drive in @drives { drive = drive.after(ticks - 1) }
  @advance()
}

// Returns for how many more ticks of this move, up to `limit`, every shutter stays as it is.
pub fn Projector.steady_ticks(self, limit: Size) -> Size {
  if @lighting == :dark { return limit }

  // The lamps take turns, so that none is followed far past the tick at which another changes.
  var known_until = List.filled(@lamps.size, 0), ahead = 0
  while ahead <= limit {
    zenith = @zenith_after(ahead)
    var soonest = limit
    for index, lamp in @lamps {
      if known_until[index] <= ahead {
        height = @beam_after(index, ahead).dot(zenith)
        if (height > lamp.clearance) != lamp.is_open { return ahead - 1 }
        known_until[index] = ahead + 1 + lamp.ticks_on_same_side(height, limit)
      }

      soonest = min(soonest, known_until[index] - 1)
    }

    ahead = soonest + 1
  }

  limit
}

// Returns a number of ticks in which a beam at this height can't get to the lamp's clearance. The
// margin covers the rounding in this height and in the later ones.
fn Lamp.ticks_on_same_side(self, height: Int, limit: Size) -> Size {
  swing = @clearance - rounding_margin
  if swing == 0 { return limit }
  max((height - @clearance).abs() - rounding_margin, 0) / swing
}

fn Projector.zenith_after(self, ticks: Size) -> Direction {
  latitude = Rotation(@drives[latitude_axis].angle_after(ticks))
  turned(
    Direction { x: latitude.cos, y: 0, z: latitude.sin },
    @drives[daily_axis].angle_after(ticks),
    @lean,
    @drives[precession_axis].angle_after(ticks),
  )
}

fn Projector.beam_after(self, lamp: Size, ticks: Size) -> Direction {
  Direction(@drives[pan_axis(lamp)].angle_after(ticks), @drives[tilt_axis(lamp)].angle_after(ticks))
}

// Returns where a lamp points, in the ball's frame.
pub fn Projector.beam(self, lamp: Size) -> Direction { beam_of(@drives, lamp) }

// The dome's directions, in the ball's frame. Turning these three onto the ball is much cheaper
// than turning every star and beam onto the dome, and a tick only needs the zenith.
pub data Compass { north: Direction, east: Direction, zenith: Direction }

pub fn Projector.compass(self) -> Compass {
  latitude = Rotation(@drives[latitude_axis].angle())
  Compass {
    north: onto_ball(@drives, @lean, Direction { x: -latitude.sin, y: 0, z: latitude.cos }),
    east: onto_ball(@drives, @lean, Direction { x: 0, y: fixed.one, z: 0 }),
    zenith: zenith_of(@drives, @lean),
  }
}

fn beam_of(drives: [Drive], lamp: Size) -> Direction {
  Direction(drives[pan_axis(lamp)].angle(), drives[tilt_axis(lamp)].angle())
}

fn zenith_of(drives: [Drive], lean: Rotation) -> Direction {
  latitude = Rotation(drives[latitude_axis].angle())
  onto_ball(drives, lean, Direction { x: latitude.cos, y: 0, z: latitude.sin })
}

// Takes a direction whose z is along the daily axis, and whose y is east.
fn onto_ball(drives: [Drive], lean: Rotation, direction: Direction) -> Direction {
  turned(direction, drives[daily_axis].angle(), lean, drives[precession_axis].angle())
}

fn turned(direction: Direction, daily: Angle, lean: Rotation, precession: Angle) -> Direction {
  direction.about_z(Rotation(daily)).about_x(lean.inverse()).about_z(Rotation(precession).inverse())
}
