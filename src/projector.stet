// The simulated machine. It knows only where its motors are, and nothing about dates or orbits, so
// what it says about a beam is what the real one would do.
//
// The latitude axis carries the daily axis, which carries the precession axis at a fixed lean. That
// one carries the star ball, and beside it a mirror for each lamp, with a pan and a tilt motor.
import ./drive { Drive }
import ./fixed { Angle, Direction, Rotation, circle_point }
import ./horizon { rounding_margin }
import ./motion { Move, Track }
import ./motor { Motor, Position }

// Every list of motors has the ball's three first, and then two for each lamp.
pub const latitude_axis = 0
pub const daily_axis = 1
pub const precession_axis = 2

pub fn pan_axis(lamp: Size) -> Int { 3 + 2 * lamp }

pub fn tilt_axis(lamp: Size) -> Int { 4 + 2 * lamp }

type Clearance = Int where it >= rounding_margin

pub type Lamp {
  pub readonly is_open: Bool = false,
  // How high the beam has to end a tick of this move, to have been above the horizon throughout.
  clearance: Clearance = rounding_margin,
}

// Which lamps may open in a move, if they clear the horizon.
pub type Lighting = lit | dark | only(List<Bool>)

pub fn Lighting.allows(self, lamp: Int) -> Bool {
  match self {
    :lit => true
    :dark => false
    :only(lamps) => lamps.get(lamp) == true
  }
}

pub type Projector {
  pub readonly drives: List<Drive>,
  pub readonly lamps: List<Lamp>,
  lean: Rotation,
  lighting: Lighting = :dark,
  pub readonly move: ProofOnly<Move>,  // The one that it's making, or has just finished.
} where drives.size == 3 + 2 * lamps.size
  // All the motors have done the same share of one move.
  claim keep_to(@drives, @move, @drives[0].ticks_done)

  // From a move's first tick on, each shutter is as the move says.
  claim if @drives[0].ticks_done > 0 {
    every index, lamp in @lamps { lamp.is_open == @move.is_open(index, @drives[0].ticks_done) }
  }

  claim have_clearances(@lamps, @move)
  claim @lean.vector() == circle_point(@move.obliquity) and @lighting == @move.lighting

// Says that each drive is on its track of a move, after this many ticks.
spec fn keep_to(drives: [Drive], move: Move, ticks_done: Int) -> Bool {
  move.has_axis(0) and move.motors.size == drives.size and every axis, drive in drives {
    drive.ticks_done == ticks_done
      and move.track(axis) == Track {
        motor: drive.motor,
        start: drive.start,
        target: drive.target,
        ticks: drive.ticks,
      }
  }
}

spec fn have_clearances(lamps: [Lamp], move: Move) -> Bool {
  every index, lamp in lamps {
    move.has_lamp(index) and lamp.clearance == rounding_margin + move.mount(index).swing()
  }
}

pub spec fn Projector.ticks_done(self) -> Int { @drives[0].ticks_done }

pub fn Projector.standing(motors: [Motor], positions: [Position], obliquity: Angle) -> Projector {
  require motors.size >= 3, motors.size % 2 == 1, positions.size == motors.size
  claim result.ticks_done() == 1
  claim result.move
    == Move { motors, from: positions, to: positions, ticks: 1, obliquity, lighting: :dark }

  Projector {
    drives: List.filled_by(motors.size, axis => Drive.standing(motors[axis], positions[axis])),
    lamps: List.filled((motors.size - 3) / 2, Lamp {}),
    lean: Rotation(obliquity),
    move: proof_only(
      Move { motors, from: positions, to: positions, ticks: 1, obliquity, lighting: :dark }
    ),
  }
}

// Sets every motor off toward its target, so that they all arrive after this many ticks.
pub fn Projector.begin_move(edit self, targets: [Position], ticks: Size, lighting: Lighting) {
  require targets.size == @drives.size
  proved require @ticks_done() == @move.ticks
  claim @move == Move { ..old @move, from: (old @move).to, to: targets, ticks, lighting }
  claim @ticks_done() == 0

  @move = proof_only(Move { ..@move, from: @move.to, to: targets, ticks, lighting })
  for axis, target in targets { @drives[axis].head_for(target, ticks) }
  @lighting = lighting
  prove keep_to(@drives, @move, 0)
  set_clearances(edit @lamps, axis => swing_of(@drives[axis]), @move)
}

// Returns the furthest that an axis turns in a tick of its move, in fixed-point radians.
fn swing_of(drive: Drive) -> Int {
  claim result
    == Track {
      motor: drive.motor,
      start: drive.start,
      target: drive.target,
      ticks: drive.ticks,
    }.swing()

  drive.motor.radians(drive.most_steps())
}

// Runs one tick. Afterward the lamps say how their shutters had to be set for the whole of it.
pub fn Projector.advance(edit self) {
  claim never allocates
  claim @move == old @move and @ticks_done() == old @ticks_done() + 1

  // No motor exceeds its speed.
  claim every axis, drive in @drives {
    (drive.position - (old @drives)[axis].position).abs() <= drive.motor.speed
  }

  for edit drive in @drives { drive.advance() }
  update_lamps(edit @lamps, @drives, @lean, @lighting, @move)
}

// Runs this many ticks, in the time of one.
pub fn Projector.advance_by(edit self, ticks: Size) {
  require ticks > 0
  claim @move == old @move and @ticks_done() == old @ticks_done() + ticks

  for edit drive in @drives { drive = drive.after(ticks) }
  update_lamps(edit @lamps, @drives, @lean, @lighting, @move)
}

// Sets the shutters for the tick that the drives have just made.
fn update_lamps(
  edit lamps: [Lamp],
  drives: [Drive],
  lean: Rotation,
  lighting: Lighting,
  move: ProofOnly<Move>,
) {
  proved require drives.size == 3 + 2 * lamps.size
    and keep_to(drives, move, drives[0].ticks_done)
    and have_clearances(lamps, move)
  proved require lean.vector() == circle_point(move.obliquity) and lighting == move.lighting
  claim have_clearances(lamps, move)
  claim every index, lamp in lamps { lamp.is_open == move.is_open(index, drives[0].ticks_done) }

  spec tick = drives[0].ticks_done
  set_shutters(edit lamps, axis => drives[axis].angle(), lean, lighting, move, proof_only(tick))
}

// Returns the lamps as they would be in a lit move of one tick, whatever the motors' speeds and
// cables. A run is planned with this, before it's known that a projector can play it.
pub fn lamps_in_tick(motors: [Motor], from: [Int], to: [Int], obliquity: Angle) -> List<Lamp> {
  require motors.size >= 3, from.size == motors.size, to.size == motors.size
  proved require every axis, motor in motors { (to[axis] - from[axis]).abs() <= motor.turn }

  spec move = Move { motors, from, to, ticks: 1, obliquity, lighting: :lit }
  claim result.size == (motors.size - 3) / 2
  claim every index, lamp in result { lamp.is_open == move.is_open(index, 1) }

  if motors.size == 3 { return [] }
  var lamps = List.filled((motors.size - 3) / 2, Lamp {})
  set_clearances(
    edit lamps,
    axis => motors[axis].radians((to[axis] - from[axis]).abs()),
    proof_only(move),
  )
  set_shutters(
    edit lamps,
    axis => motors[axis].angle_at(to[axis]),
    Rotation(obliquity),
    :lit,
    proof_only(move),
    proof_only(1),
  )
  lamps
}

// This function and the next two are the shutter rule, for planning a run and for playing any move.
//
// However the steps fall within a tick, a beam can't swing further than its five axes together, so
// that's how high it has to be. `swing` gives the furthest that an axis turns in a tick of the
// move.
fn set_clearances(edit lamps: [Lamp], swing: fn(Int) -> Int, move: ProofOnly<Move>) {
  proved require move.has_axis(2 + 2 * lamps.size)
    and every axis in 0..3 + 2 * lamps.size { swing(axis) == move.track(axis).swing() }
  claim have_clearances(lamps, move)

  ball_swing = swing(latitude_axis) + swing(daily_axis) + swing(precession_axis)
  for lamp in 0..lamps.size {
    invariant every index in 0..lamp {
      lamps[index].clearance == rounding_margin + move.mount(index).swing()
    }

    mirror_swing = swing(pan_axis(lamp)) + swing(tilt_axis(lamp))
    lamps[lamp].clearance = rounding_margin + ball_swing + mirror_swing
  }
}

// `angle` gives where an axis points at the end of the tick.
fn set_shutters(
  edit lamps: [Lamp],
  angle: fn(Int) -> Angle,
  lean: Rotation,
  lighting: Lighting,
  move: ProofOnly<Move>,
  tick: ProofOnly<Int>,
) {
  proved require move.has_axis(2 + 2 * lamps.size)
    and have_clearances(lamps, move)
    and every axis in 0..3 + 2 * lamps.size {
      circle_point(angle(axis)) == circle_point(move.track(axis).angle(tick))
    }

  proved require lean.vector() == circle_point(move.obliquity) and lighting == move.lighting
  claim have_clearances(lamps, move)
  claim every index, lamp in lamps { lamp.is_open == move.is_open(index, tick) }

  zenith = zenith_of(angle, lean)
  prove zenith.vector() == horizon.zenith(
    move.track(latitude_axis).angle(tick),
    move.track(daily_axis).angle(tick),
    move.track(precession_axis).angle(tick),
    move.obliquity,
  )

  for lamp in 0..lamps.size {
    invariant every index in 0..lamp { lamps[index].is_open == move.is_open(index, tick) }

    beam = beam_of(angle, lamp)
    spec pose = move.mount(lamp).pose(tick)
    prove beam.vector() == horizon.beam(pose.pan, pose.tilt)
    height = beam.dot(zenith)
    prove height == move.mount(lamp).height(tick)
    lamps[lamp].is_open = lighting.allows(lamp) and lamps[lamp].is_clear_at(height)
  }
}

fn Lamp.is_clear_at(self, height: Int) -> Bool { height > @clearance }

// Returns for how many more ticks of this move, up to `limit`, every shutter stays as it is.
pub fn Projector.steady_ticks(self, limit: Size) -> Size {
  require 0 < @drives[0].ticks_done <= @drives[0].ticks - limit, @lighting is :lit | :dark
  claim result <= limit
  claim every index in 0..@lamps.size { @is_steady(index, result + 1) }

  // One of them moves in the tick after those.
  claim if result < limit {
    any index in 0..@lamps.size { not @is_unmoved(index, result + 1) }
  }

  if @lighting == :dark { return limit }

  // The lamps take turns, so that none is followed far past the tick at which another changes.
  var known_until = List.filled(@lamps.size, 0), ahead = 0
  while ahead <= limit {
    invariant every index, until in known_until {
      ahead <= until and @is_steady(index, min(until, limit + 1))
    }

    zenith = @zenith_after(ahead)
    var soonest = limit
    for index, lamp in @lamps {
      invariant known_until.size == @lamps.size and ahead <= soonest <= limit

      // No lamp has to be looked at again before `soonest` is over.
      invariant every other in 0..index { soonest < known_until[other] }

      if known_until[index] <= ahead {
        height = @beam_after(index, ahead).dot(zenith)
        spec mount = @move.mount(index)
        prove height == mount.height(@ticks_done() + ahead)
        prove @is_unmoved(index, ahead) == (lamp.is_clear_at(height) == lamp.is_open)
        if lamp.is_clear_at(height) != lamp.is_open { return ahead - 1 }
        known_until[index] = ahead + 1 + lamp.ticks_on_same_side(height, limit)
        prove every later in ahead..min(known_until[index], limit + 1) {
          @is_unmoved(index, later)
        } by {
          motion.height_keeps_within_swing(
            mount,
            @move.ticks,
            @ticks_done() + ahead,
            @ticks_done() + later,
          )
          mul_monotonic(later - ahead, known_until[index] - ahead - 1, mount.swing())
        }
      }

      soonest = min(soonest, known_until[index] - 1)
    }

    ahead = soonest + 1
  }

  limit
}

// Says that a lamp's shutter will be as it is now, after this many more ticks.
pub spec fn Projector.is_unmoved(self, lamp: Int, ticks: Int) -> Bool {
  require 0 <= lamp < @lamps.size

  @move.is_open(lamp, @ticks_done() + ticks) == @lamps[lamp].is_open
}

// The same for any fewer ticks than `until`.
pub spec fn Projector.is_steady(self, lamp: Int, until: Int) -> Bool {
  require 0 <= lamp < @lamps.size

  every ticks in 0..until { @is_unmoved(lamp, ticks) }
}

// Returns a number of ticks in which a beam at this height can't get to the lamp's clearance. The
// margin covers the rounding in this height and in the later ones.
fn Lamp.ticks_on_same_side(self, height: Int, limit: Size) -> Size {
  claim result * (@clearance - rounding_margin)
    <= max((height - @clearance).abs() - rounding_margin, 0)

  swing = @clearance - rounding_margin
  if swing == 0 { return limit }
  max((height - @clearance).abs() - rounding_margin, 0) / swing
}

fn Projector.zenith_after(self, ticks: Size) -> Direction {
  spec tick = @ticks_done() + ticks
  claim result.vector() == horizon.zenith(
    @move.track(latitude_axis).angle(tick),
    @move.track(daily_axis).angle(tick),
    @move.track(precession_axis).angle(tick),
    @move.obliquity,
  )

  zenith_of(axis => @drives[axis].angle_after(ticks), @lean)
}

fn Projector.beam_after(self, lamp: Size, ticks: Size) -> Direction {
  require lamp < @lamps.size

  spec pose = @move.mount(lamp).pose(@ticks_done() + ticks)
  claim result.vector() == horizon.beam(pose.pan, pose.tilt)

  beam_of(axis => @drives[axis].angle_after(ticks), lamp)
}

// Returns where a lamp points, in the ball's frame.
pub fn Projector.beam(self, lamp: Size) -> Direction {
  require lamp < @lamps.size

  beam_of(axis => @drives[axis].angle(), lamp)
}

// The dome's directions, in the ball's frame. Turning these three onto the ball is much cheaper
// than turning every star and beam onto the dome, and a tick only needs the zenith.
pub data Compass { north: Direction, east: Direction, zenith: Direction }

pub fn Projector.compass(self) -> Compass { compass_of(axis => @drives[axis].angle(), @lean) }

// In this and the rest, `angle` gives where each axis points.
fn compass_of(angle: fn(Int) -> Angle, lean: Rotation) -> Compass {
  latitude = Rotation(angle(latitude_axis))
  Compass {
    north: onto_ball(angle, lean, Direction { x: -latitude.sin, y: 0, z: latitude.cos }),
    east: onto_ball(angle, lean, Direction { x: 0, y: fixed.one, z: 0 }),
    zenith: zenith_of(angle, lean),
  }
}

fn beam_of(angle: fn(Int) -> Angle, lamp: Size) -> Direction {
  Direction(angle(pan_axis(lamp)), angle(tilt_axis(lamp)))
}

fn zenith_of(angle: fn(Int) -> Angle, lean: Rotation) -> Direction {
  latitude = Rotation(angle(latitude_axis))
  onto_ball(angle, lean, Direction { x: latitude.cos, y: 0, z: latitude.sin })
}

// Takes a direction whose z is along the daily axis, and whose y is east.
fn onto_ball(angle: fn(Int) -> Angle, lean: Rotation, direction: Direction) -> Direction {
  (daily, precession) = (Rotation(angle(daily_axis)), Rotation(angle(precession_axis)))
  direction.about_z(daily).about_x(lean.inverse()).about_z(precession.inverse())
}
