import math { tau }
import ./helpers { textbook_beam }

// Each motor has 65,536 steps in a turn, so an i16 is a position.
fn one_lamp(obliquity: Angle) -> Projector {
  motors = List.filled(5, Motor(1 << 16, 1 << 16, -(1 << 15), 1 << 15))
  Projector.standing(motors, [0, 0, 0, 0, 0], obliquity)
}

fn Projector.go_to(edit self, positions: [Position]) {
  for _ in 0..2 {  // The second tick stands still.
    @begin_move(positions, 1, :lit)
    @advance()
  }
}

fn Projector.radians(self) -> List<F64> {
  @drives.map(drive => tau * F64(drive.position) / 65_536.0)
}

fn positions(axes: [i16]) -> List<Position> { axes.map(axis => Position(axis)) }

test "a beam lands where the textbook says, well within the margin" (axes: [i16; 5], lean: Angle) {
  var projector = one_lamp(lean)
  projector.go_to(positions(axes))
  (north, east, up) = textbook_beam(projector.radians(), tau * F64(Int(lean)) / F64(1 << 32))
  compass = projector.compass()
  error = fixed.to_float(rounding_margin) / 4.0
  expect (fixed.to_float(projector.beam(0).dot(compass.north)) - north).abs() < error
  expect (fixed.to_float(projector.beam(0).dot(compass.east)) - east).abs() < error
  expect (fixed.to_float(projector.beam(0).dot(compass.zenith)) - up).abs() < error
}

test "at rest, a lamp is open one step above the horizon, and shut on it" {
  var projector = one_lamp(0)
  (tilt, is_open) = each((1, true), (0, false), (-1, false))
  projector.go_to([1 << 14, 0, 0, 0, tilt])
  expect projector.lamps[0].is_open == is_open
}

test "a lamp stays shut if it passes below the horizon within one tick" {
  var projector = one_lamp(0)
  projector.go_to([0, -(1 << 15), 0, -(1 << 15), 0])
  expect projector.lamps[0].is_open
  projector.begin_move([0, 1 << 15, 0, -(1 << 15), 0], 1, :lit)
  projector.advance()
  expect not projector.lamps[0].is_open
}

test "whole turns of every axis change no direction and no shutter" (
  turn: u16,
  steps: [i16; 5],
  windings: [i8; 5],
  lean: Angle,
) {
  steps_in_turn = Int(turn) + 1
  motors = List.filled(5, Motor(steps_in_turn, 1, -(1 << 24), 1 << 24))
  wound = List<Position>.filled_by(
    5,
    axis => steps[axis]
      + (if windings[axis] == 0 { 1 } else { Int(windings[axis]) }) * steps_in_turn,
  )
  scenes = [positions(steps), wound].map(at => {
    var projector = Projector.standing(motors, at, lean)
    projector.go_to(at)
    (projector.compass(), projector.beam(0), projector.lamps[0].is_open)
  })

  expect scenes[0] == scenes[1]
}

test "a dark move shuts a lamp that's overhead" {
  var projector = one_lamp(0)
  projector.begin_move([0, 0, 0, 0, 0], 1, each(Lighting.lit, :dark))
  projector.advance()
  expect projector.lamps[0].is_open == (projector.lighting == :lit)
}

test "an open lamp is above the horizon whichever motors step first" (
  from: [i16; 5],
  to: [i16; 5],
  spare_ticks: u8,
) {
  var projector = one_lamp(1 << 28)
  projector.go_to(positions(from))
  projector.begin_move(positions(to), 1 + spare_ticks / 2, :lit)
  for _ in 0..1 + spare_ticks / 2 {
    before = projector.radians()
    projector.advance()
    if not projector.lamps[0].is_open { continue }
    after = projector.radians()
    for moved in 0..32 {
      axes =
        List.filled_by(5, axis => if (moved >> axis) & 1 == 1 { after[axis] } else { before[axis] })
      expect textbook_beam(axes, tau / 16.0).2 > 0.0
    }
  }
}

test "the shutters stay as they are for exactly the steady ticks" (
  from: [i16; 7],
  to: [i16; 7],
  drift: u8,
) {
  // Each lamp swings slowly, or all but stands still, or doesn't move at all.
  motors = List.filled(7, Motor(1 << 16, 1 << 16, -(1 << 15), 1 << 15))
  targets = List<Position>.filled_by(
    7,
    axis => from[axis] + (Int(to[axis]) - from[axis]) / (1 << (drift % 18)),
  )
  var projector = Projector.standing(motors, positions(from), 1 << 28), ticks_left = 500
  projector.begin_move(targets, ticks_left + 1, :lit)
  projector.advance()
  while ticks_left > 0 {
    lamps = copy projector.lamps
    steady = projector.steady_ticks(ticks_left)
    for tick in 1..=min(steady + 1, ticks_left) {
      projector.advance()
      expect (projector.lamps == lamps) == (tick <= steady)
    }

    ticks_left -= steady + 1
  }
}
