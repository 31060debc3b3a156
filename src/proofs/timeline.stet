// Shows that the lines which a stencil prints for a hold or a jump are the rows of its ticks, and
// the same of a run's rows.
part of timeline

// Says that some ticks are all in the hold, or all before it, of a leg that has this name.
spec fn is_stretch(script: Script, name: Str, is_hold: Bool, first: Int, count: Int) -> Bool {
  if not script.has_tick(first) { return false }
  leg = script.legs[script.leg_of(first)]
  leg.name() == name
    and is_plain(name)
    and leg.has(first)
    and leg.is_hold(first) == is_hold
    and 0 < count
    and first + count - 1 <= if is_hold { leg.end() } else { leg.arrival() }
}

spec fn is_at(machine: Projector, script: Script, tick: Int) -> Bool {
  script.has_tick(tick) and (machine.move, machine.ticks_done()) == script.move_of(tick)
}

spec fn positions_at(script: Script, tick: Int, axes: Int) -> List<Int> {
  range_list(0, axes).map(axis => script.position(axis, tick))
}

spec fn positions_of(machine: Projector) -> List<Int> {
  machine.drives.map(drive => Int(drive.position))
}

spec fn shutters_of(machine: Projector) -> List<Int> {
  machine.lamps.map(lamp => Int(lamp.is_open))
}

// Says that the ramps count ticks from `first`, and then follow each motor from that tick of a
// move.
spec fn are_ramps_of(ramps: [Ramp], move: Move, ticks_done: Int, first: Int) -> Bool {
  ramps.size == 1 + move.motors.size
    and ramps[0] == Ramp { value: first }
    and every axis in 0..move.motors.size {
      move.has_axis(axis) and every row: Size {
        ramps[1 + axis].at(row) == move.track(axis).position(ticks_done + row)
      }
    }
}

proof fn hold_is_line(
  script: Script,
  name: Str,
  machine: Projector,
  first: Int,
  count: Size,
  row: Int,
) {
  require is_stretch(script, name, true, first, count),
    is_at(machine, script, first),
    0 <= row < count

  spec label = name.bytes + ",hold,".bytes + cells(positions_at(script, first, machine.drives.size))
  claim line([Ramp { value: first }], label, cells(shutters_of(machine)), row)
    == row_text(script, first + row)

  axes = script.show.axes.size
  rules.ticks_are_in_one_leg(script, script.leg_of(first), first + row)
  prove script.move_of(first + row) == script.move_of(first) and machine.drives.size == axes
  prove positions_at(script, first + row, axes) == positions_at(script, first, axes)
  prove range_list(0, (axes - 3) / 2).map(lamp => Int(script.is_open(lamp, first + row)))
    == shutters_of(machine)
  prove stencil.numbers([Ramp { value: first }], label, row, 1) == cells([first + row]) + label
}

proof fn jump_is_line(
  script: Script,
  name: Str,
  machine: Projector,
  ramps: [Ramp],
  first: Int,
  count: Size,
  row: Size,
) {
  require is_stretch(script, name, false, first, count), row < count
  require script.legs[script.leg_of(first)].way is :jump(_)

  spec done = script.move_of(first).1

  require machine.move == script.move_of(first).0, are_ramps_of(ramps, machine.move, done, first)
  require every index, lamp in machine.lamps {
    lamp.is_open == machine.move.is_open(index, done + row)
  }

  spec label = name.bytes + ",jump,".bytes
  claim line(ramps, label, cells(shutters_of(machine)), row) == row_text(script, first + row)

  axes = script.show.axes.size
  rules.ticks_are_in_one_leg(script, script.leg_of(first), first + row)
  prove script.move_of(first + row) == (machine.move, done + row) and machine.drives.size == axes
  prove range_list(0, (axes - 3) / 2).map(lamp => Int(script.is_open(lamp, first + row)))
    == shutters_of(machine)
  numbers_are_cells(ramps, label, row, first + row, positions_at(script, first + row, axes))
}

proof fn machine_is_at(machine: Projector, script: Script, tick: Int) {
  require is_at(machine, script, tick)

  claim machine.drives.size == script.show.axes.size
  claim positions_of(machine) == positions_at(script, tick, machine.drives.size)
  claim shutters_of(machine)
    == range_list(0, (machine.drives.size - 3) / 2).map(lamp => Int(script.is_open(lamp, tick)))

  prove machine.ticks_done() > 0
}

spec fn is_run_stretch(
  script: Script,
  show: Show,
  leg: Leg,
  course: Course,
  first: Int,
  count: Int,
) -> Bool {
  is_stretch(script, leg.name(), false, first, count)
    and identical(show, script.show)
    and identical(leg, script.legs[script.leg_of(first)])
    and leg.way is :run(run)
    and identical(run.cue, course.cue)
    and run.skylines == course.skylines
}

spec fn run_text(name: Str, machine: Projector, tick: Int) -> List<u8> {
  ended(
    cells([tick])
      + name.bytes
      + ",run,".bytes
      + cells(positions_of(machine))
      + cells(shutters_of(machine))
  )
}

proof fn run_ticks_join(
  script: Script,
  show: Show,
  leg: Leg,
  course: Course,
  first: Int,
  count: Int,
  tick: Int,
) {
  require is_run_stretch(script, show, leg, course, first, count), first < tick < first + count

  spec before = script.move_of(tick - 1).0
  claim script.has_tick(tick) and script.move_of(tick - 1).1 == before.ticks
  claim script.move_of(tick)
    == (
      Move {
        ..before,
        from: before.to,
        to: stepped(show, course.cue, tick - leg.start, before.to),
        ticks: 1,
        lighting: course.lighting(show, tick - leg.start),
      },
      1,
    )

  rules.ticks_are_in_one_leg(script, script.leg_of(first), tick - 1)
  rules.ticks_are_in_one_leg(script, script.leg_of(first), tick)
}

proof fn run_is_row(
  script: Script,
  show: Show,
  leg: Leg,
  course: Course,
  machine: Projector,
  first: Int,
  count: Int,
  tick: Int,
) {
  require is_run_stretch(script, show, leg, course, first, count), first <= tick < first + count
  require is_at(machine, script, tick)

  claim run_text(leg.name(), machine, tick) == row_text(script, tick)

  machine_is_at(machine, script, tick)
}

proof fn numbers_are_cells(ramps: [Ramp], label: [u8], row: Int, tick: Int, positions: [Int]) {
  require positions.size < ramps.size, ramps[0].at(row) == tick
  require every axis, position in positions { ramps[1 + axis].at(row) == position }
  decreases positions.size

  claim stencil.numbers(ramps, label, row, 1 + positions.size)
    == cells([tick]) + label + cells(positions)

  if positions.size > 0 {
    numbers_are_cells(ramps, label, row, tick, positions[..positions.size - 1])
  }
}

proof fn flags_are_cells(text: [u8], flags: [Int]) {
  require text.size == 2 * flags.size
  require every at, flag in flags {
    0 <= flag <= 1 and text[2 * at] == '0' + flag and text[2 * at + 1] == ','
  }

  decreases flags.size

  claim text == cells(flags)

  if flags.size > 0 {
    flags_are_cells(text[..text.size - 2], flags[..flags.size - 1])
  }
}

proof fn lines_are_rows(
  script: Script,
  ramps: [Ramp],
  label: [u8],
  tail: [u8],
  first: Int,
  from: Int,
  to: Int,
) {
  require every row in from..to {
    line(ramps, label, tail, row) == row_text(script, first + row)
  }

  decreases to - from

  claim lines(ramps, label, tail, from, to) == rows_text(script, first + from, first + to)

  if from < to {
    lines_are_rows(script, ramps, label, tail, first, from, to - 1)
  }
}

proof fn rows_join(script: Script, first: Int, middle: Int, end: Int) {
  require first <= middle <= end
  decreases end - middle

  claim rows_text(script, first, end)
    == rows_text(script, first, middle) + rows_text(script, middle, end)

  if middle < end { rows_join(script, first, middle, end - 1) }
}
