// Checks the rules on the CSV that's printed for drawn shows, as a motor controller would read it.
// The limits and the geometry are the test's own.
import math { tau }
import sim
import ./cue_sheet { cue_sheet }
import ./drawn { Drawn, Lamps, Lapse, Visit }
import ./helpers { printed_timeline, textbook_beam }
import ./real_sky { angles_in_run, true_angles }
import ./statement { Mistake }

data Row {
  cue: Text,
  is_hold: Bool,
  is_run: Bool = false,
  positions: List<Int>,
  are_open: List<Bool>,
}

// The first row is the machine at park, so that a row's index is its tick.
fn rows_of(drawn: Drawn) -> List<Row> {
  lines = printed_timeline(drawn.show()).utf8_lossy().lines().map(line => Text(line))
  axes = drawn.gears.size
  expect lines[0].split(',').list()[3..3 + axes].join(",")
    == drawn.gears.map(gear => gear.name).join(",")

  var rows: List<Row> = [
    Row { cue: "", is_hold: true, positions: List.filled(axes, 0), are_open: [] },
  ]
  for line in lines[1..] {
    cells = line.split(',').list()
    expect cells[0] == "{rows.size}" and cells.size == 3 + axes + drawn.planets.size
    rows.push(Row {
      cue: cells[1],
      is_hold: cells[2] == "hold",
      is_run: cells[2] == "run",
      positions: cells[3..3 + axes].map(cell => cell.to_int() else panic("it's a number")),
      are_open: cells[3 + axes..].map(cell => cell == "1"),
    })
  }

  rows
}

// What some rows need of a motor: its most steps in a tick of a run, and its cable's ends in steps.
data Needs { run_speed: Int = 0, lowest: Int = 0, highest: Int = 0 }

fn needs(rows: [Row], axis: Int) -> Needs {
  var found = Needs {}
  for tick in 1..rows.size {
    position = rows[tick].positions[axis]
    if rows[tick].is_run {
      found.run_speed = max(found.run_speed, (position - rows[tick - 1].positions[axis]).abs())
    }

    found.lowest = min(found.lowest, position)
    found.highest = max(found.highest, position)
  }

  found
}

// Returns the ends of the shortest cable that will do, in whole degrees.
fn Needs.cable(self, turn: Int) -> (Int, Int) {
  ((360 * @lowest).floor_div(turn), (360 * @highest).ceil_div(turn))
}

// This has a bit for each of a lamp's five axes.
const all_moved = 0b11111

// Each of the lamp's five axes is as it is in `after` if it has a bit in `moved`, or else as in
// `before`.
fn height(drawn: Drawn, lamp: Int, before: Row, after: Row, moved: Int) -> F64 {
  axes = [0, 1, 2, 3 + 2 * lamp, 4 + 2 * lamp]
  angles = List.filled_by(5, index => {
    (axis, row) = (axes[index], if (moved >> index) & 1 == 1 { after } else { before })
    tau * F64(row.positions[axis]) / F64(drawn.gears[axis].turn)
  })

  textbook_beam(angles, drawn.obliquity.to_radians()).2
}

// Returns how far a lamp's five axes turn together, in radians, given each axis's steps.
fn swing(drawn: Drawn, lamp: Int, steps: fn(Int) -> Int) -> F64 {
  [0, 1, 2, 3 + 2 * lamp, 4 + 2 * lamp].sum(axis => {
    tau * F64(steps(axis)) / F64(drawn.gears[axis].turn)
  })
}

fn check_harmless(drawn: Drawn) {
  rows = rows_of(drawn)
  var longest_moves = List<Int>()
  for tick in 1..rows.size {
    (before, row) = (rows[tick - 1], rows[tick])
    if row.is_run and before.is_hold {
      ticks = rows[tick..].find_where(later => later.is_hold) else panic("a run ends in a hold")
      longest_moves = List.filled_by(
        drawn.gears.size,
        axis => needs(rows[tick - 1..tick + ticks], axis).run_speed,
      )
    }

    for axis, gear in drawn.gears {
      expect gear.low * gear.turn <= 360 * row.positions[axis] <= gear.high * gear.turn
      expect (row.positions[axis] - before.positions[axis]).abs()
        <= if row.is_hold { 0 } else { gear.speed }
    }

    for lamp, is_open in row.are_open {
      last = height(drawn, lamp, before, row, all_moved)
      if row.cue == "(park)" {
        expect not is_open
      } else if is_open {
        // The motors may step in any order, so there are 31 other sets of axes that could have
        // moved so far. Trying each of them in every tick would be slow, so they take turns.
        some_moved = tick % all_moved
        expect last > 0.0 and height(drawn, lamp, before, row, some_moved) > 0.0
        expect last
          > swing(drawn, lamp, axis => (row.positions[axis] - before.positions[axis]).abs())
      } else if row.is_hold {
        expect last < 2e-5
      } else if row.is_run {
        expect last < 2e-5 + swing(drawn, lamp, axis => longest_moves[axis] + 1)
      }
    }
  }

  expect rows[rows.size - 1].positions == rows[0].positions
}

test "no row harms a motor, or lights the audience" (lamps: Lamps) {
  set_time_limit(120s)
  check_harmless(Drawn(lamps, slowest: 600))
}

// The cables are also moved along by whole turns, so that the jumps have to wind them another way.
test "no row harms a motor or lights the audience, in runs that only just fit" (lamps: Lamps) {
  set_time_limit(120s)
  var drawn = Drawn.with_runs(lamps)
  rows = rows_of(drawn)
  for axis, edit gear in drawn.gears {
    needed = needs(rows, axis)
    (low, high) = needed.cable(gear.turn)
    shift = 360 * sim.one_of([0, -low / 360, -high / 360])
    gear.speed = max(needed.run_speed, gear.turn.ceil_div(20))
    (gear.low, gear.high) = (low + shift, high + shift)
  }

  check_harmless(drawn)
}

test "no row harms a motor or lights the audience, in a show with timed jumps" (lamps: Lamps) {
  set_time_limit(120s)
  check_harmless(Drawn(lamps, slowest: 100).timed())
}

test "a motor that's a step too slow for a run is named" (lamps: Lamps) {
  set_time_limit(120s)
  var drawn = Drawn.with_runs(lamps)
  axis = Sim.below(drawn.gears.size)
  most = needs(rows_of(drawn), axis).run_speed
  if most < 2 { return }
  drawn.gears[axis].speed = most - 1
  message = "{drawn.gears[axis].name} needs {most} steps in a tick, but its speed is {most - 1}"
  expect plan.legs_of(drawn.show()) fails Mistake { message, .. }
}

test "the cue sheet's used cable and travel are the timeline's" (lamps: Lamps) {
  set_time_limit(120s)
  drawn = Drawn.with_runs(lamps)
  (rows, show) = (rows_of(drawn), drawn.show())
  sheet = cue_sheet(show, plan.legs_of(show))
  for axis, gear in drawn.gears {
    used = needs(rows, axis)
    var travel = 0
    for tick in 1..rows.size {
      travel += (rows[tick].positions[axis] - rows[tick - 1].positions[axis]).abs()
    }

    degrees = [used.lowest, used.highest, travel].map(
      steps => (360.0 * F64(steps) / F64(gear.turn)).to_fixed(1)
    )
    line =
      sheet.lines().first_where(line => line.starts_with("{gear.name} ")) else panic("it's listed")
    expect line.words().list()[2..].join(" ") == "{degrees[0]}..{degrees[1]} {degrees[2]}"
  }
}

// Returns the sine of a planet's altitude, from the true angles of all the axes.
fn sky_height(drawn: Drawn, lamp: Int, angles: [F64]) -> F64 {
  textbook_beam(angles[..3] + angles[3 + 2 * lamp..5 + 2 * lamp], drawn.obliquity.to_radians()).2
}

// Draws one slow run, with a planet on the horizon halfway through. The clock, the date or the
// latitude takes it there, either way.
fn across_horizon(lamps: Lamps) -> Drawn {
  drawn = Drawn.with_runs(max(lamps, 1))
  middle = Visit { ..drawn.visits[0], day: 14, minute: 300 + Sim.below(800) }
  lamp = Sim.below(drawn.planets.size)
  [at_equator, at_pole] = [0.0, 90.0].map(latitude => {
    sky_height(drawn, lamp, true_angles(drawn, Visit { ..middle, latitude }))
  }) else panic("there are two")

  level = (-at_equator / at_pole).atan().to_degrees()
  size = sim.one_of([1, -1]) * sim.one_of([1, 3, 13])
  (minutes, days, degrees) =
    sim.one_of([(size, 0, 0.0), (20 * size, 0, 0.0), (0, size, 0.0), (0, 0, F64(size) / 10.0)])
  var visits = [-1, 1].map(side => Visit {
    ..middle,
    name: "side{side}",
    day: middle.day + side * days,
    minute: middle.minute + side * minutes,
    latitude: (level + F64(side) * degrees).clamp(-90.0, 90.0),
  })

  visits[1].run = Lapse { ticks: 200 + Sim.below(400), spins: days == 0 }
  Drawn { ..drawn, visits }
}

// README.md allows rounding to decide when the height changes by under 0.002 seconds of arc.
fn check_no_blink(drawn: Drawn) {
  rows = rows_of(drawn)
  for index, visit in drawn.visits {
    run = visit.run else continue
    first = rows.find_where(row => row.cue == visit.name) else panic("a run has rows")
    skies = List.filled_by(run.ticks, done => {
      angles_in_run(drawn, drawn.visits[index - 1], visit, F64(done + 1) / F64(run.ticks))
    })

    for done in 1..run.ticks {
      for lamp, is_open in rows[first + done].are_open {
        if is_open == rows[first + done - 1].are_open[lamp] { continue }
        rise = sky_height(drawn, lamp, skies[done]) - sky_height(drawn, lamp, skies[done - 1])
        expect (if is_open { rise } else { -rise }) > -(0.002 / 3600.0).to_radians()
      }
    }
  }
}

test "in a run, a lamp only opens as its planet rises, and only shuts as it sinks" (
  lamps: Lamps,
  is_slow: Bool,
) {
  set_time_limit(120s)
  check_no_blink(if is_slow { across_horizon(lamps) } else { Drawn.with_runs(lamps) })
}

test "no row of a slow run lights the audience, or shuts a lamp too early" (lamps: Lamps) {
  set_time_limit(120s)
  check_harmless(across_horizon(lamps))
}

// Before each jump but the first, adds a cue that's within four hours of where the motors are.
fn with_near_cues(visits: [Visit]) -> List<Visit> {
  var all = List<Visit>()
  for index, visit in visits {
    all.push(visit)
    if visits.get(index + 1)?.run is not none { continue }
    minute = (visit.minute + Sim.below(481) - 240).floor_mod(1440)
    all.push(Visit { ..visit, name: "near{index}", minute, run: none })
  }

  all
}

// Returns how many of the rows are in a hold or a run, before the next jump.
fn until_jump(rows: [Row]) -> Int {
  rows.find_where(row => not row.is_hold and not row.is_run) else rows.size
}

test "no jump to a cue passes up a way of at most an eighth of a turn that has room" (
  lamps: Lamps,
) {
  set_time_limit(120s)
  var drawn = Drawn.with_runs(lamps)
  drawn.visits = with_near_cues(drawn.visits)
  loose = rows_of(drawn)
  for axis, edit gear in drawn.gears {
    (low, high) = needs(loose, axis).cable(gear.turn)
    gear.low = low - Sim.below(500)
    gear.high = high + Sim.below(500)
  }

  rows = rows_of(drawn)
  var start = 0
  for tick in 1..rows.size {
    if rows[tick].is_hold and start < tick - 1 and rows[tick].cue != "(park)" {
      for axis, gear in drawn.gears {
        steps = rows[tick].positions[axis] - rows[start].positions[axis]
        turns = (2 * steps + gear.turn).floor_div(2 * gear.turn)
        if 8 * (steps - turns * gear.turn).abs() > gear.turn { continue }
        has_room = rows[tick..tick + until_jump(rows[tick..])].all(row => {
          position = row.positions[axis] - turns * gear.turn
          gear.low * gear.turn <= 360 * position <= gear.high * gear.turn
        })

        expect has_room == (turns == 0)
      }
    }

    if rows[tick].is_hold or rows[tick].is_run { start = tick }
  }
}

// Returns the fewest ticks in which every motor can make a jump.
fn fewest_ticks(drawn: Drawn, from: [Int], to: [Int]) -> Int {
  var fewest = 0
  for axis, gear in drawn.gears {
    fewest = max(fewest, (to[axis] - from[axis]).abs().ceil_div(gear.speed))
  }

  fewest
}

fn check_pace(drawn: Drawn) {
  rows = rows_of(drawn)
  var start = 0
  visits = drawn.visits.map(visit => (visit.name, visit.jump, visit.hold))
  for (name, jump, hold) in visits + [("(park)", none, 1)] {
    ticks = rows[start + 1..].find_where(row => row.is_hold) else panic("a jump ends in a hold")
    (from, to) = (rows[start].positions, rows[start + ticks].positions)
    expect rows[start + 1..start + ticks + hold + 1].all(row => row.cue == name)
    expect ticks == (jump else fewest_ticks(drawn, from, to))
    for done in 1..=ticks {
      for axis, position in rows[start + done].positions {
        expect ((position - from[axis]) * ticks - (to[axis] - from[axis]) * done).abs() < ticks
      }
    }

    expect rows[start + ticks + 1..start + ticks + hold + 1].all(row => row.is_hold)
    start += ticks + hold
  }

  expect start == rows.size - 1
}

test "each jump keeps an even pace, takes its slowest motor's time and is followed by its hold" (
  lamps: Lamps,
) {
  set_time_limit(120s)
  check_pace(Drawn(lamps, slowest: 200))
}

test "a timed jump keeps an even pace, and takes the time that its line gives" (lamps: Lamps) {
  set_time_limit(120s)
  check_pace(Drawn(lamps, slowest: 200).timed())
}

test "a timed jump that's a tick too short is refused" (lamps: Lamps) {
  var drawn = Drawn(lamps, slowest: 200)
  legs = plan.legs_of(drawn.show())
  index = Sim.below(drawn.visits.size)
  from = legs[(index - 1).floor_mod(legs.size)].targets
  fewest = fewest_ticks(drawn, from.map(Int), legs[index].targets.map(Int))
  if fewest < 2 { return }
  drawn.visits[index].jump = fewest - 1
  show = drawn.show()
  line = show.cues[index].line
  expect plan.legs_of(show) fails Mistake { line: some(line), .. }
}

test "timing jumps changes no row of a hold or a run, but for its tick" (
  lamps: Lamps,
  has_runs: Bool,
) {
  set_time_limit(120s)
  drawn = if has_runs { Drawn.with_runs(lamps) } else { Drawn(lamps, slowest: 100) }
  expect rows_of(drawn.timed()).filter(row => row.is_hold or row.is_run)
    == rows_of(drawn).filter(row => row.is_hold or row.is_run)
}
