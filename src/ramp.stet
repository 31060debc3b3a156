// A number that changes at an even rate from row to row, as a tick or a moving motor's position
// does.
import ./drive { Drive, paced }

// It changes by `distance` in `period` rows. `carry` is the part of a step that it has yet to make.
pub data Ramp { value: Int, distance: Int = 1, period: Int = 1, carry: Int = 0 }
  where 0 <= carry < period

// The value in a later row.
pub spec fn Ramp.at(self, row: Int) -> Int {
  @value + (@carry + @distance * row).floor_div(@period)
}

// Its rows are the ticks of a drive's move, from the one that the drive has just run.
pub fn Ramp.of(drive: Drive) -> Ramp {
  claim every row: Size {
    result.at(row) == paced(drive.start, drive.target, drive.ticks, drive.ticks_done + row)
  } by {
    carries_whole_steps(
      drive.position - drive.start,
      drive.carry + (drive.target - drive.start) * row,
      drive.ticks,
    )
  }

  Ramp {
    value: drive.position,
    distance: drive.target - drive.start,
    period: drive.ticks,
    carry: drive.carry,
  }
}

pub fn Ramp.after(self, rows: Size) -> Ramp {
  claim result.value == @at(rows)
  claim every later: Size { result.at(later) == @at(rows + later) }

  carried = @carry + @distance * rows
  steps = carried.floor_div(@period)
  Ramp { ..self, value: @value + steps, carry: carried - steps * @period }
}

// Returns how many rows, counting this one, have a value in a range, or none if all of them do.
pub fn Ramp.rows_within(self, low: Int, high: Int) -> Int? {
  require low <= @value <= high
  claim if result is some(count) { count > 0 }
  claim every row: Size {
    (low <= @at(row) <= high) == (result is none or row < (result else 0))
  }

  if @distance > 0 {
    ((high + 1 - @value) * @period - @carry).ceil_div(@distance)
  } else if @distance < 0 {
    ((@value - low) * @period + @carry) / -@distance + 1
  } else {
    none
  }
}

proof fn carries_whole_steps(steps: Int, carry: Int, period: Int) {
  require period > 0

  claim (steps * period + carry).floor_div(period) == steps + carry.floor_div(period)
}
