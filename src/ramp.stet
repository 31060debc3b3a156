// A number that changes at an even rate from row to row, as a tick or a moving motor's position
// does.
import ./drive { Drive }

// It changes by `distance` in `period` rows. `carry` is the part of a step that it has yet to make.
pub data Ramp { value: Int, distance: Int = 1, period: Int = 1, carry: Int = 0 }

// Its rows are the ticks of a drive's move, from the one that the drive has just run.
pub fn Ramp.of(drive: Drive) -> Ramp {
  Ramp {
    value: drive.position,
    distance: drive.target - drive.start,
    period: drive.ticks,
    carry: drive.carry,
  }
}

pub fn Ramp.after(self, rows: Size) -> Ramp {
  carried = @carry + @distance * rows
  steps = carried.floor_div(@period)
  Ramp { ..self, value: @value + steps, carry: carried - steps * @period }
}

// Returns how many rows, counting this one, have a value in a range, or none if all of them do.
pub fn Ramp.rows_within(self, low: Int, high: Int) -> Int? {
  require low <= @value <= high

  if @distance > 0 {
    ((high + 1 - @value) * @period - @carry).ceil_div(@distance)
  } else if @distance < 0 {
    ((@value - low) * @period + @carry) / -@distance + 1
  } else {
    none
  }
}
