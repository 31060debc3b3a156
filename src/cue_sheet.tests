import sim
import ./motors { degree_motors }

// With one step in a tick, the latitude takes as many ticks as it has steps to make.
fn show_of(rate: Int, steps: Int, settings: Str) -> Show {
  motors = degree_motors.set(:latitude, turn: 4 * steps, speed: 1)
  Show.parse(motors.then("rate {rate}\ncue a date 2000-01-01 time 17:18 latitude 90 {settings}"))
}

fn sheet_of(show: Show) -> List<List<Text>> {
  cue_sheet(show, plan.legs_of(show)).lines().map(line => line.words().map(word => Text(word)))
}

test "every number of seconds has two decimals, and one more for each ten times the rate" {
  (rate, decimals) = each(
    (1, 2),
    (100, 2),
    (101, 3),
    (1000, 3),
    (1001, 4),
    (10_001, 5),
    (100_001, 6),
    (1_000_000, 6),
  )
  sheet = sheet_of(show_of(rate, 7, ""))
  for seconds in [sheet[1][4], sheet[1][6], sheet[1][7], sheet[2][1], sheet[sheet.size - 1][3]] {
    expect seconds.cut('.').1?.size == decimals
  }
}

fn check_copy(rate: Int, steps: Int, hold_ticks: Int) {
  show = show_of(rate, steps, "hold {(F64(hold_ticks) / F64(rate)).to_fixed(9)}")
  row = sheet_of(show)[1]
  again = show_of(rate, steps, "jump {row[4]} hold {row[7]}")
  expect plan.legs_of(again).map(leg => (leg.way.ticks(), leg.hold_ticks))[0] == (steps, hold_ticks)
}

// The decimals have least to spare at a rate that's just under a power of ten, and for a time
// that's about halfway between two of them.
test "a jump's or a hold's time, copied from the sheet, gives the same ticks" (shortfall: u8) {
  power = 10.pow(6 - Sim.below(7))
  rate = sim.one_of([max(power - shortfall, 1), max(power - 1, 1), 1 + Sim.below(power)])
  ticks = List.filled_by(2, _ => {
    sim.one_of([1 + Sim.below(rate), (rate / 2 + Sim.below(9) - 4).clamp(1, rate)])
  })

  check_copy(rate, ticks[0], sim.one_of([999_999, Sim.below(1_000_000), 0]) * rate + ticks[1])
}

test "a copied hold gives the same ticks, even where floating point would miss by one" {
  check_copy(999_999, 1, 999_998_500_001)
}
