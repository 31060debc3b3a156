// Dates in the Gregorian calendar, extended far enough each way to show precession.
import time

pub type Year = Int where -999_999 <= it <= 999_999

// The year 0 is 1 BC, as astronomers count.
pub type Date { year: Year, month: time.Month, day: time.Day, days_from_2000: Int }

const first_day = time.Date { year: 2000, month: 1, day: 1 }
const days_in_cycle = 146_097

// Reads a date such as 2027-01-08 or -2800-12-21.
pub fn Date.parse(text: Str) -> Date? {
  (year_and_month, some(day_digits)) = text.cut_last('-') else return none
  (year_digits, some(month_digits)) = year_and_month.cut_last('-') else return none
  year = try Year.of(try year_digits.to_int())
  month = try two_digits(month_digits)
  day = try two_digits(day_digits)

  // The calendar repeats every 400 years, which brings any year into the library's range.
  in_cycle = try time.Date.of(2000 + year.floor_mod(400), month, day)
  cycles = (year - 2000).floor_div(400)
  days = cycles * days_in_cycle + time.days_between(first_day, in_cycle)
  Date { year, month: in_cycle.month, day: in_cycle.day, days_from_2000: days }
}

fn Date.after_2000(days: Int) -> Date {
  in_cycle = first_day.plus_days(days.floor_mod(days_in_cycle)) else panic("it's before 2400")
  year = in_cycle.year + 400 * days.floor_div(days_in_cycle)
  Date { year, month: in_cycle.month, day: in_cycle.day, days_from_2000: days }
}

Date is Shown {
  fn text(self) -> Text { "{@year}-{@month.zero_pad(2)}-{@day.zero_pad(2)}" }
}

// Local mean solar time, which is 12:00 when the sun is near its highest.
pub data LocalTime { date: Date, clock: time.TimeOfDay }

pub LocalTime is Shown {
  fn text(self) -> Text {
    seconds = if @clock.second == 0 { "" } else { ":{@clock.second.zero_pad(2)}" }
    "{@date} {@clock.hour.zero_pad(2)}:{@clock.minute.zero_pad(2)}{seconds}"
  }
}

// Reads a time such as 21:30 or 21:30:15.
pub fn parse_clock(text: Str) -> time.TimeOfDay? {
  match text.split(':').map(two_digits) {
    [some(hour), some(minute)] => time.TimeOfDay.of(hour, minute, 0)
    [some(hour), some(minute), some(second)] => time.TimeOfDay.of(hour, minute, second)
    else => none
  }
}

fn two_digits(text: Str) -> Int? {
  if text.size != 2 { return none }
  Int(try text.parse_digits(10))
}

pub const seconds_in_day = 86_400

fn LocalTime.seconds_from_midnight(self) -> Int { @clock.ms_since_midnight() / 1000 }

// The epoch is noon on 2000-01-01.
pub fn LocalTime.seconds_from_epoch(self) -> Int {
  @date.days_from_2000 * seconds_in_day + @seconds_from_midnight() - seconds_in_day / 2
}

// Whether the clock follows the days as they pass, or only goes from one time of day to another.
pub type Spin = on | off

// Returns how many seconds the clock goes forward on the way to another time.
pub fn LocalTime.clock_seconds_to(self, end: LocalTime, spin: Spin) -> Int {
  seconds = end.seconds_from_epoch() - @seconds_from_epoch()
  forward = seconds.floor_mod(seconds_in_day)
  match spin {
    :on => seconds
    :off => if 2 * forward <= seconds_in_day { forward } else { forward - seconds_in_day }
  }
}

// A moment, and what the clock says then. Both count from midnight, in parts of a day that are
// small enough for nothing to be rounded.
pub type Instant { days_from_2000: Int, moment: Int, clock: Int, parts_in_day: Int }

pub fn LocalTime.instant(self) -> Instant {
  clock = @seconds_from_midnight()
  Instant {
    days_from_2000: @date.days_from_2000,
    moment: clock,
    clock,
    parts_in_day: seconds_in_day,
  }
}

// Returns the instant that's `done` of `ticks` of the way to another time.
pub fn LocalTime.toward(self, end: LocalTime, spin: Spin, done: Int, ticks: Int) -> Instant {
  parts_in_day = seconds_in_day * ticks
  start = i128(@seconds_from_midnight()) * ticks
  moment = start + i128(end.seconds_from_epoch() - @seconds_from_epoch()) * done
  clock = start + i128(@clock_seconds_to(end, spin)) * done
  Instant {
    days_from_2000: @date.days_from_2000 + Int(moment.floor_div(parts_in_day)),
    moment: Int(moment.floor_mod(parts_in_day)),
    clock: Int(clock.floor_mod(parts_in_day)),
    parts_in_day,
  }
}

// Returns the part of a day by which the clock is past noon, which is negative in the morning.
pub fn Instant.days_from_noon(self) -> F64 { F64(@clock) / F64(@parts_in_day) - 0.5 }

pub fn Instant.days_from_epoch(self) -> F64 {
  // Just around the epoch, rounding before noon is taken away would spoil much of the answer.
  if @days_from_2000 == 0 { return F64(@moment - @parts_in_day / 2) / F64(@parts_in_day) }
  F64(@days_from_2000) + (F64(@moment) / F64(@parts_in_day) - 0.5)
}

// Returns the moment's date, and the clock rounded down to the minute.
pub fn Instant.to_minute(self) -> LocalTime {
  minutes = @clock * 24 * 60 / @parts_in_day
  LocalTime {
    date: Date.after_2000(@days_from_2000),
    clock: time.TimeOfDay.from_ms_since_midnight(60_000 * minutes),
  }
}
