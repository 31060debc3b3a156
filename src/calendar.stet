// Dates in the Gregorian calendar, extended far enough each way to show precession.
import time

pub type Year = Int where -999_999 <= it <= 999_999

// The year 0 is 1 BC, as astronomers count.
pub type Date { year: Year, month: time.Month, day: time.Day, days_from_2000: Int }

// Reads a date such as 2027-01-08 or -2800-12-21.
pub fn Date.parse(text: Str) -> Date? {
  (year_and_month, some(day_digits)) = text.cut_last('-') else return none
  (year_digits, some(month_digits)) = year_and_month.cut_last('-') else return none
  year = try Year.of(try year_digits.to_int())
  month = try two_digits(month_digits)
  day = try two_digits(day_digits)

  // The calendar repeats every 400 years, which brings any year into the library's range.
  in_cycle = try time.Date.of(2000 + year.floor_mod(400), month, day)
  cycles = (year - 2000).floor_div(400)
  days = time.days_between(time.Date { year: 2000, month: 1, day: 1 }, in_cycle)
  Date { year, month: in_cycle.month, day: in_cycle.day, days_from_2000: cycles * 146_097 + days }
}

Date is Shown {
  fn text(self) -> Text { "{@year}-{@month.zero_pad(2)}-{@day.zero_pad(2)}" }
}

// Local mean solar time, which is 12:00 when the sun is near its highest.
pub data LocalTime { date: Date, clock: time.TimeOfDay }

pub LocalTime is Shown {
  fn text(self) -> Text {
    seconds = if @clock.second == 0 { "" } else { ":{@clock.second.zero_pad(2)}" }
    "{@date} {@clock.hour.zero_pad(2)}:{@clock.minute.zero_pad(2)}{seconds}"
  }
}

// Reads a time such as 21:30 or 21:30:15.
pub fn parse_clock(text: Str) -> time.TimeOfDay? {
  match text.split(':').map(two_digits) {
    [some(hour), some(minute)] => time.TimeOfDay.of(hour, minute, 0)
    [some(hour), some(minute), some(second)] => time.TimeOfDay.of(hour, minute, second)
    else => none
  }
}

fn two_digits(text: Str) -> Int? {
  if text.size != 2 { return none }
  Int(try text.parse_digits(10))
}

// Returns the part of a day since noon, which is negative in the morning.
pub fn LocalTime.days_from_noon(self) -> F64 {
  F64(@clock.ms_since_midnight()) / 86_400_000.0 - 0.5
}

pub const seconds_in_day = 86_400

// The epoch is noon on 2000-01-01.
pub fn LocalTime.seconds_from_epoch(self) -> Int {
  @date.days_from_2000 * seconds_in_day + @clock.ms_since_midnight() / 1000 - seconds_in_day / 2
}

pub fn LocalTime.days_from_epoch(self) -> F64 {
  // Just around the epoch, the rounding in `days_from_noon` would be a large part of the answer.
  if @date.days_from_2000 == 0 { return F64(@seconds_from_epoch()) / F64(seconds_in_day) }
  F64(@date.days_from_2000) + @days_from_noon()
}
