import ./helpers { local_time }

fn days(text: Str) -> Int? { Date.parse(text)?.days_from_2000 }

test "days are counted from 2000, across leap days and the year 0" {
  expect days("2000-01-01") == 0
  expect days("2000-03-01") == 60
  expect days("1970-01-01") == -10_957
  expect days("-4713-11-24") == -2_451_545  // This is Julian day 0.
}

test "a year is 365 days, or 366 if it has a 29 February" (year: Year) {
  is_leap = year % 4 == 0 and (year % 100 != 0 or year % 400 == 0)
  expect (days("{year}-02-29") is not none) == is_leap
  first = days("{year}-01-01") else panic("it's a date")
  expect days("{year}-12-31") == first + 364 + Int(is_leap)
  if year > -999_999 { expect days("{year - 1}-12-31") == first - 1 }
}

test "what isn't a date is refused" {
  expect days(each("", "2027", "2027-1-8", "2027-13-01", "2027-04-31", "1000000-01-01")) is none
}

test "what isn't a time is refused" {
  expect parse_clock(each("", "21", "24:00", "9:00", "21:60", "21:00:60", "21:00:00:00")) is none
}

test "a time prints as it was written" {
  (date, clock) = each(("-2800-12-21", "06:05"), ("14000-01-01", "23:59:59"))
  when = LocalTime {
    date: Date.parse(date) else panic("it's a date"),
    clock: parse_clock(clock) else panic("it's a time"),
  }

  expect "{when}" == "{date} {clock}"
}

test "a date comes back from its count of days" (year: Year, month: time.Month, day: time.Day) {
  date = Date.parse("{year}-{month.zero_pad(2)}-{day.zero_pad(2)}") else return
  expect Date.after_2000(date.days_from_2000) == date
}

// Returns the date and clock after each of a few ticks.
fn passing(from: Str, to: Str, spin: Spin, ticks: Int) -> Text {
  ends = [from, to].map(text => local_time(text.cut(' ').0, text.cut(' ').1 else "00:00"))
  List
    .filled_by(ticks, tick => "{ends[0].toward(ends[1], spin, tick + 1, ticks).to_minute()}")
    .join(", ")
}

test "time passes evenly either way, and is read to the minute before" {
  expect passing("2027-01-08 17:00", "2027-01-09 07:00", :on, 2)
    == "2027-01-09 00:00, 2027-01-09 07:00"
  expect passing("0-01-01 00:00:01", "-1-12-31 23:59:58", :on, 3)
    == "0-01-01 00:00, -1-12-31 23:59, -1-12-31 23:59"
}

test "with no spin the clock goes the shorter way round, or forward for 12 hours" {
  expect passing("2027-01-01 02:00", "2027-01-21 22:00", :off, 2)
    == "2027-01-11 00:00, 2027-01-21 22:00"
  expect passing("2027-01-21 18:00", "2027-01-01 06:00", :off, 2)
    == "2027-01-11 00:00, 2027-01-01 06:00"
  expect passing("2027-01-01 06:00", "2027-01-21 18:00:01", :off, 2)
    == "2027-01-11 00:00, 2027-01-21 18:00"
}

test "a moment isn't rounded to seconds, and a million ticks can cross the whole calendar" {
  (noon, next) = (local_time("2000-01-01", "12:00"), local_time("2000-01-01", "12:00:01"))
  expect noon.toward(next, :on, 1, 1_000_000).days_from_epoch() == 1.0 / 86_400_000_000.0

  (first, last) = (local_time("-999999-01-01", "00:00"), local_time("999999-12-31", "23:59:59"))
  end = first.toward(last, each(Spin.all), 1_000_000, 1_000_000)
  expect end.days_from_epoch() == last.instant().days_from_epoch()
  expect end.days_from_noon() == last.instant().days_from_noon()
}
