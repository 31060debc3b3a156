fn days(text: Str) -> Int? { Date.parse(text)?.days_from_2000 }

test "days are counted from 2000, across leap days and the year 0" {
  expect days("2000-01-01") == 0
  expect days("2000-03-01") == 60
  expect days("1970-01-01") == -10_957
  expect days("-4713-11-24") == -2_451_545  // This is Julian day 0.
}

test "a year is 365 days, or 366 if it has a 29 February" (year: Year) {
  is_leap = year % 4 == 0 and (year % 100 != 0 or year % 400 == 0)
  expect (days("{year}-02-29") is not none) == is_leap
  first = days("{year}-01-01") else panic("it's a date")
  expect days("{year}-12-31") == first + 364 + Int(is_leap)
  if year > -999_999 { expect days("{year - 1}-12-31") == first - 1 }
}

test "what isn't a date is refused" {
  expect days(each("", "2027", "2027-1-8", "2027-13-01", "2027-04-31", "1000000-01-01")) is none
}

test "what isn't a time is refused" {
  expect parse_clock(each("", "21", "24:00", "9:00", "21:60", "21:00:60", "21:00:00:00")) is none
}

test "a time prints as it was written" {
  (date, clock) = each(("-2800-12-21", "06:05"), ("14000-01-01", "23:59:59"))
  when = LocalTime {
    date: Date.parse(date) else panic("it's a date"),
    clock: parse_clock(clock) else panic("it's a time"),
  }

  expect "{when}" == "{date} {clock}"
}
