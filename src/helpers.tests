import ./calendar { Date, LocalTime }

pub fn local_time(date: Str, clock: Str) -> LocalTime {
  LocalTime {
    date: Date.parse(date) else panic("it's a date"),
    clock: calendar.parse_clock(clock) else panic("it's a time"),
  }
}
