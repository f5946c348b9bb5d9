fn next_restart(calendar: Calendar, start: Str, interval: Str, from: Str) -> Text? {
  schedule = Schedule {
    calendar,
    start: try calendar.parse(start),
    interval: try Interval.parse(interval),
  }

  calendar.format(try schedule.date(schedule.first_from(try calendar.parse(from))))
}

test next_restart {
  :equal_months, "1850-01-01", "3 months", "1850-01-01"          => "1850-04-01"
  :equal_months, "1850-01-01", "3 months", "1850-04-01"          => "1850-04-01"
  :equal_months, "1850-01-01", "3 months", "1850-04-01T00:00:01" => "1850-07-01"
  :equal_months, "1850-01-01", "59 days", "1850-01-02"           => "1850-02-30"
  :no_leap, "1852-01-01", "59 days", "1852-01-02"                => "1852-03-01"
  :gregorian, "1852-01-01", "59 days", "1852-01-02"              => "1852-02-29"
  :gregorian, "1850-01-31", "1 month", "1850-02-01"              => "1850-02-28"
  :gregorian, "1850-01-31", "1 month", "1850-03-01"              => "1850-03-31"
  :julian, "0001-01-01", "10 years", "20000-01-01"               => "20001-01-01"
  :all_leap, "0000-01-01", "1 year", "999999-01-02"              => none
}

fn rounded_down(calendar: Calendar, start: Str, interval: Str, date: Str) -> Text? {
  schedule = Schedule {
    calendar,
    start: try calendar.parse(start),
    interval: try Interval.parse(interval),
  }

  calendar.format(try schedule.round_down(try calendar.parse(date)))
}

test rounded_down {
  :equal_months, "1850-04-01", "1 year", "1853-04-01"       => "1853-04-01"
  :equal_months, "1850-04-01T12:00", "1 year", "1853-04-01" => "1852-04-01T12:00"
  :equal_months, "1850-04-01", "1 year", "1850-04-01"       => "1850-04-01"
  :equal_months, "1850-04-01", "1 year", "1849-04-01"       => none
  :gregorian, "1852-01-01", "365 days", "1853-01-01"        => "1852-12-31"
  :gregorian, "1852-02-29", "1 year", "1855-12-01"          => "1855-02-28"
  :gregorian, "1852-02-29", "1 year", "1856-02-29"          => "1856-02-29"
  :all_leap, "0000-01-01", "1 year", "999999-12-31"         => "999999-01-01"
}

test "what isn't an interval is refused" {
  text = each("", "month", "0 days", "-1 days", "1.5 years", "2 weeks", "366000000 years")
  expect Interval.parse(text) is none
}

test "the next restart is never before the time, and skips none" (
  schedule: Schedule,
  time: ModelTime,
) {
  number = schedule.first_from(time)
  if schedule.date(number) is some(date) { expect date >= time }
  if number > 1 {
    expect schedule.date(number - 1) is some(before) and before < time
  }
}
