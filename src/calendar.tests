import time

fn days_between(calendar: Calendar, from: Str, to: Str) -> Int? {
  (try calendar.parse(to) - try calendar.parse(from)) / seconds_per_day
}

test days_between {
  :equal_months, "1850-01-01", "1851-01-01" => 360
  :equal_months, "1850-02-30", "1850-03-01" => 1
  :equal_months, "1850-01-01", "1850-01-31" => none
  :no_leap, "2000-02-01", "2000-03-01"      => 28
  :no_leap, "2000-02-01", "2000-02-29"      => none
  :all_leap, "2001-02-01", "2001-03-01"     => 29
  :julian, "1900-02-01", "1900-03-01"       => 29
  :gregorian, "1900-02-01", "1900-03-01"    => 28
  :gregorian, "2000-02-01", "2000-03-01"    => 29
  :gregorian, "2000-02-01", "2000-02-30"    => none
  :all_leap, "0-01-01", "999999-12-31"      => 365_999_999
}

fn months_later(calendar: Calendar, from: Str, months: Size) -> Text? {
  calendar.format(try calendar.plus_months(try calendar.parse(from), months))
}

test months_later {
  :equal_months, "1850-01-30", 1  => "1850-02-30"
  :no_leap, "2000-01-31", 1       => "2000-02-28"
  :gregorian, "2000-01-31", 1     => "2000-02-29"
  :gregorian, "2000-01-31", 2     => "2000-03-31"
  :julian, "0001-12-01T06:30", 13 => "0003-01-01T06:30"
  :all_leap, "999999-12-01", 1    => none
}

test "what isn't a date is refused" {
  text = each("", "1850", "1850-1-1", "1850-13-01", "1850-01-00", "-1-01-01", "9999999-01-01")
  expect Calendar.no_leap.parse(text) is none
}

test "what isn't a time of day is refused" {
  clock = each("", "06", "6:00", "24:00", "00:60", "00:00:60", "00:00:00Z")
  expect Calendar.no_leap.parse("1850-01-01T{clock}") is none
}

test "a time reads back as it was written" (calendar: Calendar, moment: ModelTime) {
  expect calendar.parse(calendar.format(moment)) == moment
}

test "the Gregorian calendar agrees with std's on every day of a cycle" {
  first = time.Date.of(0, 1, 1) else panic("std has a year 0")
  for number in 0..=146_097 {
    ours = Calendar.gregorian.date_of(number)
    expect first.plus_days(number) == time.Date.of(ours.year, ours.month, ours.day)
  }
}

test "a calendar is found by its CF name, and its cycle has the stated length" {
  calendar = each(Calendar.all)
  expect Calendar.from_cf_name(calendar.cf_name) == calendar
  expect days_between(calendar, "1850-01-01", "2250-01-01") == calendar.days_in_400_years
}

expect Calendar.from_cf_name("365_day") == :no_leap
expect Calendar.from_cf_name("366_day") == :all_leap

// CF's "standard" changes from Julian to Gregorian in 1582, so neither can stand in for it.
expect Calendar.from_cf_name("standard") is none
