// The calendars that climate models use, and exact arithmetic on their dates.

pub const seconds_per_day = 86_400

// Every calendar repeats after 400 years. The names are those of the CF conventions.
pub table Calendar | cf_name: Str          | days_in_400_years: Int {
  equal_months     | "360_day"             | 144_000
  no_leap          | "noleap"              | 146_000
  all_leap         | "all_leap"            | 146_400
  julian           | "julian"              | 146_100
  gregorian        | "proleptic_gregorian" | 146_097
}

// Days since 0000-01-01. There's room for a million years in any calendar.
pub type DayNumber = Int where 0 <= it < 366_000_000

// Seconds since the start of 0000-01-01 in the run's calendar.
pub type ModelTime = Int where 0 <= it < 366_000_000 * seconds_per_day

const last_year = 366_000_000 / 360

type Year = Int where 0 <= it <= last_year
type Month = Int where 1 <= it <= 12
type Day = Int where 1 <= it <= 31

// Whether a date exists depends on the calendar, so ask `Calendar.has`.
pub data Date { year: Year, month: Month, day: Day }

pub fn Calendar.from_cf_name(name: Str) -> Calendar? {
  match name {
    "365_day" => :no_leap
    "366_day" => :all_leap
    else => Calendar.all.first_where(calendar => calendar.cf_name == name)
  }
}

fn Calendar.is_leap_year(self, year: Year) -> Bool {
  match self {
    :equal_months | :no_leap => false
    :all_leap => true
    :julian => year % 4 == 0
    :gregorian => year % 4 == 0 and (year % 100 != 0 or year % 400 == 0)
  }
}

fn Calendar.days_before_year(self, year: Int) -> Int {
  require 0 <= year <= last_year + 1

  match self {
    :equal_months => 360 * year
    :no_leap => 365 * year
    :all_leap => 366 * year
    :julian => 365 * year + (year + 3) / 4
    :gregorian => 365 * year + (year + 3) / 4 - (year + 99) / 100 + (year + 399) / 400
  }
}

const common_year_totals = [0, 31, 59, 90, 120, 151, 181, 212, 243, 273, 304, 334, 365]

fn Calendar.days_in_first_months(self, year: Year, months: Int) -> Int {
  require 0 <= months <= 12

  if self is :equal_months { return 30 * months }
  common_year_totals[months] + if months >= 2 and @is_leap_year(year) { 1 } else { 0 }
}

fn Calendar.days_in_month(self, year: Year, month: Month) -> Day {
  claim result == month_length(self, year, month)

  @days_in_first_months(year, month) - @days_in_first_months(year, month - 1)
}

pub fn Calendar.has(self, date: Date) -> Bool {
  claim result == (date.day <= month_length(self, date.year, date.month))

  date.day <= @days_in_month(date.year, date.month)
}

pub fn Calendar.day_number(self, date: Date) -> Int {
  @days_before_year(date.year) + @days_in_first_months(date.year, date.month - 1) + date.day - 1
}

pub fn Calendar.date_of(self, number: DayNumber) -> Date {
  claim @has(result) and @day_number(result) == number

  year = @year_of(number)
  day_of_year = number - @days_before_year(year)

  // No month has over 31 days, so this guess is the month or the one before it.
  guess = day_of_year / 31 + 1
  month = if day_of_year < @days_in_first_months(year, guess) { guess } else { guess + 1 }
  Date { year, month, day: day_of_year - @days_in_first_months(year, month - 1) + 1 }
}

fn Calendar.year_of(self, number: DayNumber) -> Year {
  claim @days_before_year(result) <= number < @days_before_year(result + 1)

  // Leap days come unevenly, so this can be a year out near New Year.
  guess = number * 400 / @days_in_400_years
  if number < @days_before_year(guess) { return guess - 1 }
  if number < @days_before_year(guess + 1) { guess } else { guess + 1 }
}

// Keeps the day of the month and the time of day. A month that's too short gives its last day.
// Returns none past the end of ModelTime.
pub fn Calendar.plus_months(self, time: ModelTime, months: Size) -> ModelTime? {
  claim if result is some(later) { is_months_after(self, time, months, later) }
  claim every later: ModelTime {
    if is_months_after(self, time, months, later) { result == later }
  }

  from = @date_of(time / seconds_per_day)
  months_since_zero = from.year * 12 + from.month - 1 + months
  year = try Year.of(months_since_zero / 12)
  month = months_since_zero % 12 + 1
  date = Date { year, month, day: min(from.day, @days_in_month(year, month)) }
  proof day_number_reads_back(self, date)
  ModelTime.of(@day_number(date) * seconds_per_day + time % seconds_per_day)
}

// Reads 1850-02-30, 1850-02-30T06:00 or 1850-02-30T06:00:00, if this calendar has that date.
pub fn Calendar.parse(self, text: [u8]) -> ModelTime? {
  (date_text, clock_text) = text.cut('T')
  date = try parse_date(date_text)
  if not @has(date) { return none }
  second = if clock_text is some(clock) { try parse_second_of_day(clock) } else { 0 }
  ModelTime.of(@day_number(date) * seconds_per_day + second)
}

fn parse_date(text: [u8]) -> Date? {
  (year, some(rest)) = text.cut('-') else return none
  (month, some(day)) = rest.cut('-') else return none
  Date {
    year: try Year.of(try year.parse_digits(10)),
    month: try Month.of(try parse_two_digits(month)),
    day: try Day.of(try parse_two_digits(day)),
  }
}

fn parse_second_of_day(text: [u8]) -> Int? {
  (hour_text, some(rest)) = text.cut(':') else return none
  (minute_text, second_text) = rest.cut(':')
  hour = try parse_two_digits(hour_text)
  minute = try parse_two_digits(minute_text)
  second = if second_text is some(digits) { try parse_two_digits(digits) } else { 0 }
  if hour > 23 or minute > 59 or second > 59 { return none }
  hour * 3600 + minute * 60 + second
}

fn parse_two_digits(text: [u8]) -> Int? {
  [tens, ones] = text else return none
  Int(try tens.to_digit(10)) * 10 + Int(try ones.to_digit(10))
}

// Writes the shortest form that `parse` reads back.
pub fn Calendar.format(self, time: ModelTime) -> Text {
  date = @date_of(time / seconds_per_day)
  second = time % seconds_per_day
  var text = "{date.year.zero_pad(4)}-{date.month.zero_pad(2)}-{date.day.zero_pad(2)}"
  if second != 0 {
    text += "T{(second / 3600).zero_pad(2)}:{(second / 60 % 60).zero_pad(2)}"
  }

  if second % 60 != 0 { text += ":{(second % 60).zero_pad(2)}" }
  text
}

// The calendars as they're usually put in words. It shares nothing with the code above.
spec fn month_length(calendar: Calendar, year: Int, month: Int) -> Int {
  if calendar is :equal_months or month is 4 | 6 | 9 | 11 { return 30 }
  if month != 2 { return 31 }
  if calendar is :no_leap { return 28 }
  if calendar is :all_leap { return 29 }
  if calendar is :gregorian and year % 100 == 0 and year % 400 != 0 { return 28 }
  if year % 4 == 0 { 29 } else { 28 }
}

spec fn is_next_day(calendar: Calendar, date: Date, next: Date) -> Bool {
  if date.day < month_length(calendar, date.year, date.month) {
    next.year == date.year and next.month == date.month and next.day == date.day + 1
  } else if date.month < 12 {
    next.year == date.year and next.month == date.month + 1 and next.day == 1
  } else {
    next.year == date.year + 1 and next.month == 1 and next.day == 1
  }
}

// `later` is this many months on, at the same time of day. It's on the same day of the month, or on
// the last day of a month that's too short for that.
pub spec fn is_months_after(
  calendar: Calendar,
  time: ModelTime,
  months: Int,
  later: ModelTime,
) -> Bool {
  from = calendar.date_of(time / seconds_per_day)
  to = calendar.date_of(later / seconds_per_day)
  12 * (to.year - from.year) + (to.month - from.month) == months
    and to.day == min(from.day, month_length(calendar, to.year, to.month))
    and later % seconds_per_day == time % seconds_per_day
}

// No day is skipped or counted twice, so subtracting day numbers counts days exactly.
pub proof fn days_are_consecutive(calendar: Calendar, date: Date, next: Date) {
  require calendar.has(date), is_next_day(calendar, date, next)

  claim calendar.day_number(next) == calendar.day_number(date) + 1
}

// No two dates share a day number, so `date_of` finds the date that a number came from.
pub proof fn day_number_reads_back(calendar: Calendar, date: Date) {
  require calendar.has(date)

  claim calendar.day_number(date) >= 0
  claim if DayNumber.of(calendar.day_number(date)) is some(number) {
    calendar.date_of(number) == date
  }
}
