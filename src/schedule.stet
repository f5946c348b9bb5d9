// The model dates at which the components are due to save.
import ./calendar { Calendar, ModelTime, seconds_per_day }

// Restarts are at least a day apart, so the calendar has ended before this one.
pub const restart_number_limit = 366_000_000

// Restart 0 is the start of the run, and restart 1 is one interval later.
pub type RestartNumber = Int where 0 <= it <= restart_number_limit

type Count = Int where 1 <= it <= restart_number_limit
pub type Interval = days(Count) | months(Count)

pub data Schedule { calendar: Calendar, start: ModelTime, interval: Interval }

// Reads text such as "5 days", "3 months" or "1 year".
pub fn Interval.parse(text: Str) -> Interval? {
  (digits, some(unit)) = text.cut(' ') else return none
  count = try Count.of(try digits.parse_digits(10))
  match unit {
    "day" | "days" => :days(count)
    "month" | "months" => :months(count)
    "year" | "years" => :months(try Count.of(count * 12))
    else => none
  }
}

// Returns none past the end of the calendar. Each restart is counted from the start, so a short
// month doesn't pull the later ones back.
pub fn Schedule.date(self, number: RestartNumber) -> ModelTime? {
  claim if result is some(date) { is_due_at(self, number, date) }
  claim every date: ModelTime {
    if is_due_at(self, number, date) { result == date }
  }

  match @interval {
    :days(days) => ModelTime.of(@start + try calendar.DayNumber.of(days * number) * seconds_per_day)
    :months(months) => @calendar.plus_months(@start, try Size.of(months * number))
  }
}

// Returns the first restart that's due at `time` or later. It may be past the end of the calendar.
pub fn Schedule.first_from(self, time: Int) -> RestartNumber {
  claim result >= 1
  claim every number: RestartNumber {
    if number >= 1 and @date(number) is some(date) { (date >= time) == (number >= result) }
  }

  prove every earlier: RestartNumber, later: RestartNumber {
    if earlier < later and @date(later) is some(second) {
      @date(earlier) is some(first) and first < second
    }
  } by {
    restarts_are_in_order(self, earlier, later)
  }

  last_where(0, number => @date(number) is some(date) and date < time) + 1
}

// Returns the last date up to `time` that's a whole number of intervals from the start. There's
// none before the start.
pub fn Schedule.round_down(self, time: ModelTime) -> ModelTime? {
  claim if result is some(date) { date <= time and @has(date) }
  claim every date: ModelTime {
    if date <= time and @has(date) { result is some(last) and last >= date }
  }

  prove @date(0) == @start

  last = @first_from(time + 1) - 1
  prove every earlier in 0..last {
    if @date(last) is some(second) { @date(earlier) is some(first) and first < second }
  } by {
    restarts_are_in_order(self, earlier, last)
  }

  if time < @start { none } else { @date(last) }
}

// The restarts at the two ends of the interval that carries on from this date. The last interval
// lasts until the calendar ends.
pub fn Schedule.interval_from(self, date: Int) -> (ModelTime, Int) {
  number = @first_from(date + 1)
  (
    @date(number - 1) else panic("it's the start, or is by this date"),
    @date(number) else Int.max_value(),
  )
}

pub fn Schedule.is_restart(self, date: ModelTime) -> Bool { @date(@first_from(date)) == date }

// How far into its interval a date is. Months all count as 31 days, so that a day of the month has
// the same place in every interval.
pub fn Schedule.place_of(self, date: ModelTime) -> Int {
  began = @interval_from(date).0
  if @interval is :days(_) { date - began } else { @in_long_months(date) - @in_long_months(began) }
}

fn Schedule.in_long_months(self, time: ModelTime) -> Int {
  date = @calendar.date_of(time / seconds_per_day)
  ((date.year * 12 + date.month) * 31 + date.day) * seconds_per_day + time % seconds_per_day
}

// Bisects for the last restart that passes `test`, or returns `first` if no later one does. Once a
// restart fails the test, all later ones have to.
pub inline fn last_where(first: RestartNumber, test: fn(RestartNumber) -> Bool) -> RestartNumber {
  var low = first, high: RestartNumber = restart_number_limit
  while high - low > 1 {
    // The answer is from `low`, which passes, to just before `high`, which doesn't.
    invariant low == first or test(low)
    invariant high == restart_number_limit or not test(high)

    middle = (low + high) / 2
    if test(middle) { low = middle } else { high = middle }
  }

  low
}

// The date is a whole number of intervals from the start.
pub spec fn Schedule.has(self, date: ModelTime) -> Bool {
  any number: RestartNumber { @date(number) == date }
}

spec fn is_due_at(schedule: Schedule, number: RestartNumber, date: ModelTime) -> Bool {
  match schedule.interval {
    :days(days) => date - schedule.start == number * days * seconds_per_day
    :months(months) =>
      calendar.is_months_after(schedule.calendar, schedule.start, number * months, date)
  }
}

pub proof fn restarts_are_in_order(
  schedule: Schedule,
  earlier: RestartNumber,
  later: RestartNumber,
) {
  require earlier < later

  claim if schedule.date(later) is some(second) {
    schedule.date(earlier) is some(first) and first < second
  }
}
