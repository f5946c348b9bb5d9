// Predicts when each coming restart point will be complete.
import ./calendar { ModelTime }
import ./exchanges { Exchange }
import ./pace { Pace }
import ./restarts { RestartPoint }
import ./schedule { RestartNumber, Schedule }
import ./timeline { Span, Timeline }

// The run is taken to have been at `from_date` at `from_time`, and to keep its pace from there.
pub data Forecast {
  plan: Schedule,
  next: RestartNumber,
  from_date: ModelTime,
  from_time: Moment,
  pace: Pace,
  save_time: Span,
} where (plan.date(next) else from_date) >= from_date

// `latest` is the last exchange that every component attended.
pub fn Forecast.new(
  timelines: [Timeline],
  plan: Schedule,
  latest: Exchange,
  pace: Pace,
) -> Forecast {
  var from_date = latest.date, from_time = latest.ended()

  // A save that came after that exchange has used time too.
  if restarts.last_complete(timelines) is some(saved) and saved.date >= from_date {
    (from_date, from_time) = (saved.date, max(from_time, saved.finished))
  }

  Forecast {
    plan,
    next: restarts.next_due(timelines, plan),
    from_date,
    from_time,
    pace,
    // Until a save has been timed, only the margin allows for them, and the board says so.
    save_time: restarts.save_time(timelines) else 0s,
  }
}

// Predicts restart `next` or a later one. Returns none if it's beyond either calendar.
pub fn Forecast.predict(self, number: RestartNumber) -> RestartPoint? {
  date = try @plan.date(number)
  stepping = @pace.micros_for(date - @from_date)
  saving = i128(number - @next + 1) * @save_time.micros()
  micros = try Int.of(stepping + saving + @from_time.micros())
  RestartPoint { date, finished: try Moment.checked_from_micros(micros) }
}

// Returns the last coming restart that's predicted to be complete by the deadline.
pub fn Forecast.last_by(self, deadline: Moment) -> RestartNumber? {
  claim if result is some(last) { last >= @next and is_done_by(self, last, deadline) }
  claim every number: RestartNumber {
    if number >= @next and is_done_by(self, number, deadline) {
      result is some(last) and last >= number
    }
  }

  prove every early: RestartNumber, late: RestartNumber {
    if @next <= early < late and is_done_by(self, late, deadline) {
      is_done_by(self, early, deadline)
    }
  } by {
    earlier_restarts_finish_first(self, early, late)
  }

  if not @fits(@next, deadline) { return none }
  schedule.last_where(@next, number => @fits(number, deadline))
}

pub fn Forecast.last_point_by(self, deadline: Moment) -> RestartPoint? {
  claim every number: RestartNumber {
    if number >= @next and @predict(number) is some(other) and other.finished <= deadline {
      result is some(point) and point.date >= other.date
    }
  }

  last = try @last_by(deadline)
  prove every number in 0..last {
    @plan.date(number) is some(earlier) and @plan.date(last) is some(later) and earlier < later
  } by {
    schedule.restarts_are_in_order(@plan, number, last)
  }

  @predict(last)
}

fn Forecast.fits(self, number: RestartNumber, deadline: Moment) -> Bool {
  @predict(number) is some(point) and point.finished <= deadline
}

// How long ago the next exchange or restart should have shown up in the logs.
pub fn Forecast.overdue(self, now: Moment) -> Span {
  step_seconds = @pace.model_seconds / @pace.steps
  due = if @predict(@next) is some(point) and point.date - @from_date <= step_seconds {
    point.finished
  } else {
    @from_time + @step_time()
  }

  max(now - due, 0s)
}

// Time that passes with no progress is lost, so it puts every prediction back.
pub fn Forecast.as_of(self, now: Moment) -> Forecast {
  Forecast { ..self, from_time: @from_time + @overdue(now) }
}

pub fn Forecast.is_stalled(self, now: Moment) -> Bool {
  @overdue(now) > max(@step_time() * 3 + @save_time, 1m)
}

fn Forecast.step_time(self) -> Duration { @pace.elapsed / @pace.steps }

pub spec fn is_done_by(forecast: Forecast, number: RestartNumber, deadline: Moment) -> Bool {
  forecast.predict(number) is some(point) and point.finished <= deadline
}

// This is why `last_by` can bisect.
proof fn earlier_restarts_finish_first(
  forecast: Forecast,
  early: RestartNumber,
  late: RestartNumber,
) {
  require forecast.next <= early < late

  claim if forecast.predict(late) is some(second) {
    forecast.predict(early) is some(first) and first.finished <= second.finished
  }

  schedule.restarts_are_in_order(forecast.plan, early, late)
  if forecast.next < early {
    schedule.restarts_are_in_order(forecast.plan, forecast.next, early)
  }
}
