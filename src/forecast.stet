// Predicts when each coming restart point will be complete.
import ./calendar { ModelTime }
import ./cost { Cost }
import ./exchanges { Exchange }
import ./extras { Extras }
import ./lateness/delay { Delay }
import ./lateness/due { Due }
import ./pace { Pace }
import ./restarts { RestartPoint }
import ./sampling { Sample }
import ./schedule { RestartNumber, Schedule }
import ./timeline { Job, Span }

// The exchange for `from_date` is taken to end at `from_time`, and the run to keep its pace from
// there. `save_time` only says how long a silence counts as a stall.
pub data Forecast {
  plan: Schedule,
  next: RestartNumber,
  from_date: ModelTime,
  from_time: Moment,
  is_from_restart: Bool,  // `from_date` has been saved, or is being saved.
  is_ending: Bool,  // A component has stopped, so `next` is the last restart that there can be.
  pace: Pace,
  cost: Cost,
  extras: Extras,
  held_up_from: Moment?,  // When a silence between the exchanges that all attend holds up the next.
  save_time: Span,
} where next >= 1 and (plan.date(next) else from_date) >= from_date

// `latest` is the exchange that ended the last step.
pub fn Forecast.new(
  job: Job,
  plan: Schedule,
  latest: Exchange,
  pace: Pace,
  sample: Sample?,
  delayed: Delay = Delay {},
) -> Forecast {
  claim result.plan == plan and result.pace == pace
  claim result.next == restarts.next_due(job, plan)
  claim result.is_ending == restarts.has_a_stop(job)

  cost = sample?.cost() else Cost.assumed(job, latest)
  next = restarts.next_due(job, plan)
  saved = restart_since(latest.date, job, plan, next, sample)
  from_date = saved?.date else latest.date

  // A delay is measured from `latest`, so a restart on a later date has overtaken it.
  delay = if from_date == latest.date { delayed } else { Delay {} }
  Forecast {
    plan,
    next,
    from_date,
    from_time: starting_time(latest.ended(), saved, cost, delay),
    is_from_restart: saved is not none or plan.date(next) == from_date,
    is_ending: restarts.has_a_stop(job),
    pace,
    cost,
    extras: sample?.extras(job, plan, from_date) else Extras {},
    held_up_from: delay.grows_from,
    // Until a save has been timed, only the margin allows for them, and the board says so.
    save_time: restarts.save_time(job) else 0s,
  }
}

// The latest complete restart, if it's for this date or a later one. Any date that all have saved
// costs what a restart does, unless the sample allows for it as an extra save.
fn restart_since(
  date: ModelTime,
  job: Job,
  plan: Schedule,
  next: RestartNumber,
  sample: Sample?,
) -> RestartPoint? {
  point = if sample?.has_extras() == true {
    try restarts.complete(job, try plan.date(next - 1))
  } else {
    try restarts.last_complete(job)
  }

  if point.date >= date { point } else { none }
}

// When the forecast's first exchange is taken to end. The last step ended at `ended`, but a restart
// or a delay since then says more. A delay includes any lateness of the restart, so they don't add.
fn starting_time(ended: Moment, saved: RestartPoint?, cost: Cost, delay: Delay) -> Moment {
  by_restart = saved.map(point => moved_by_restart(ended, point, cost))
  by_delay = if delay.logged > 0s { some(ended + delay.logged) } else { none }
  [by_restart, by_delay].filter_map(time => time).max() else ended
}

// A restart moves the run on by as much as it was early or late. But an early one gains nothing
// while its saves still take as long as the usual hold-up.
fn moved_by_restart(ended: Moment, saved: RestartPoint, cost: Cost) -> Moment {
  soonest = ended - cost.after + (saved.finished - ended).clamp(0s, cost.after)
  max(soonest, saved.finished - cost.finish)
}

// Predicts restart `next` or a later one. Returns none if it's beyond either calendar, or if the
// job will have ended.
pub fn Forecast.predict(self, number: RestartNumber) -> RestartPoint? {
  if @is_ending and number > @next { return none }
  date = try @plan.date(number)
  stepping = @pace.micros_for(date - @from_date)
  micros = try Int.of(stepping + @micros_held_up(number) + (@from_time + @cost.finish).micros())
  RestartPoint { date, finished: try Moment.checked_from_micros(micros) }
}

// The time that's lost to saves on the way to the exchange for this restart.
fn Forecast.micros_held_up(self, number: RestartNumber) -> i128 {
  if number < @first_ahead() { return 0 }
  passed = i128(number - @first_ahead())
  passed * @hold_up_per_interval().micros()
    + (@hold_up_left() + @extras.left + @cost.before).micros()
}

pub fn Forecast.hold_up_per_interval(self) -> Span { @cost.hold_up() + @extras.each_interval }

// The first restart that's predicted for a date after `from_date`.
fn Forecast.first_ahead(self) -> Int {
  if @plan.date(@next) == @from_date { @next + 1 } else { @next }
}

// How much the saves of `from_date` put back the next exchange.
fn Forecast.hold_up_left(self) -> Span {
  if @is_from_restart { @cost.after } else { 0s }
}

// Returns the last coming restart that's predicted to be complete by the deadline.
pub fn Forecast.last_by(self, deadline: Moment) -> RestartNumber? {
  claim if result is some(last) { last >= @next and is_done_by(self, last, deadline) }
  claim every number: RestartNumber {
    if number >= @next and is_done_by(self, number, deadline) {
      result is some(last) and last >= number
    }
  }

  prove every early: RestartNumber, late: RestartNumber {
    if @next <= early < late and is_done_by(self, late, deadline) {
      is_done_by(self, early, deadline)
    }
  } by {
    earlier_restarts_finish_first(self, early, late)
  }

  if not @fits(@next, deadline) { return none }
  schedule.last_where(@next, number => @fits(number, deadline))
}

pub fn Forecast.last_point_by(self, deadline: Moment) -> RestartPoint? {
  claim every number: RestartNumber {
    if number >= @next and @predict(number) is some(other) and other.finished <= deadline {
      result is some(point) and point.date >= other.date
    }
  }

  last = try @last_by(deadline)
  prove every number in 0..last {
    @plan.date(number) is some(earlier) and @plan.date(last) is some(later) and earlier < later
  } by {
    schedule.restarts_are_in_order(@plan, number, last)
  }

  @predict(last)
}

// Whether a coming restart falls on this date, and is predicted to be complete by the deadline.
pub fn Forecast.saves_by(self, date: ModelTime, deadline: Moment) -> Bool {
  claim result == any number: RestartNumber {
    number >= @next and @plan.date(number) == date and is_done_by(self, number, deadline)
  }

  @predict_on(date) is some(point) and point.finished <= deadline
}

// Returns none unless a coming restart falls on this date.
pub fn Forecast.predict_on(self, date: ModelTime) -> RestartPoint? {
  claim if result is some(point) {
    point.date == date
      and any number: RestartNumber { number >= @next and @predict(number) == point }
  }

  claim every number: RestartNumber {
    if number >= @next and @plan.date(number) == date { result == @predict(number) }
  }

  proof dates_come_in_order(self)

  number = max(@plan.first_from(date), @next)
  if @plan.date(number) == date { @predict(number) } else { none }
}

fn Forecast.fits(self, number: RestartNumber, deadline: Moment) -> Bool {
  @predict(number) is some(point) and point.finished <= deadline
}

// When the next exchange or restart should show up in the logs.
pub fn Forecast.due(self) -> Due {
  exchange_due = @from_time + @hold_up_left() + @extras.under_way + @step_time()
  predicted = match @predict(@next) {
    some(point) if @is_within_a_step(point.date) => point.finished
    some(point) => min(point.finished, exchange_due)
    none => exchange_due
  }

  Due.new(min(predicted, @held_up_from else predicted), @step_time(), @save_time)
}

// Months differ in length, so a step from one restart to the next may be longer than the mean.
fn Forecast.is_within_a_step(self, restart_date: ModelTime) -> Bool {
  @cost.is_back_to_back or restart_date - @from_date <= @pace.model_seconds / @pace.steps
}

// Time that passes with no progress is lost, so it puts every prediction back.
pub fn Forecast.as_of(self, now: Moment) -> Forecast {
  claim result == Forecast { ..self, from_time: result.from_time }
  claim result.from_time >= @from_time

  Forecast { ..self, from_time: @from_time + @due().overdue(now) }
}

// The model time from the next restart to the one after, or 0 if the calendar ends first.
pub fn Forecast.interval(self) -> Int {
  following = RestartNumber.of(@next + 1) else return 0
  (@plan.date(following) else return 0) - (@plan.date(@next) else return 0)
}

fn Forecast.step_time(self) -> Duration { @pace.elapsed / @pace.steps }

pub spec fn is_done_by(forecast: Forecast, number: RestartNumber, deadline: Moment) -> Bool {
  forecast.predict(number) is some(point) and point.finished <= deadline
}

// This is why `last_by` can bisect.
proof fn earlier_restarts_finish_first(
  forecast: Forecast,
  early: RestartNumber,
  late: RestartNumber,
) {
  require forecast.next <= early < late

  claim if forecast.predict(late) is some(second) {
    forecast.predict(early) is some(first) and first.finished <= second.finished
  }

  schedule.restarts_are_in_order(forecast.plan, early, late)
  if forecast.next < early {
    schedule.restarts_are_in_order(forecast.plan, forecast.next, early)
  }
}

// A later coming restart has a later date, and is complete no sooner.
pub proof fn dates_come_in_order(forecast: Forecast) {
  claim every early: RestartNumber, late: RestartNumber {
    if early < late and forecast.plan.date(late) is some(second) {
      forecast.plan.date(early) is some(first) and first < second
    }
  } by {
    schedule.restarts_are_in_order(forecast.plan, early, late)
  }

  claim every early: RestartNumber, late: RestartNumber {
    if forecast.next <= early < late and forecast.predict(late) is some(second) {
      forecast.predict(early) is some(first) and first.finished <= second.finished
    }
  } by {
    // This is the same fact, for one pair.
    earlier_restarts_finish_first(forecast, early, late)
  }
}
