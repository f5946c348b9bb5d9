// What the rest of the job would be like if one component were faster from now on.
import ./blame
import ./forecast { Forecast }
import ./pace { Pace }
import ./replay { Percent, Speedup }
import ./restarts { RestartPoint }
import ./run { Run }
import ./schedule { RestartNumber }
import ./timeline { Span }

// `faster` starts late, by all that the speed-up would have taken off the computing that's been
// done since the last exchange. So until it has caught up, `actual` is the better prediction.
pub type Preview {
  pub readonly actual: Forecast,
  faster: Forecast,
  workload: Workload,
  pub readonly bottleneck: Size?,
}

// The component's computing, which limits what a speed-up can gain. `faster` alone could gain more,
// since it may take a restart's cost from steps that were slower than the recent ones.
data Workload {
  percent: Percent = 0,
  recent: Span = 0s,  // In the steps that the pace goes by.
  done: Span = 0s,    // Since the exchange that the forecast starts from.
  beyond: Int = 0,    // The model time after its date that a restart's last save waits for.
}

// `actual` is the run's own forecast.
pub fn Preview.as_is(current: Run, actual: Forecast) -> Preview {
  claim result.actual == actual and result.pace() == actual.pace
  claim every number: RestartNumber { result.predict(number) == actual.predict(number) }

  bottleneck = blame.bottleneck(current.recent_blame())
  Preview { actual, faster: actual, workload: Workload {}, bottleneck }
}

// Returns none if the run has no forecast, or if the exchanges would take no time at all.
pub fn Preview.of(current: Run, speedup: Speedup, now: Moment) -> Preview? {
  claim if result is some(previewed) { current.forecast?.as_of(now) == previewed.actual }

  // The recent steps are shortened by no more than the percentage of the computing in them.
  claim if result is some(previewed) {
    previewed.pace().model_seconds == previewed.actual.pace.model_seconds
      and 100 * (previewed.actual.pace.elapsed - previewed.pace().elapsed).micros()
        <= speedup.percent * replay.micros_computed(current.recent()[1..], speedup.component)
  }

  // No restart is put back, or brought forward by more than that share of the computing before it.
  claim if result is some(previewed) {
    every number: RestartNumber {
      if previewed.predict(number) is some(point) {
        previewed.actual.predict(number) is some(real)
          and point.date == real.date
          and 0
            <= 100 * (real.finished - point.finished).micros()
            <= speedup.percent * micros_left(current, speedup.component, real.date, now)
      }
    }
  }

  // Nor is a restart said to cost less by more than that share of the computing between two.
  claim if result is some(previewed) {
    100 * previewed.gain_per_restart().micros()
      <= speedup.percent * micros_needed(current, speedup.component, previewed.actual.interval())
  }

  actual = (try current.forecast).as_of(now)
  components = current.names().size
  window = replay.replay(current.recent(), components, :faster(speedup))
  spec plain = replay.replay(current.recent(), components, :no_saves)
  done = current.timelines[speedup.component].computing_since(actual.from_date, now)
  sample = current.sample?.sped_up(speedup)
  faster = Forecast {
    ..actual,
    from_time: actual.from_time + speedup.time_cut(done),
    pace: try pace.between_saves(window, components),
    // There may be less waiting for a save to hide in, or more.
    cost: sample?.cost() else actual.cost,
    extras: sample?.extras(current.timelines, actual.plan, actual.from_date) else actual.extras,
  }

  spec both = replay.replay(window, components, :no_saves)
  proof replay.gain_is_limited(current.recent(), speedup, plain, window, both, window.size)
  proof replay.cut_is_a_share(current.recent()[1..], speedup)

  bottleneck = blame.bottleneck(blame.over(window, components))
  recent = replay.time_computing(current.recent()[1..], speedup.component)

  // A follower that saves as its turn begins has waited for the others' step after the exchange.
  is_waited_for =
    current.config.order.has_follower(speedup.component) and faster.cost.finish < actual.cost.finish
  beyond = if is_waited_for { actual.pace.model_seconds / actual.pace.steps } else { 0 }

  // The limit goes by a rate that's no higher than the component's own.
  prove every seconds: Int {
    max(seconds * recent.micros() / actual.pace.model_seconds, 0)
      <= micros_needed(current, speedup.component, seconds)
  }

  Preview {
    actual,
    faster,
    workload: Workload { percent: speedup.percent, recent, done, beyond },
    bottleneck,
  }
}

pub fn Preview.pace(self) -> Pace { @faster.pace }

// How much less each restart would hold the run up, with the extra saves on the way to it.
pub fn Preview.gain_per_restart(self) -> Duration {
  gain = @actual.hold_up_per_interval() - @faster.hold_up_per_interval()
  min(gain, @most_gained(@actual.interval(), done: 0s))
}

pub fn Preview.next_restart(self) -> RestartPoint? {
  claim result?.date == @actual.predict(@actual.next)?.date
  claim if result is some(point) { @predict(@actual.next) == point }

  @predict(@actual.next)
}

pub fn Preview.predict(self, number: RestartNumber) -> RestartPoint? {
  real = try @actual.predict(number)
  gain = real.finished - (@faster.predict(number) else real).finished
  limit = @most_gained(real.date - @actual.from_date + @workload.beyond, @workload.done)
  RestartPoint { ..real, finished: real.finished - gain.clamp(0s, limit) }
}

// The most that can be cut from the computing for this much model time, of which some is done.
fn Preview.most_gained(self, model_seconds: Int, done: Span) -> Span {
  claim 100 * result.micros()
    <= @workload.percent * max(
      model_seconds * @workload.recent.micros() / @actual.pace.model_seconds - done.micros(),
      0,
    )

  needed = i128(model_seconds) * @workload.recent.micros() / @actual.pace.model_seconds
  cut = max(needed - done.micros(), 0) * @workload.percent / 100
  1us * Int(min(cut, Int.max_value()))
}

// Returns the last coming restart that would be complete by the deadline.
pub fn Preview.last_point_by(self, deadline: Moment) -> RestartPoint? {
  claim if result is some(point) {
    point.finished <= deadline
      and any number: RestartNumber { number >= @actual.next and @predict(number) == point }
  }

  claim if @actual.last_point_by(deadline) is some(real) {
    result is some(point) and point.date >= real.date
  }

  proof forecast.dates_come_in_order(@actual)
  first = @actual.last_by(deadline) else @actual.next
  if not @fits(first, deadline) { return none }
  last = schedule.last_where(first, number => @fits(number, deadline))
  prove last >= first >= @actual.next and @fits(last, deadline)
  @predict(last)
}

fn Preview.fits(self, number: RestartNumber, deadline: Moment) -> Bool {
  @predict(number) is some(point) and point.finished <= deadline
}

// The computing that this much model time takes, at the component's rate in the recent steps.
spec fn micros_needed(current: Run, component: Size, model_seconds: Int) -> Int {
  known = current.forecast else return 0
  if current.recent().is_empty() or model_seconds < 0 { return 0 }
  recent = replay.micros_computed(current.recent()[1..], component)
  model_seconds * recent / known.pace.model_seconds
}

// The computing that's still to do before this date's restart is complete. If others run after the
// component, their saves may wait for its next step too.
spec fn micros_left(current: Run, component: Size, date: Int, now: Moment) -> Int {
  known = current.forecast else return 0
  source = current.timelines.get(component) else return 0
  done = source.computing_since(known.from_date, now)
  step = if current.config.order.has_follower(component) {
    known.pace.model_seconds / known.pace.steps
  } else {
    0
  }

  max(micros_needed(current, component, date - known.from_date + step) - done.micros(), 0)
}
