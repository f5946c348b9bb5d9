// Which dates the whole model can restart from.
import ./calendar { ModelTime }
import ./schedule { RestartNumber, Schedule }
import ./timeline { Span, Timeline }

// `finished` is when the last component finished saving, or is predicted to.
pub data RestartPoint { date: ModelTime, finished: Moment }

// Returns the restart point for this date, if every component has finished saving it.
pub fn complete(timelines: [Timeline], date: ModelTime) -> RestartPoint? {
  claim (result is not none) == is_saved_by_all(timelines, date)
  claim if result is some(point) { point.date == date }

  var finished = try (try timelines.first()).saves.get(date)
  for component in timelines { finished = max(finished, try component.saves.get(date)) }
  RestartPoint { date, finished }
}

pub fn last_complete(timelines: [Timeline]) -> RestartPoint? {
  claim if result is some(point) { is_saved_by_all(timelines, point.date) }
  claim every date: ModelTime {
    if is_saved_by_all(timelines, date) { result is some(point) and point.date >= date }
  }

  var latest: RestartPoint? = none
  for date, _ in (try timelines.first()).saves {
    if latest is some(known) and known.date > date { continue }
    if complete(timelines, date) is some(point) { latest = point }
  }

  latest
}

// How far one component has got with saving a date.
pub type Progress = not_reached | saving | saved | missed

pub fn progress(component: Timeline, date: ModelTime) -> Progress {
  if component.saves.has(date) { return :saved }
  last = component.last else return :not_reached
  if last.date > date or last.event is :stop { return :missed }
  if last.date == date and last.event is :save { :saving } else { :not_reached }
}

// Returns the first scheduled restart that isn't complete, and that no component has gone past
// without saving.
pub fn next_due(timelines: [Timeline], plan: Schedule) -> RestartNumber {
  dates = timelines.filter_map(component => component.last?.date)
  slowest = dates.min() else return 1
  leading = dates.max() else return 1

  // A job doesn't save the date that it began from.
  done = timelines.filter_map(component => component.first?.date).max() else slowest
  from = max(done, last_complete(timelines)?.date else done) + 1
  number = plan.first_from(max(from, slowest))
  is_missed = plan.date(number) is some(date)
    and timelines.any(component => progress(component, date) is :missed)
  if is_missed { plan.first_from(max(from, leading)) } else { number }
}

// How long a restart holds the run up: the slowest of the components' latest saves.
pub fn save_time(timelines: [Timeline]) -> Span? {
  timelines.filter_map(component => component.latest_save_took).max()
}

pub spec fn is_saved_by_all(timelines: [Timeline], date: ModelTime) -> Bool {
  timelines.size > 0 and every component in timelines { component.saves.has(date) }
}
