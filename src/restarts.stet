// Which dates the whole model can restart from.
import ./calendar { ModelTime }
import ./schedule { RestartNumber, Schedule }
import ./timeline { Span, Timeline }

// `finished` is when the last component finished saving, or is predicted to.
pub data RestartPoint { date: ModelTime, finished: Moment }

// Returns the restart point for this date, if every component has finished saving it.
pub fn complete(timelines: [Timeline], date: ModelTime) -> RestartPoint? {
  claim (result is not none) == is_saved_by_all(timelines, date)
  claim if result is some(point) { point.date == date }
  claim if result is some(point) {
    (every component in timelines { component.saves[date] <= point.finished })
      and any component in timelines { component.saves[date] == point.finished }
  }

  var finished = try (try timelines.first()).saves.get(date)
  for component in timelines { finished = max(finished, try component.saves.get(date)) }
  RestartPoint { date, finished }
}

pub fn last_complete(timelines: [Timeline]) -> RestartPoint? {
  claim if result is some(point) { is_saved_by_all(timelines, point.date) }
  claim if result is some(point) { complete(timelines, point.date) == point }
  claim every date: ModelTime {
    if is_saved_by_all(timelines, date) { result is some(point) and point.date >= date }
  }

  var latest: RestartPoint? = none
  for date, _ in (try timelines.first()).saves {
    if latest is some(known) and known.date > date { continue }
    if complete(timelines, date) is some(point) { latest = point }
  }

  latest
}

// Whether a component has gone past this date in this job, or stopped, without saving it.
pub fn is_missed(timelines: [Timeline], date: ModelTime) -> Bool {
  timelines.any(
    component => not component.saves.has(date)
      and not component.has_begun_since(date)
      and component.last is some(last)
      and (last.date > date or last.event is :stop)
  )
}

pub fn has_a_stop(timelines: [Timeline]) -> Bool {
  claim result == any component in timelines { component.last?.event == :stop }

  timelines.any(component => component.last?.event == :stop)
}

// The dates from `first` on that any component has saved or is saving, in order.
pub fn dates_logged(timelines: [Timeline], first: ModelTime) -> List<ModelTime> {
  var dates = Set<ModelTime>()
  for component in timelines {
    dates.extend(component.saves.keys())
    if component.last is some(last) and last.event is :save { dates.add(last.date) }
  }

  dates.keys().filter(date => date >= first).sorted()
}

// Returns the first scheduled restart that isn't complete, and that no component has gone past
// without saving.
pub fn next_due(timelines: [Timeline], plan: Schedule) -> RestartNumber {
  claim result >= 1
  claim if plan.date(result) is some(due) {
    every date: ModelTime {
      if is_saved_by_all(timelines, date) { date < due }
    }
  }

  claim if plan.date(result) is some(due) {
    every component in timelines { not component.has_begun_since(due) }
  }

  dates = timelines.filter_map(component => component.last?.date)
  slowest = dates.min() else return 1
  leading = dates.max() else return 1

  from = (settled_until(timelines) else slowest) + 1
  number = plan.first_from(max(from, slowest))
  if plan.date(number) is some(date) and is_missed(timelines, date) {
    return plan.first_from(max(from, leading))
  }

  number
}

// Returns the latest scheduled restart that was missed, unless a later save has made up for it.
pub fn last_missed(timelines: [Timeline], plan: Schedule) -> ModelTime? {
  date = try plan.date(next_due(timelines, plan) - 1)
  if date > try settled_until(timelines) and is_missed(timelines, date) { date } else { none }
}

// No restart is due up to this date, since the job began there or has saved it.
fn settled_until(timelines: [Timeline]) -> ModelTime? {
  began = try timelines.filter_map(component => component.first?.date).max()
  max(began, last_complete(timelines)?.date else began)
}

// The slowest of the components' latest saves.
pub fn save_time(timelines: [Timeline]) -> Span? {
  timelines.filter_map(component => component.latest_save_took).max()
}

pub spec fn is_saved_by_all(timelines: [Timeline], date: ModelTime) -> Bool {
  timelines.size > 0 and every component in timelines { component.saves.has(date) }
}
