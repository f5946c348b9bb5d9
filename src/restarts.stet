// Which dates the whole model can restart from.
import ./calendar { ModelTime }
import ./schedule { RestartNumber, Schedule }
import ./timeline { Job, Span }

// `finished` is when the last component finished saving, or is predicted to.
pub data RestartPoint { date: ModelTime, finished: Moment }

// Returns the restart point for this date, if every component has finished saving it.
pub fn complete(job: Job, date: ModelTime) -> RestartPoint? {
  claim (result is not none) == is_saved_by_all(job, date)
  claim if result is some(point) { point.date == date }
  claim if result is some(point) {
    (every component in job { component.saves[date] <= point.finished })
      and any component in job { component.saves[date] == point.finished }
  }

  var finished = try (try job.first()).saves.get(date)
  for component in job { finished = max(finished, try component.saves.get(date)) }
  RestartPoint { date, finished }
}

pub fn last_complete(job: Job) -> RestartPoint? {
  claim if result is some(point) { is_saved_by_all(job, point.date) }
  claim if result is some(point) { complete(job, point.date) == point }
  claim every date: ModelTime {
    if is_saved_by_all(job, date) { result is some(point) and point.date >= date }
  }

  var latest: RestartPoint? = none
  for date, _ in (try job.first()).saves {
    if latest is some(known) and known.date > date { continue }
    if complete(job, date) is some(point) { latest = point }
  }

  latest
}

// Whether a component has gone past this date in this job, or stopped, without saving it.
pub fn is_missed(job: Job, date: ModelTime) -> Bool {
  job.any(
    component => not component.saves.has(date)
      and not component.has_begun_since(date)
      and component.last is some(last)
      and (last.date > date or last.event is :stop)
  )
}

pub fn has_a_stop(job: Job) -> Bool {
  claim result == any component in job { component.last?.event == :stop }

  job.any(component => component.last?.event == :stop)
}

// The dates from `first` on that any component has saved or is saving, in order.
pub fn dates_logged(job: Job, first: ModelTime) -> List<ModelTime> {
  var dates = Set<ModelTime>()
  for component in job {
    dates.extend(component.saves.keys())
    if component.last is some(last) and last.event is :save { dates.add(last.date) }
  }

  dates.keys().filter(date => date >= first).sorted()
}

// Returns the first scheduled restart that isn't complete, and that no component has gone past
// without saving.
pub fn next_due(job: Job, plan: Schedule) -> RestartNumber {
  claim result >= 1
  claim if plan.date(result) is some(due) {
    every date: ModelTime {
      if is_saved_by_all(job, date) { date < due }
    }
  }

  claim if plan.date(result) is some(due) {
    every component in job { not component.has_begun_since(due) }
  }

  dates = job.filter_map(component => component.last?.date)
  slowest = dates.min() else return 1
  leading = dates.max() else return 1

  from = (settled_until(job) else slowest) + 1
  number = plan.first_from(max(from, slowest))
  if plan.date(number) is some(date) and is_missed(job, date) {
    return plan.first_from(max(from, leading))
  }

  number
}

// Returns the latest scheduled restart that was missed, unless a later save has made up for it.
pub fn last_missed(job: Job, plan: Schedule) -> ModelTime? {
  date = try plan.date(next_due(job, plan) - 1)
  if date > try settled_until(job) and is_missed(job, date) { date } else { none }
}

// No restart is due up to this date, since the job began there or has saved it.
fn settled_until(job: Job) -> ModelTime? {
  began = try job.filter_map(component => component.first?.date).max()
  max(began, last_complete(job)?.date else began)
}

// The slowest of the components' latest saves.
pub fn save_time(job: Job) -> Span? {
  job.filter_map(component => component.latest_save_took).max()
}

pub spec fn is_saved_by_all(job: Job, date: ModelTime) -> Bool {
  job.size > 0 and every component in job { component.saves.has(date) }
}
