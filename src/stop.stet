// The recommended stopping date, and the file that it's saved in.
import json { Json }
import ./calendar { Calendar, ModelTime }
import ./forecast { Forecast }
import ./restarts { RestartPoint }
import ./run { Run }
import ./schedule { RestartNumber }
import ./timeline { Timeline }

// The date to stop at, which is the last that's in time, rounded down to `stop_every`. It stays
// unrounded unless that gives a restart which this job has yet to complete, and still can.
pub fn recommend(current: Run, now: Moment) -> RestartPoint? {
  spec unrounded = last_in_time(current, now)
  claim if current.config.stop_every is none { result == unrounded }
  claim (result is none) == (unrounded is none)

  // Rounding gives a whole date that's still for this job to save, and is predicted to be in time.
  claim if result is some(point) and unrounded is some(latest) and point != latest {
    point.date < latest.date
      and (if current.last_complete is some(saved) { saved.date < point.date })
      and current.config.stop_plan() is some(stops)
      and stops.has(point.date)
      and (every component in current.timelines {
        not has_begun_since(component, point.date) and not has_skipped(component, point.date)
      })
      and current.outlook(now) is :running(expected)
      and any number: RestartNumber {
        fits(current, expected, number) and expected.predict(number) == point
      }
  }

  // It does round, whenever the last whole date is a coming restart that nobody has skipped.
  claim if unrounded is some(latest)
      and current.config.stop_plan()?.round_down(latest.date) is some(whole)
      and current.outlook(now) is :running(expected)
      and every component in current.timelines { not has_skipped(component, whole) } {
    every number: RestartNumber {
      if number >= expected.next and current.config.plan.date(number) == whole {
        result == expected.predict(number)
      }
    }
  }

  // It never costs a whole interval, or any work that's been saved.
  claim if result is some(point)
      and unrounded is some(latest)
      and current.config.stop_plan() is some(stops) {
    every date: ModelTime {
      if stops.has(date) and date <= latest.date { date <= point.date }
    }
  }

  claim if result is some(point) {
    every date: ModelTime {
      if restarts.is_saved_by_all(current.timelines, date) { date <= point.date }
    }
  }

  proof if current.outlook(now) is :running(expected) { forecast.dates_come_in_order(expected) }

  latest = try last_in_time(current, now)
  whole = current.config.stop_plan()?.round_down(latest.date) else return latest
  :running(expected) = current.outlook(now) else return latest
  if restarts.is_missed(current.timelines, whole) { return latest }
  expected.predict_on(whole) else latest
}

// The recommended date, if it isn't a whole number of `stop_every` from the start.
pub fn odd_date(current: Run, now: Moment) -> ModelTime? {
  claim every date: ModelTime {
    (result == date)
      == (recommend(current, now)?.date == date
        and current.config.stop_plan() is some(stops)
        and not stops.has(date))
  }

  stops = try current.config.stop_plan()
  date = (try recommend(current, now)).date
  if stops.round_down(date) == date { none } else { date }
}

// The last restart point that should be complete a margin before the booking ends. There's none
// while the board can't tell, as when the run has stalled.
pub fn last_in_time(current: Run, now: Moment) -> RestartPoint? {
  // It's a date that every component has saved, or one that's predicted to be saved in time.
  claim if result is some(point) {
    restarts.is_saved_by_all(current.timelines, point.date)
      or (current.outlook(now) is :running(expected)
        and point.finished <= current.config.booking_ends - current.config.margin
        and any number: RestartNumber {
          number >= expected.next and expected.predict(number) == point
        })
  }

  // No later restart would have fitted.
  claim if current.outlook(now) is :running(expected) {
    every number: RestartNumber {
      if number >= expected.next
          and expected.predict(number) is some(other)
          and other.finished <= current.config.booking_ends - current.config.margin {
        result is some(point) and point.date >= other.date
      }
    }
  }

  // If no coming restart fits, or the job has ended, it's the last complete one.
  claim if current.is_up_to_date() and current.has_ended(now) { result == current.last_complete }
  claim if current.outlook(now) is :running(expected) {
    result == current.last_complete or any number: RestartNumber { fits(current, expected, number) }
  }

  // It's never a date that a component has stopped without saving.
  claim if result is some(point) {
    every component in current.timelines {
      if component.last?.event == :stop { component.saves.has(point.date) }
    }
  }

  // There's no date while the board can't tell. Otherwise, no work that's been saved is given up.
  claim if current.outlook(now) is :reading | :measuring | :stalled(_) {
    result is none
  } else {
    every date: ModelTime {
      if restarts.is_saved_by_all(current.timelines, date) {
        result is some(point) and point.date >= date
      }
    }
  }

  if not current.outlook(now).is_known() { return none }
  current.last_restart_by(current.config.deadline(), now)
}

// The restart is still to come, and is predicted to be complete a margin before the booking ends.
spec fn fits(current: Run, expected: Forecast, number: RestartNumber) -> Bool {
  number >= expected.next
    and expected.predict(number) is some(point)
    and point.finished <= current.config.booking_ends - current.config.margin
}

// What has become of a date that was saved earlier.
pub type Standing = complete | missed | on_track | at_risk | unknown

pub fn standing(current: Run, date: ModelTime, now: Moment) -> Standing {
  claim (result is :complete) == restarts.is_saved_by_all(current.timelines, date)
  claim (result is :missed) == any component in current.timelines { has_skipped(component, date) }
  claim if result is not :complete | :missed {
    (result is :at_risk)
      == (current.outlook(now) is :running(_) | :stopped | :out_of_time
        and (every component in current.timelines { not has_begun_since(component, date) })
        and not (last_in_time(current, now) is some(point) and date <= point.date))
  }

  // Nobody is reassured about a date unless a save of that very date is predicted to be in time.
  claim if result is not :complete | :missed {
    (result is :on_track)
      == (current.outlook(now) is :running(expected) and any number: RestartNumber {
        fits(current, expected, number) and current.config.plan.date(number) == date
      })
  }

  // A coming restart that no longer fits is always marked.
  claim if result is not :missed and current.outlook(now) is :running(expected) {
    every number: RestartNumber {
      if number >= expected.next and current.config.plan.date(number) == date {
        fits(current, expected, number) or result is :at_risk
      }
    }
  }

  // There's no alarm about a date that was over before this job began.
  claim if every component in current.timelines { has_begun_since(component, date) } {
    result is not :missed | :at_risk
  }

  proof if current.outlook(now) is :running(expected) { forecast.dates_come_in_order(expected) }

  if restarts.complete(current.timelines, date) is not none { return :complete }
  if restarts.is_missed(current.timelines, date) { return :missed }
  outlook = current.outlook(now)
  if not outlook.is_known() { return :unknown }
  if outlook is :running(expected) and expected.saves_by(date, current.config.deadline()) {
    return :on_track
  }

  // Fresh logs don't show what an earlier job saved.
  if current.timelines.any(component => component.has_begun_since(date)) { return :unknown }

  // An edit to run.json can leave a date that's early enough, but is no longer a restart.
  if last_in_time(current, now) is some(point) and date <= point.date { :unknown } else { :at_risk }
}

// The date was for this job to save, but the component hasn't saved it, and won't.
spec fn has_skipped(component: Timeline, date: ModelTime) -> Bool {
  last = component.last else return false
  not component.saves.has(date)
    and not has_begun_since(component, date)
    and (last.date > date or last.event is :stop)
}

// The component's job carries on from this date or a later one.
spec fn has_begun_since(component: Timeline, date: ModelTime) -> Bool {
  component.first is some(first) and first.date >= date
}

// `save_finishes` is a prediction, unless `is_complete`.
data StopFile {
  stop_date: Text,
  calendar: Text,
  is_complete: Bool,
  save_finishes: Moment,
  booking_ends: Moment,
  recommended_at: Moment,
}

StopFile is Json { is_saved = true }

pub fn encode(current: Run, point: RestartPoint, now: Moment) -> Text {
  chosen = current.config.plan.calendar
  file = StopFile {
    stop_date: chosen.format(point.date),
    calendar: chosen.cf_name,
    is_complete: point == current.last_complete,
    save_finishes: point.finished,
    booking_ends: current.config.booking_ends,
    recommended_at: now,
  }

  json.pretty(json.encode(file)) + "\n"
}

// Returns none unless the file holds a date in this calendar.
pub fn decode(source: [u8], chosen: Calendar) -> ModelTime? {
  file = try json.try_decode<StopFile>(try source.utf8())
  if file.calendar == chosen.cf_name { chosen.parse(file.stop_date) } else { none }
}
