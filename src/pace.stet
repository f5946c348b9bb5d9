// How fast the model's date advances.
import ./calendar { Calendar, ModelTime, seconds_per_day }
import ./exchanges { Exchange }
import ./replay

// A window of a month takes in the cost of monthly output, and still notices a slowdown soon.
pub const window_model_seconds = 31 * seconds_per_day
pub const window_steps = 30

type Steps = Int where it > 0
type Elapsed = Duration where it > 0s

// A step goes from one date on which all the components meet to the next.
pub data Pace { model_seconds: ModelTime, steps: Steps, elapsed: Elapsed } where model_seconds > 0

// Returns the exchanges of the latest whole steps.
pub fn recent_window(history: [Exchange], components: Size) -> [Exchange] {
  claim result.is_empty() or is_whole_steps(result, components)

  last = last_step_end(history, components) else return []
  var first = last, steps = 0
  for index in reverse 0..last {
    if not exchanges.ends_step(history, index, components) { continue }

    // A job that carries on from between a date's exchanges begins with only part of a step.
    if index == 0 and steps > 0 and count_on_date(history) < count_on_date(history[first..]) {
      break
    }

    steps += 1
    first = index
    if steps >= window_steps and history[last].date - history[first].date >= window_model_seconds {
      break
    }
  }

  history[first..last + 1]
}

fn last_step_end(history: [Exchange], components: Size) -> Size? {
  claim if result is some(last) {
    last < history.size and history[last].parts.size == components
  }

  for position in reverse 0..history.size {
    if exchanges.ends_step(history, position, components) { return position }
  }

  none
}

// How many of these exchanges are on the same date as the first.
fn count_on_date(history: [Exchange]) -> Size {
  history.partition_point(exchange => exchange.date == history[0].date)
}

// The pace over a window, without the time lost to saves. Returns none until there's been a step.
pub fn between_saves(window: [Exchange], components: Size) -> Pace? {
  claim if result is some(pace) and is_whole_steps(window, components) {
    pace.model_seconds == window[window.size - 1].date - window[0].date
      and pace.elapsed == time_across(replay.replay(window, components, :no_saves))
  }

  claim if window.is_empty() { result is none }

  full = replay.replay(window, components, :no_saves)
    .filter(exchange => exchange.parts.size == components)
  first = try full.first()
  last = try full.last()
  if last.date == first.date { return none }
  Pace {
    model_seconds: last.date - first.date,
    steps: Set.of(full.map(exchange => exchange.date)).size - 1,
    elapsed: try Elapsed.of(last.met() - first.met()),
  }
}

// The real time that it takes to advance this far, which may be too long for a Duration.
pub fn Pace.micros_for(self, model_seconds: Int) -> i128 {
  i128(model_seconds) * @elapsed.micros() / @model_seconds
}

pub fn Pace.years_per_day(self, calendar: Calendar) -> F64 {
  years_per_day(calendar, @model_seconds, @elapsed)
}

// Simulated years per real day since the job's first exchange, with its saves.
pub fn job_average(history: [Exchange], components: Size, calendar: Calendar) -> F64? {
  first = try history.first_where(exchange => exchange.parts.size == components)
  last = history[try last_step_end(history, components)]
  years_per_day(calendar, last.date - first.date, try Elapsed.of(last.met() - first.met()))
}

fn years_per_day(calendar: Calendar, model_seconds: Int, elapsed: Elapsed) -> F64 {
  days_in_mean_year = F64(calendar.days_in_400_years) / 400.0
  F64(model_seconds) / elapsed.float_seconds() / days_in_mean_year
}

// It begins and ends with an exchange that every component attended.
pub spec fn is_whole_steps(window: [Exchange], components: Int) -> Bool {
  window.first()?.parts.size == components and window.last()?.parts.size == components
}

pub spec fn time_across(window: [Exchange]) -> Duration {
  if window.is_empty() { 0s } else { window[window.size - 1].met() - window[0].met() }
}
