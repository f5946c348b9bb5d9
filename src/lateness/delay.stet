// How much the next exchange that all attend has been put back by what's happened since the last.
// It compares the step that's under way with the recent ones, at the same model time into each.
import ../calendar { ModelTime }
import ../exchanges { Exchange }
import ../matching
import ../order { Order }
import ../replay
import ../sampling { Sample }
import ../schedule { Schedule }
import ../timeline { Job, Span }
import ./save_times { SaveTimes }
import ./watch { Watch }

// `logged` is what the logs show. It grows from `grows_from` on, unless they show more progress.
pub data Delay { logged: Span = 0s, grows_from: Moment? = none }

// `window` has the steps that the pace goes by, and `latest` ended the last step.
pub fn Delay.since(
  latest: Exchange,
  window: [Exchange],
  job: Job,
  order: Order,
  watches: [Watch],
  plan: Schedule,
  sample: Sample?,
) -> Delay {
  if watches.is_empty() { return Delay {} }
  save_times =
    List.filled_by(job.size, component => sampling.usual_save_times(sample, job, plan, component))
  recent = RecentSteps.of(window, job.size)
  real = under_way(latest, recent, job, order, save_times)
  current = CurrentStep { real, unsaved: replay.replay(real, job.size, :no_saves) }

  var logged: Span = 0s, deadlines = List<Moment>()
  for one in watches {
    spare = current.time_to_spare(recent, job, one, save_times)
    logged = max(logged, -spare)
    if one.due is some(due) { deadlines.push(due.time + spare) }
  }

  Delay { logged, grows_from: deadlines.min().map(deadline => deadline + logged) }
}

// Whole steps as they were, and with their saves taken out. `ends` has positions in both.
data RecentSteps { real: [Exchange], unsaved: List<Exchange>, ends: List<Size> }

fn RecentSteps.of(window: [Exchange], components: Size) -> RecentSteps {
  RecentSteps {
    real: window,
    unsaved: replay.replay(window, components, :no_saves),
    ends: exchanges.step_ends(window, components),
  }
}

// An exchange of one of the steps, and the exchanges that begin and end that step.
data Place { began: Size, position: Size, ended: Size }

// The component's first exchange at this model time into each step, where it has one.
fn RecentSteps.places(self, component: Size, model_seconds: Int) -> List<Place> {
  var places = List<Place>()
  for step in 1..@ends.size {
    (began, ended) = (@ends[step - 1], @ends[step])
    date = @real[began].date + model_seconds
    if date < @real[ended].date
        and @first_attended(component, date) is some(position)
        and @real[position].date == date {
      places.push(Place { began, position, ended })
    }
  }

  places
}

// The position of the component's first exchange on this date or a later one.
fn RecentSteps.first_attended(self, component: Size, date: Int) -> Size? {
  from = @real.partition_point(exchange => exchange.date < date)
  from + try @real[from..].find_where(exchange => exchange.has(component))
}

// The place of the component's first exchange on a later date.
fn RecentSteps.following(self, place: Place, component: Size) -> Place {
  position = @first_attended(component, @real[place.position].date + 1)
  Place { ..place, position: position else panic("all attend the end of a step") }
}

// The mean time into their steps at which these exchanges were met, without the saves.
fn RecentSteps.usual_time(self, places: [Place]) -> Duration {
  places.sum(place => @unsaved[place.position].met() - @unsaved[place.began].met()) / places.size
}

// How much later these components could have left this exchange, without the step ending later.
fn RecentSteps.slack(self, place: Place, late: [Size]) -> Duration {
  var room = Map.of(late, component => (component, 0s))
  for exchange in @real[place.position + 1..place.ended + 1] {
    met = exchange.met()
    least = exchange.parts
        .filter_map(part => (try room.get(part.component)) + (met - part.arrived))
        .min()
      else continue
    for part in exchange.parts { room[part.component] = least }
  }

  room[late[0]]
}

// The exchanges of the step that's under way, from `latest` on, as far as a recent step can match.
// A save counts as one only for as long as is usual, so that the rest is a delay.
fn under_way(
  latest: Exchange,
  recent: RecentSteps,
  job: Job,
  order: Order,
  save_times: [SaveTimes],
) -> List<Exchange> {
  dates = recent.ends.map(end => recent.real[end].date)
  longest = List.filled_by(dates.size - 1, step => dates[step + 1] - dates[step]).max()
    else panic("a pace has a step")
  var met = matching.between(job, order, latest.date, latest.date + longest, :begun)
  if exchanges.step_ends(met, job.size).get(1) is some(end) { met.truncate(end) }
  met.map(exchange => Exchange {
    ..exchange,
    parts: exchange.parts.map(part => exchanges.Part {
      ..part,
      lost_to_saves: min(part.lost_to_saves, save_times[part.component].in_a_step),
    }),
  })
}

// The step that's under way as it has been, and with its saves taken out.
data CurrentStep { real: List<Exchange>, unsaved: List<Exchange> }

// How much later the component could be without putting back the end of the step. It's negative if
// it has done so already.
fn CurrentStep.time_to_spare(
  self,
  recent: RecentSteps,
  job: Job,
  one: Watch,
  save_times: [SaveTimes],
) -> Duration {
  own = job[one.component]
  last_date_left = max(own.legs.last()?.date else 0, @real[0].date)
  Comparison { position, places } = @latest_comparison(recent, one.component, last_date_left)
  exchange = @real[position]
  taken = @unsaved[position].met() - @unsaved[0].met()
  var late = taken - recent.usual_time(places)

  // Its last line may show that its next exchange will be later still.
  if exchange.date == last_date_left and own.last is some(last) {
    since = last.time - exchange.met() - time_for_saves(job, one, exchange.date, save_times)
    next = places.map(place => recent.following(place, one.component))
    late = max(late, taken + since - recent.usual_time(next))
  }

  // A restart can be complete before a pause that follows its saves, so that may be no slack.
  pause = save_times.map(times => times.pause).max() else 0s
  slack = recent.slack(places[places.size - 1], @late_with(one, position))
  max(slack - pause, 0s) - late
}

// An exchange of the step that's under way, and those at the same model time into the recent steps.
data Comparison { position: Size, places: List<Place> } where not places.is_empty()

// The component's latest exchange, up to this date, that a recent step has a match for.
fn CurrentStep.latest_comparison(
  self,
  recent: RecentSteps,
  component: Size,
  last_date: ModelTime,
) -> Comparison {
  for _, position in reverse exchanges.own_step_ends(@real, component) {
    date = @real[position].date
    if date > last_date { continue }
    places = recent.places(component, date - @real[0].date)
    if not places.is_empty() { return Comparison { position, places } }
  }

  panic("every step begins with an exchange that it attends")
}

// The components that are late if the watched one is late from this exchange on. All attend the one
// that begins the step, but a rare coupler goes its own way from there.
fn CurrentStep.late_with(self, one: Watch, position: Size) -> List<Size> {
  if position == 0 { copy one.peers } else { @real[position].parts.map(part => part.component) }
}

// The most that saves since this date's first exchange can have held a watched component up for.
fn time_for_saves(job: Job, one: Watch, date: ModelTime, save_times: [SaveTimes]) -> Span {
  var total: Span = 0s
  for component, other in job {
    last = if one.peers.has(component) { Int.max_value() } else { date }
    if not other.saves_between(date, last).is_empty() { total += save_times[component].in_a_step }
  }

  total
}
