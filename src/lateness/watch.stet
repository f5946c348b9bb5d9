// Notices a hang in a component that couples more often than another. The forecast goes by the
// exchanges that all attend, which may be a model year apart.
import ../calendar { Calendar, ModelTime, seconds_per_day }
import ../exchanges { Exchange }
import ../matching
import ../order { Order }
import ../pace
import ../replay
import ../sampling { Sample }
import ../schedule { Schedule }
import ../timeline { Job, Span, Timeline }
import ./due { Due }
import ./save_times { SaveTimes }

// A month is at most this much shorter than another, and so is a season or a year.
const month_variation = 3 * seconds_per_day

// `peers` are those that couple about as often or more, including the component itself. `due` is
// when its next line should be written, and is none while it may be waiting for somebody.
pub data Watch { component: Size, peers: List<Size>, due: Due? }

// A component's latest steps, which go from the first exchange of one date to that of another.
data Recent { component: Size, peers: List<Size>, first: ModelTime, last: ModelTime }

// Returns a watch for each component that couples more often than another.
pub fn frequent_in(job: Job, plan: Schedule, order: Order, sample: Sample?) -> List<Watch> {
  frequent = List
    .filled_by(job.size, component => Recent.of(job, component))
    .filter_map(recent => recent)
    .filter(recent => recent.peers.size < job.size)
  first = frequent.map(recent => recent.first).min() else return []
  last = frequent.map(recent => recent.last).max() else return []
  met = matching.between(job, order, first, last, :begun)
  frequent.map(recent => Watch.of(job, plan, order, sample, recent, met))
}

// `met` includes the exchanges of the recent steps.
fn Watch.of(
  job: Job,
  plan: Schedule,
  order: Order,
  sample: Sample?,
  recent: Recent,
  met: [Exchange],
) -> Watch {
  Recent { component, peers, first, last } = recent
  ends = exchanges.own_step_ends(met, component).filter(index => first <= met[index].date <= last)
  steps = ends.size - 1
  unsaved = replay.replay(met[ends[0]..ends[steps] + 1], job.size, :no_saves)
  step_time = time_among_peers(unsaved, component, peers) / steps

  own = job[component]
  line_due = if own.last?.event == :wait {
    leaving_due(job, plan, order, component)
  } else {
    computing_left = own.computing_left(ends[..steps].map(index => met[index].date))
    work_due(own, plan, sampling.usual_save_times(sample, job, plan, component), computing_left)
  }

  // Nothing's overdue until its next exchange is, unless there's a restart to complete first.
  is_at_restart = plan.interval_from(last - 1).1 - last <= (last - first) / steps
  exchange_due = met[ends[steps]].met() + step_time
  save_time = peers.filter_map(peer => job[peer].latest_save_took).max() else 0s
  due = line_due.map(time => if is_at_restart { time } else { max(time, exchange_due) })
  Watch { component, peers, due: due.map(time => Due.new(time, step_time, save_time)) }
}

// Returns none until the component has made a step, and all have been launched in its job.
fn Recent.of(job: Job, component: Size) -> Recent? {
  own = job[component]
  written = (try own.last).time
  if not job.all(other => other.first is some(launch) and launch.time <= written) { return none }
  last = (try own.legs.last()).date
  steps_back = own.legs[max(own.legs.size - 1 - pace.window_steps, 0)].date
  first =
    own.legs[own.first_step_to(min(steps_back, max(last - pace.window_model_seconds, 0)))].date
  if first == last { return none }

  // A peer may have lost a few lines.
  attended = job.map(other => other.legs_between(first, last - 1).size)
  peers = List
    .filled_by(job.size, other => Size(other))
    .filter(other => 4 * attended[other] > 3 * attended[component])
  Recent { component, peers, first, last }
}

// From the first of these exchanges to the last, less the component's waits for any but its peers.
fn time_among_peers(history: [Exchange], component: Size, peers: [Size]) -> Span {
  var total = 0s, since = history[0].met()
  for exchange in history[1..] {
    if not exchange.has(component) { continue }
    parts = exchange.parts.filter(part => peers.has(part.component))
    arrived = parts.map(part => part.arrived).max() else panic("a component is its own peer")
    total += max(arrived - since, 0s)
    since = exchange.met()
  }

  total
}

// When a component that isn't waiting should have done what it's doing. Returns none if it has
// stopped.
fn work_due(own: Timeline, plan: Schedule, saves: SaveTimes, computing_left: Span) -> Moment? {
  last = try own.last
  match last.event {
    :save => last.time + if plan.is_restart(last.date) { saves.restart } else { saves.extra }
    :saved => last.time + saves.pause + computing_left
    :start | :compute | :wait => last.time + computing_left
    :stop => none
  }
}

// When a waiting component should leave. Returns none while somebody may be on the way.
fn leaving_due(job: Job, plan: Schedule, order: Order, component: Size) -> Moment? {
  own = job[component]
  step = own.legs.size
  date = (try own.leg(step)).date
  attending = job.filter(other => other.step_meeting(own, step) is not none)

  // Nothing says when a component first attends, but it isn't at an exchange that another has left.
  has_one_left = attending.any(other => other.step_meeting(own, step) != other.legs.size)
  absent = job.filter(
    other => other.step_meeting(own, step) is none and not (has_one_left and other.legs.is_empty())
  )
  if absent.any(other => may_attend(other, plan, date)) { return none }

  // An exchange can take longer when a rare coupler attends, so go by the last that it did.
  rarest = try attending.min_by(other => other.legs.size)
  before = rarest.legs.last_where(
    leg => leg.date < date and not own.legs_between(leg.date, leg.date).is_empty()
  )
  var transfer = 0s
  if before is some(leg) {
    earlier = own.first_step_to(leg.date) + (step - own.first_step_to(date))
    if own.began(earlier + 1) is some(left)
        and freed(job, order, component, earlier) is some(then) {
      transfer = left - then
    }
  }

  (try freed(job, order, component, step)) + transfer
}

// When the last of those that are seen to attend had arrived, and the component's turn had come.
fn freed(job: Job, order: Order, component: Size, step: Size) -> Moment? {
  var arrivals = List<Moment>()
  for index, other in job {
    same = other.step_meeting(job[component], step) else continue
    awaited = if order.list_of(component).has(index) { same + 1 } else { same }
    arrivals.push((try other.leg(awaited)).arrived)
  }

  arrivals.max()
}

// Whether a component that hasn't arrived at an exchange on this date may yet. Its log doesn't say
// where it's heading, so this goes by its shortest recent step.
fn may_attend(other: Timeline, plan: Schedule, date: ModelTime) -> Bool {
  last = other.last else return true
  if last.date > date or last.event is :stop { return false }
  if last.date == date or plan.is_restart(date) { return true }

  // If it has attended on only one date, its steps are at least as long as the one that led there.
  var dates = other.legs.last_items(pace.window_steps).map(leg => leg.date)
  if last.event is :wait { dates.push(last.date) }
  dates.dedup()
  if dates.size == 1 and other.first is some(first) { dates.insert(0, first.date) }
  shortest = List.filled_by(max(dates.size - 1, 0), step => dates[step + 1] - dates[step]).min()
    else return true
  date - dates[dates.size - 1] >= shortest - leeway(plan.calendar, shortest)
}

// How much shorter the next step may be than this one, since months differ in length. Steps of a
// few days don't go by months. With the whole leeway, such a component could be heading for any
// exchange, and a hang would never show. So it's at most a quarter of the step, which is all of it
// from 12 days on.
fn leeway(calendar: Calendar, step: Int) -> Int {
  if calendar is :equal_months { 0 } else { min(month_variation, step / 4) }
}
