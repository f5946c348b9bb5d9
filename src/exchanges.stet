// Matches up the components' waits into exchanges, and works out who kept whom waiting.
import ./blame { Blame }
import ./calendar { ModelTime }
import ./order { Order }
import ./timeline { Span, Timeline, Times }
import ./turns

const slowest_listed = 100

// One component's part in an exchange. `times` covers its whole leg, and so does `lost_to_saves`,
// which is its saving and the pauses after that. But a wait for a turn belongs to the exchange that
// it leads to, so `times.waiting` has none of it.
pub data Part {
  component: Size,
  arrived: Moment,
  times: Times,
  lost_to_saves: Span,
  stayed_on: Span,    // After `times.waiting`, for its next turn or where a skipped line hides it.
  after: List<Size>,  // The positions of the parts whose order counts, as its list has them.
  turn_wait: Span,    // At its previous exchange.
  took: Span,         // From beginning the step to arriving.
}

// The times as they're listed, with the wait for its turn.
pub fn Part.times_in_step(self) -> Times {
  Times { ..@times, waiting: @turn_wait + @times.waiting }
}

// The latest that the component can have left.
pub fn Part.left_by(self) -> Moment { @arrived + @times.waiting + @stayed_on }

// Components may couple at different rates, so some may have no part in an exchange. A follower's
// part comes later than those that it ran after.
pub data Exchange { date: ModelTime, parts: List<Part> }
  where parts.size > 0 and every position, part in parts {
    every leader in part.after { leader < position }
  }

// When the last component arrived.
pub fn Exchange.met(self) -> Moment {
  claim every part in @parts { part.arrived <= result }
  claim any part in @parts { part.arrived == result }

  var latest = @parts[0].arrived
  for part in @parts { latest = max(latest, part.arrived) }
  latest
}

// When the last of the parts at these positions arrived.
pub fn last_arrival(parts: [Part], positions: [Size]) -> Moment {
  positions.map(position => parts[position].arrived).max() else panic("there's a position")
}

// When the last component left, or had only its turn left to wait for.
pub fn Exchange.ended(self) -> Moment {
  @parts.map(part => part.arrived + part.times.waiting).max() else panic("an exchange has a part")
}

// The part of a wait that came before the last arrival. The rest is the transfer itself, which is
// nobody's fault.
pub fn Exchange.held_up(self, part: Part) -> Duration {
  min(part.times.waiting, @met() - part.arrived)
}

pub fn Exchange.total_waiting(self) -> Duration { @parts.sum(part => part.times_in_step().waiting) }

pub fn Exchange.has(self, component: Size) -> Bool {
  @parts.any(part => part.component == component)
}

// A step ends at a date's first exchange, if all attend it. More may follow on the same date, but
// time is only measured between first ones, which are the same distance into their dates.
pub fn ends_step(history: [Exchange], position: Size, components: Size) -> Bool {
  history[position].parts.size == components
    and (position == 0 or history[position - 1].date < history[position].date)
}

// The positions of the exchanges that end a step.
pub fn step_ends(history: [Exchange], components: Size) -> List<Size> {
  List
    .filled_by(history.size, position => Size(position))
    .filter(position => ends_step(history, position, components))
}

// The positions of the first exchange that one component attends on each date.
pub fn own_step_ends(history: [Exchange], component: Size) -> List<Size> {
  var ends = List
    .filled_by(history.size, position => Size(position))
    .filter(position => history[position].has(component))
  ends.dedup_by(position => history[position].date)
  ends
}

// The job's exchanges so far, in the order of their dates.
pub type History {
  pub readonly exchanges: List<Exchange> = [],
  pub readonly blame: List<Blame>,
  pub readonly slowest: List<Size> = [],  // Positions in `exchanges`, with the most waiting first.
  legs_used: List<Size>,
  settled: Checkpoint? = none,
}

// A history as it was after this many exchanges.
type Checkpoint { exchanges: Size, blame: List<Blame>, slowest: List<Size>, legs_used: List<Size> }

pub fn History.new(components: Size) -> History {
  History { blame: List.filled(components, Blame {}), legs_used: List.filled(components, Size(0)) }
}

// Takes in the legs that are new since the last call. Logs are flushed at different times, so an
// exchange is held back until every log has reached its date.
pub fn History.catch_up(edit self, timelines: [Timeline], order: Order) {
  // Whether a wait was for a turn depends on the step after it, so the latest exchanges are redone.
  if @settled.take() is some(earlier) {
    @exchanges.truncate(earlier.exchanges)
    (@blame, @slowest, @legs_used) = (earlier.blame, earlier.slowest, earlier.legs_used)
  }

  job: List<read Timeline> = timelines.map(source => source)
  if turns.settled_before(job, order) is some(date) {
    @extend(job, order, last: date - 1)
    @settled = Checkpoint {
      exchanges: @exchanges.size,
      blame: @blame,
      slowest: @slowest,
      legs_used: @legs_used,
    }
  }

  @extend(job, order, last: Int.max_value())
}

fn History.extend(edit self, job: [read Timeline], order: Order, last: Int) {
  while next_exchange(job, order, edit @legs_used, last) is some(exchange) {
    blame.add(edit @blame, exchange)
    @rank(exchange.total_waiting())
    @exchanges.push(exchange)
  }
}

// Gives the exchange that's about to be added its place among the slowest.
fn History.rank(edit self, waiting: Duration) {
  place = @slowest.partition_point(position => @exchanges[position].total_waiting() >= waiting)
  @slowest.insert(place, @exchanges.size)
  @slowest.truncate(slowest_listed)
}

// A job's exchanges between these dates, which are included. `job` has an item for each component.
pub fn match_up(
  job: [read Timeline],
  order: Order,
  first: ModelTime,
  last: ModelTime,
) -> List<Exchange> {
  var used = job.map(own => own.first_step_to(first)), matched = List<Exchange>()
  while next_exchange(job, order, edit used, last) is some(exchange) { matched.push(exchange) }
  matched
}

// The same, but without waiting for any log. Each exchange has those that have arrived at it so
// far.
pub fn arrivals_between(
  job: [read Timeline],
  order: Order,
  first: ModelTime,
  last: Int,
) -> List<Exchange> {
  var used = job.map(own => own.first_step_to(first)), matched = List<Exchange>()
  loop {
    dates = List.filled_by(job.size, component => job[component].leg(used[component])?.date)
    date = dates.filter_map(next => next).min() else return matched
    if date > last { return matched }
    exchange = Exchange.of(job, order, used, date)
    for part in exchange.parts { used[part.component] += 1 }
    matched.push(exchange)
  }
}

// An exchange isn't listed until each follower's turn has come, which can take most of the next
// step. This returns the one that ends a step on the latest date that all have reached, as soon as
// nobody is still at it but those that took their turns on the way.
pub fn just_ended(job: [read Timeline], order: Order) -> Exchange? {
  date = turns.reached_by_all(job)
  steps = job.map(own => own.first_step_to(date))
  if not job.all(own => own.leg(own.first_step_to(date))?.date == date) { return none }
  exchange = Exchange.of(job, order, steps, date)
  is_over = exchange.parts.all(
    part => steps[part.component] < job[part.component].legs.size or not part.after.is_empty()
  )
  if is_over { exchange } else { none }
}

// Returns none while a component may yet attend the next exchange, or is still at it, or if its
// date is after `last`.
fn next_exchange(job: [read Timeline], order: Order, edit used: [Size], last: Int) -> Exchange? {
  var earliest: ModelTime? = none, passed = last
  for component, own in job {
    if own.legs.get(used[component]) is some(leg) {
      earliest = min(leg.date, earliest else leg.date)
    } else {
      passed = min(passed, (try own.last).date - 1)
    }
  }

  date = try earliest
  if date > passed { return none }
  exchange = Exchange.of(job, order, used, date)
  for part in exchange.parts { used[part.component] += 1 }
  exchange
}

// `steps` has each component's step. Any that isn't known to end on this date is left out.
fn Exchange.of(job: [read Timeline], order: Order, steps: [Size], date: ModelTime) -> Exchange {
  var parts = List<Part>()
  for component in order.sequence(job.size) {
    step = steps[component]
    leg = job[component].leg(step) else continue
    if leg.date != date { continue }
    turn = turns.turn_for(job, order, component, step)
    next_turn = turns.turn_for(job, order, component, step + 1)
    parts.push(Part {
      component,
      arrived: leg.arrived,
      times: Times { ..leg.times, waiting: leg.times.waiting - next_turn.waited },
      lost_to_saves: leg.times.saving + leg.pauses,
      stayed_on: leg.unsure_wait + next_turn.waited,
      after: turn.after.filter_map(leader => parts.find_where(part => part.component == leader)),
      turn_wait: turn.waited,
      took: turns.time_taken(job, order, component, step),
    })
  }

  Exchange { date, parts }
}
