// Matches up the components' waits into exchanges, and works out who kept whom waiting.
import ./calendar { ModelTime }
import ./order { Order }
import ./timeline { Activity, Span, Timeline, Times }
import ./turns

const slowest_listed = 100

// One component's part in an exchange. `times` covers its whole leg, and so does `lost_to_saves`,
// which is its saving and the pauses after that. But a wait for a turn belongs to the exchange that
// it leads to, so `times.waiting` has none of it.
pub data Part {
  component: Size,
  arrived: Moment,
  times: Times,
  lost_to_saves: Span,
  stayed_on: Span,    // After `times.waiting`, for its next turn or where a skipped line hides it.
  after: List<Size>,  // The positions of the parts whose order counts, as its list has them.
  turn_wait: Span,    // At its previous exchange.
  took: Span,         // From beginning the step to arriving.
}

// The times as they're listed, with the wait for its turn.
pub fn Part.times_in_step(self) -> Times {
  Times { ..@times, waiting: @turn_wait + @times.waiting }
}

// The latest that the component can have left.
pub fn Part.left_by(self) -> Moment { @arrived + @times.waiting + @stayed_on }

// Components may couple at different rates, so some may have no part in an exchange. A follower's
// part comes later than those that it ran after.
pub data Exchange { date: ModelTime, parts: List<Part> }
  where parts.size > 0 and every position, part in parts {
    every leader in part.after { leader < position }
  }

// When the last component arrived.
pub fn Exchange.met(self) -> Moment {
  claim every part in @parts { part.arrived <= result }
  claim any part in @parts { part.arrived == result }

  var latest = @parts[0].arrived
  for part in @parts { latest = max(latest, part.arrived) }
  latest
}

// When the last of the parts at these positions arrived.
pub fn last_arrival(parts: [Part], positions: [Size]) -> Moment {
  positions.map(position => parts[position].arrived).max() else panic("there's a position")
}

// When the last component left, or had only its turn left to wait for.
pub fn Exchange.ended(self) -> Moment {
  @parts.map(part => part.arrived + part.times.waiting).max() else panic("an exchange has a part")
}

// The part of a wait that came before the last arrival. The rest is the transfer itself, which is
// nobody's fault.
pub fn Exchange.held_up(self, part: Part) -> Duration {
  min(part.times.waiting, @met() - part.arrived)
}

pub fn Exchange.total_waiting(self) -> Duration { @parts.sum(part => part.times_in_step().waiting) }

// A chain is a last arrival, the one that it waited for, and so on back. Each is a list of
// positions in `parts`.
fn Exchange.chains(self) -> List<List<Size>> {
  claim every chain in result {
    every member in chain { is_in_a_chain(self, member) }
  }

  met = @met()
  var chains = List<List<Size>>()
  for position, part in @parts {
    if part.arrived == met { chains.push(@chain_from(position)) }
  }

  chains
}

fn Exchange.chain_from(self, last: Size) -> List<Size> {
  claim if is_in_a_chain(self, last) {
    every member in result { is_in_a_chain(self, member) }
  }

  var chain: List<Size> = [last], member = last
  while @parts[member].after.max_by(leader => @parts[leader].arrived) is some(awaited) {
    invariant if is_in_a_chain(self, last) {
      is_in_a_chain(self, member) and every one in chain { is_in_a_chain(self, one) }
    }

    member = awaited
    chain.push(member)
  }

  chain
}

// The waiting that each part caused. Last arrivals that tie take equal portions for their chains.
pub fn Exchange.waiting_caused(self) -> List<Span> {
  claim result.size == @parts.size
  claim every position, caused in result { caused == 0s or is_in_a_chain(self, position) }

  // No more is blamed than the waiting that's listed for this exchange.
  claim result.sum(caused => caused.micros())
    <= @parts.sum(part => part.turn_wait.micros() + part.times.waiting.micros())

  chains = @chains()
  var to_blame: Span = 0s
  for position, part in @parts {
    invariant to_blame.micros()
      <= @parts[..position].sum(one => one.turn_wait.micros() + one.times.waiting.micros())

    to_blame += @held_up(part)
    if chains.any(chain => chain.has(position)) { to_blame += part.turn_wait }
  }

  var caused = List<Span>.filled(@parts.size, 0s)
  portion = to_blame / chains.size
  for done, chain in chains {
    invariant caused.sum(own => own.micros()) <= done * portion.micros()

    @share_out(portion, chain, edit caused)
  }

  caused
}

// Shares go by how long each member took, and are equal if none took any time.
fn Exchange.share_out(self, waiting: Span, chain: [Size], edit caused: [Span]) {
  claim caused.sum(own => own.micros()) <= (old caused).sum(own => own.micros()) + waiting.micros()
  claim every position, own in caused {
    own == (old caused)[position] or any member in chain { member == position }
  }

  is_equal = chain.all(member => @parts[member].took == 0s)
  weights = chain.map(member => if is_equal { i128(1) } else { i128(@parts[member].took.micros()) })
  whole = weights.sum()
  spec var given = 0
  for done, member in chain {
    invariant caused.sum(own => own.micros()) <= (old caused).sum(own => own.micros()) + given
    invariant given * whole <= waiting.micros() * weights[..done].sum()
    invariant done == 0 or whole > 0
    invariant every position, own in caused {
      own == (old caused)[position] or any one in chain { one == position }
    }

    share = Int(waiting.micros() * weights[done] / whole)
    caused[member] += 1us * share
    spec given += share
  }
}

// It's a last arrival, or a member of a chain waited for it.
spec fn is_in_a_chain(exchange: Exchange, position: Int) -> Bool {
  decreases exchange.parts.size - position

  own = exchange.parts.get(position) else return false
  (every other in exchange.parts { other.arrived <= own.arrived })
    or any follower in position + 1..exchange.parts.size {
      has_waited_for(exchange.parts, follower, position) and is_in_a_chain(exchange, follower)
    }
}

// Of those whose order counts, none arrived later.
spec fn has_waited_for(parts: [Part], follower: Int, leader: Int) -> Bool {
  waiter = parts.get(follower) else return false
  awaited = parts.get(leader) else return false
  (any one in waiter.after { one == leader }) and every other in waiter.after {
    parts.get(other) is some(part) and part.arrived <= awaited.arrived
  }
}

pub type Cause = transfer | late(component: Size, activity: Activity)

// Names what the last arrival at this exchange spent longer on than the first, unless the transfer
// took longer still. They may couple at different rates, so it counts from when they last met.
pub fn cause_of(history: [Exchange], position: Size) -> Cause {
  exchange = history[position]
  if exchange.cause_in_turns() is some(cause) { return cause }

  by_arrival = exchange.parts.sorted_by(part => (part.arrived, part.component))
  (first, last) = (by_arrival[0], by_arrival[by_arrival.size - 1])
  if exchange.held_up(first) <= last.times.waiting { return :transfer }

  met_before = history[..position].find_last_where(
    earlier => earlier.has(first.component) and earlier.has(last.component)
  )
  since = history[(met_before else -1) + 1..position + 1]
  var longer_by = Activity.all.map(
    activity => time_spent(since, last.component, activity)
      - time_spent(since, first.component, activity)
  )

  // Their waits at this exchange aren't a cause. What's left of the delay is that one of them set
  // out later, from a longer wait at that meeting or from a later launch.
  longer_by[Int(Activity.waiting)] -= last.times.waiting - first.times.waiting
  set_out_later = (last.arrived - first.arrived) - longer_by.sum()
  longer_by[Int(if met_before is none { Activity.other } else { :waiting })] += set_out_later

  activity = Activity.all.max_by(activity => longer_by[Int(activity)])
  :late(last.component, activity else panic("there are activities"))
}

// Names the most computing or saving in a chain of two or more. Returns none if there's no such
// chain.
fn Exchange.cause_in_turns(self) -> Cause? {
  chains = @chains().filter(chain => chain.size > 1)
  members = chains.flat_map(chain => chain.reversed()).map(member => @parts[member])
  work = members
    .sorted_by(part => part.arrived - part.took)
    .flat_map(part => [(part, Activity.computing), (part, Activity.saving)])
  (part, activity) = try work.max_by(((one, doing)) => one.times.spent(doing))
  if chains.any(chain => @parts[chain[0]].times.waiting > part.times.spent(activity)) {
    return :transfer
  }

  :late(part.component, activity)
}

pub fn Exchange.has(self, component: Size) -> Bool {
  @parts.any(part => part.component == component)
}

fn time_spent(window: [Exchange], component: Size, activity: Activity) -> Duration {
  window.sum(exchange => exchange.parts.sum(part => if part.component == component {
    part.times_in_step().spent(activity)
  } else {
    0s
  }))
}

// A step ends at a date's first exchange, if all attend it. More may follow on the same date, but
// time is only measured between first ones, which are the same distance into their dates.
pub fn ends_step(history: [Exchange], position: Size, components: Size) -> Bool {
  history[position].parts.size == components
    and (position == 0 or history[position - 1].date < history[position].date)
}

// The positions of the exchanges that end a step.
pub fn step_ends(history: [Exchange], components: Size) -> List<Size> {
  List
    .filled_by(history.size, position => Size(position))
    .filter(position => ends_step(history, position, components))
}

// The positions of the first exchange that one component attends on each date.
pub fn own_step_ends(history: [Exchange], component: Size) -> List<Size> {
  var ends = List
    .filled_by(history.size, position => Size(position))
    .filter(position => history[position].has(component))
  ends.dedup_by(position => history[position].date)
  ends
}

// How often, and for how long, one component has kept others waiting.
pub data Blame { exchanges: Size = 0, waiting: Duration = 0s }

// Returns an item for each component.
pub fn blame_over(window: [Exchange], components: Size) -> List<Blame> {
  var blame = List.filled(components, Blame {})
  for exchange in window { add_blame(edit blame, exchange) }
  blame
}

fn add_blame(edit blame: [Blame], exchange: Exchange) {
  for position, caused in exchange.waiting_caused() {
    if caused > 0s {
      edit own = blame[exchange.parts[position].component]
      own.exchanges += 1
      own.waiting += caused
    }
  }
}

// Returns the component that has caused the most waiting, or none if nobody has caused any.
pub fn bottleneck(blame: [Blame]) -> Size? {
  worst = try blame.find_max_by(item => item.waiting)
  if blame[worst].waiting > 0s { worst } else { none }
}

// The job's exchanges so far, in the order of their dates.
pub type History {
  pub readonly exchanges: List<Exchange> = [],
  pub readonly blame: List<Blame>,
  pub readonly slowest: List<Size> = [],  // Positions in `exchanges`, with the most waiting first.
  legs_used: List<Size>,
  settled: Checkpoint? = none,
}

// A history as it was after this many exchanges.
type Checkpoint { exchanges: Size, blame: List<Blame>, slowest: List<Size>, legs_used: List<Size> }

pub fn History.new(components: Size) -> History {
  History { blame: List.filled(components, Blame {}), legs_used: List.filled(components, Size(0)) }
}

// Takes in the legs that are new since the last call. Logs are flushed at different times, so an
// exchange is held back until every log has reached its date.
pub fn History.catch_up(edit self, timelines: [Timeline], order: Order) {
  // Whether a wait was for a turn depends on the step after it, so the latest exchanges are redone.
  if @settled.take() is some(earlier) {
    @exchanges.truncate(earlier.exchanges)
    (@blame, @slowest, @legs_used) = (earlier.blame, earlier.slowest, earlier.legs_used)
  }

  job: List<read Timeline> = timelines.map(source => source)
  if turns.settled_before(job, order) is some(date) {
    @extend(job, order, last: date - 1)
    @settled = Checkpoint {
      exchanges: @exchanges.size,
      blame: @blame,
      slowest: @slowest,
      legs_used: @legs_used,
    }
  }

  @extend(job, order, last: Int.max_value())
}

fn History.extend(edit self, job: [read Timeline], order: Order, last: Int) {
  while next_exchange(job, order, edit @legs_used, last) is some(exchange) {
    add_blame(edit @blame, exchange)
    @rank(exchange.total_waiting())
    @exchanges.push(exchange)
  }
}

// Gives the exchange that's about to be added its place among the slowest.
fn History.rank(edit self, waiting: Duration) {
  place = @slowest.partition_point(position => @exchanges[position].total_waiting() >= waiting)
  @slowest.insert(place, @exchanges.size)
  @slowest.truncate(slowest_listed)
}

// A job's exchanges between these dates, which are included. `job` has an item for each component.
pub fn match_up(
  job: [read Timeline],
  order: Order,
  first: ModelTime,
  last: ModelTime,
) -> List<Exchange> {
  var used = job.map(own => own.first_step_to(first)), matched = List<Exchange>()
  while next_exchange(job, order, edit used, last) is some(exchange) { matched.push(exchange) }
  matched
}

// The same, but without waiting for any log. Each exchange has those that have arrived at it so
// far.
pub fn arrivals_between(
  job: [read Timeline],
  order: Order,
  first: ModelTime,
  last: Int,
) -> List<Exchange> {
  var used = job.map(own => own.first_step_to(first)), matched = List<Exchange>()
  loop {
    dates = List.filled_by(job.size, component => job[component].leg(used[component])?.date)
    date = dates.filter_map(next => next).min() else return matched
    if date > last { return matched }
    exchange = Exchange.of(job, order, used, date)
    for part in exchange.parts { used[part.component] += 1 }
    matched.push(exchange)
  }
}

// An exchange isn't listed until each follower's turn has come, which can take most of the next
// step. This returns the one that ends a step on the latest date that all have reached, as soon as
// nobody is still at it but those that took their turns on the way.
pub fn just_ended(job: [read Timeline], order: Order) -> Exchange? {
  date = turns.reached_by_all(job)
  steps = job.map(own => own.first_step_to(date))
  if not job.all(own => own.leg(own.first_step_to(date))?.date == date) { return none }
  exchange = Exchange.of(job, order, steps, date)
  is_over = exchange.parts.all(
    part => steps[part.component] < job[part.component].legs.size or not part.after.is_empty()
  )
  if is_over { exchange } else { none }
}

// Returns none while a component may yet attend the next exchange, or is still at it, or if its
// date is after `last`.
fn next_exchange(job: [read Timeline], order: Order, edit used: [Size], last: Int) -> Exchange? {
  var earliest: ModelTime? = none, passed = last
  for component, own in job {
    if own.legs.get(used[component]) is some(leg) {
      earliest = min(leg.date, earliest else leg.date)
    } else {
      passed = min(passed, (try own.last).date - 1)
    }
  }

  date = try earliest
  if date > passed { return none }
  exchange = Exchange.of(job, order, used, date)
  for part in exchange.parts { used[part.component] += 1 }
  exchange
}

// `steps` has each component's step. Any that isn't known to end on this date is left out.
fn Exchange.of(job: [read Timeline], order: Order, steps: [Size], date: ModelTime) -> Exchange {
  var parts = List<Part>()
  for component in order.sequence(job.size) {
    step = steps[component]
    leg = job[component].leg(step) else continue
    if leg.date != date { continue }
    turn = turns.turn_for(job, order, component, step)
    next_turn = turns.turn_for(job, order, component, step + 1)
    parts.push(Part {
      component,
      arrived: leg.arrived,
      times: Times { ..leg.times, waiting: leg.times.waiting - next_turn.waited },
      lost_to_saves: leg.times.saving + leg.pauses,
      stayed_on: leg.unsure_wait + next_turn.waited,
      after: turn.after.filter_map(leader => parts.find_where(part => part.component == leader)),
      turn_wait: turn.waited,
      took: turns.time_taken(job, order, component, step),
    })
  }

  Exchange { date, parts }
}
