// Matches up the components' waits into exchanges.
import ./calendar { ModelTime }
import ./exchanges { Exchange, Part }
import ./order { Order }
import ./timeline { Job, Times }
import ./turns

// How far an exchange has to have got before it's matched up. Logs are flushed at different times.
pub type Stage =
  | finished  // No component is still at it, or may yet attend it.
  | begun     // Somebody has arrived, and it has only those that have so far.

// A job's exchanges between these dates, which are included.
pub fn between(
  job: Job,
  order: Order,
  first: ModelTime,
  last: Int,
  stage: Stage,
) -> List<Exchange> {
  var cursor = Cursor { steps: job.map(own => own.first_step_to(first)) }
  var matched = List<Exchange>()
  while cursor.next(job, order, last, stage) is some(exchange) { matched.push(exchange) }
  matched
}

// Each component's first step that has yet to be matched up.
pub type Cursor { steps: List<Size> }

pub fn Cursor.new(components: Size) -> Cursor { Cursor { steps: List.filled(components, Size(0)) } }

// Returns none if the next exchange hasn't got to this stage, or if its date is after `last`.
pub fn Cursor.next(edit self, job: Job, order: Order, last: Int, stage: Stage) -> Exchange? {
  date = try @next_date(job)
  if date > last or (stage is :finished and not @is_finished(job, date)) { return none }
  exchange = exchange_on(job, order, @steps, date)
  for part in exchange.parts { @steps[part.component] += 1 }
  exchange
}

fn Cursor.next_date(self, job: Job) -> ModelTime? {
  var earliest: ModelTime? = none
  for component, own in job {
    if own.leg(@steps[component]) is some(leg) { earliest = min(leg.date, earliest else leg.date) }
  }

  earliest
}

// Each component has left its next exchange, or has a line for a later date than this.
fn Cursor.is_finished(self, job: Job, date: ModelTime) -> Bool {
  for component, own in job {
    has_passed = own.last is some(last) and last.date > date
    if @steps[component] >= own.legs.size and not has_passed { return false }
  }

  true
}

// An exchange isn't listed until each follower's turn has come, which can take most of the next
// step. This returns the one that ends a step on the latest date that all have reached, as soon as
// nobody is still at it but those that took their turns on the way.
pub fn just_ended(job: Job, order: Order) -> Exchange? {
  date = turns.reached_by_all(job)
  steps = job.map(own => own.first_step_to(date))
  if not job.all(own => own.leg(own.first_step_to(date))?.date == date) { return none }
  exchange = exchange_on(job, order, steps, date)
  is_over = exchange.parts.all(
    part => steps[part.component] < job[part.component].legs.size or not part.after.is_empty()
  )
  if is_over { exchange } else { none }
}

// `steps` has each component's step. Any that isn't known to end on this date is left out.
fn exchange_on(job: Job, order: Order, steps: [Size], date: ModelTime) -> Exchange {
  var parts = List<Part>()
  for component in order.sequence(job.size) {
    step = steps[component]
    leg = job[component].leg(step) else continue
    if leg.date != date { continue }
    turn = turns.turn_for(job, order, component, step)
    next_turn = turns.turn_for(job, order, component, step + 1)
    parts.push(Part {
      component,
      arrived: leg.arrived,
      times: Times { ..leg.times, waiting: leg.times.waiting - next_turn.waited },
      lost_to_saves: leg.times.saving + leg.pauses,
      stayed_on: leg.unsure_wait + next_turn.waited,
      after: turn.after.filter_map(leader => parts.find_where(part => part.component == leader)),
      turn_wait: turn.waited,
      took: turns.time_taken(job, order, component, step),
    })
  }

  Exchange { date, parts }
}
