// Whether the logs bear out the order in run.json, step by step, and how long each turn was waited
// for.
import ./calendar { ModelTime }
import ./order { Order }
import ./timeline { Job, Span, Timeline }

// `after` has those in the follower's list whose order counts at this step.
pub data Turn { after: List<Size> = [], waited: Span = 0s }

// The step may still be under way, in which case later lines can change the answer.
pub fn turn_for(job: Job, order: Order, component: Size, step: Size) -> Turn {
  own = job[component]
  began = own.began(step) else return Turn {}
  after = order.list_of(component).filter(leader => counts(job[leader], own, step, began))
  if after.is_empty() or step == 0 { return Turn { after } }
  Turn { after, waited: max(began - wait_began(job, order, own, step - 1), 0s) }
}

// Returns none unless the component is still at an exchange that one in its list has left.
pub fn waiting_since(job: Job, order: Order, component: Size) -> Moment? {
  own = job[component]
  step = own.legs.size
  has_left = order.list_of(component).any(
    leader => job[leader].step_meeting(own, step) is some(same) and same < job[leader].legs.size
  )
  if has_left { wait_began(job, order, own, step) } else { none }
}

// How long the component took from beginning this step to arriving.
pub fn time_taken(job: Job, order: Order, component: Size, step: Size) -> Span {
  own = job[component]
  arrived = (own.leg(step) else panic("it arrived")).arrived
  if own.began(step) is some(began) { return arrived - began }

  // A lost line hides the beginning, so go by the soonest that it's likely to have been.
  if step == 0 {
    return arrived - (own.first else panic("it has a line")).time
  }

  before = own.legs[step - 1]
  arrived - min(wait_began(job, order, own, step - 1), before.arrived + before.unsure_wait)
}

// No later line can change the turns that lead to or from an exchange before this date. Returns
// none if there are no turns to change.
pub fn settled_before(job: Job, order: Order) -> ModelTime? {
  dates = order.followers.map(follower => {
    own = job[follower.component]
    own.legs[..own.first_step_to(reached_by_all(job))].last()?.date else 0
  })

  dates.min()
}

pub fn reached_by_all(job: Job) -> ModelTime {
  job.map(component => component.last?.date else 0).min() else panic("a run has a component")
}

fn counts(leader: Timeline, follower: Timeline, step: Size, began: Moment) -> Bool {
  next = if step == 0 {
    0
  } else {
    (leader.step_meeting(follower, step - 1) else return false) + 1
  }

  if leader.step_meeting(follower, step) is some(same) { return has_arrived(leader, same, began) }
  if follower.leg(step) is some(leg) and leader.last is some(last) and last.date > leg.date {
    return false
  }

  // The logs don't yet show where both are heading, so take it to be the leader's next exchange.
  if leader.leg(next) is not none { return has_arrived(leader, next, began) }

  // Its line may just not have been flushed or read yet, so go by the step before.
  step > 0 and follower.began(step - 1) is some(then) and counts(leader, follower, step - 1, then)
}

fn has_arrived(component: Timeline, step: Size, by_time: Moment) -> Bool {
  component.leg(step) is some(leg) and leg.arrived <= by_time
}

// When a wait for a turn would begin, at the exchange that ends this step.
fn wait_began(job: Job, order: Order, own: Timeline, step: Size) -> Moment {
  max(first_leaving(job, order, own, step), (own.leg(step) else panic("it arrived")).arrived)
}

// When the first component left the exchange that ends this step.
fn first_leaving(job: Job, order: Order, own: Timeline, step: Size) -> Moment {
  var arrivals = List<Moment>(), leavings = List<Moment>()
  var is_any_hidden = false, are_all_followers = true
  for component, other in job {
    same = other.step_meeting(own, step) else continue
    arrivals.push((other.leg(same) else panic("it arrived")).arrived)
    if other.began(same + 1) is some(left) {
      leavings.push(left)
      if order.list_of(component).is_empty() { are_all_followers = false }
    } else if same < other.legs.size {
      is_any_hidden = true
    }
  }

  // If only followers are seen to leave, they may have been waiting for the one that isn't.
  first = if is_any_hidden and are_all_followers { arrivals.max() } else { leavings.min() }
  first else panic("one of them has left")
}
