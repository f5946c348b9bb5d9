// Names the main cause of the waiting at an exchange.
import ./blame
import ./exchanges { Exchange }
import ./timeline { Activity }

pub type Cause = transfer | late(component: Size, activity: Activity)

// Names what the last arrival at this exchange spent longer on than the first, unless the transfer
// took longer still. They may couple at different rates, so it counts from when they last met.
pub fn cause_of(history: [Exchange], position: Size) -> Cause {
  exchange = history[position]
  if cause_in_turns(exchange) is some(cause) { return cause }

  by_arrival = exchange.parts.sorted_by(part => (part.arrived, part.component))
  (first, last) = (by_arrival[0], by_arrival[by_arrival.size - 1])
  if exchange.held_up(first) <= last.times.waiting { return :transfer }

  met_before = history[..position].find_last_where(
    earlier => earlier.has(first.component) and earlier.has(last.component)
  )
  since = history[(met_before else -1) + 1..position + 1]
  var longer_by = Activity.all.map(
    activity => time_spent(since, last.component, activity)
      - time_spent(since, first.component, activity)
  )

  // Their waits at this exchange aren't a cause. What's left of the delay is that one of them set
  // out later, from a longer wait at that meeting or from a later launch.
  longer_by[Int(Activity.waiting)] -= last.times.waiting - first.times.waiting
  set_out_later = (last.arrived - first.arrived) - longer_by.sum()
  longer_by[Int(if met_before is none { Activity.other } else { :waiting })] += set_out_later

  activity = Activity.all.max_by(activity => longer_by[Int(activity)])
  :late(last.component, activity else panic("there are activities"))
}

// Names the most computing or saving in a chain of two or more. Returns none if there's no such
// chain.
fn cause_in_turns(exchange: Exchange) -> Cause? {
  chains = blame.chains_of(exchange).filter(chain => chain.size > 1)
  members = chains.flat_map(chain => chain.reversed()).map(member => exchange.parts[member])
  work = members
    .sorted_by(part => part.arrived - part.took)
    .flat_map(part => [(part, Activity.computing), (part, Activity.saving)])
  (part, activity) = try work.max_by(((one, doing)) => one.times.spent(doing))
  if chains.any(chain => exchange.parts[chain[0]].times.waiting > part.times.spent(activity)) {
    return :transfer
  }

  :late(part.component, activity)
}

fn time_spent(window: [Exchange], component: Size, activity: Activity) -> Duration {
  window.sum(exchange => exchange.parts.sum(part => if part.component == component {
    part.times_in_step().spent(activity)
  } else {
    0s
  }))
}
