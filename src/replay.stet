// Plays exchanges again as they would have gone if some of the work had been quicker.
part proofs/replay

import ./exchanges { Exchange, Part }
import ./timeline { Span }

// Arithmetic on a Moment or a Duration stops at these.
const earliest_micros = -(1 << 59)
const longest_micros = 1 << 60

pub type Percent = Int where 0 <= it <= 100

// One component computes in `percent` less time.
pub data Speedup { component: Size, percent: Percent }

pub fn Speedup.time_cut(self, computing: Span) -> Span {
  1us * Int(i128(computing.micros()) * @percent / 100)
}

pub type Change = no_saves | faster(Speedup)

pub fn Change.time_cut(self, part: Part) -> Span {
  claim if self is :faster(speedup) {
    result.micros()
      == if part.component == speedup.component {
        part.times.computing.micros() * speedup.percent / 100
      } else {
        0
      }
  }

  match self {
    :no_saves => part.lost_to_saves
    :faster(speedup) if speedup.component == part.component =>
      speedup.time_cut(part.times.computing)
    :faster(_) => 0s
  }
}

// Moves each arrival and adjusts each wait. An exchange still waits for its last component, so a
// quicker one gains only until another becomes the slowest. So does a follower's turn.
pub fn replay(window: [Exchange], components: Size, change: Change) -> List<Exchange> {
  claim result.size == window.size
  claim every index in 0..window.size {
    0
      <= (window[index].met() - result[index].met()).micros()
      <= total_cut(window[..index + 1], change)
  }

  claim is_replay(window, result, change)

  // How far ahead of its real self each component is.
  var leads = List<Span>.filled(components, 0s)
  var replayed = List<Exchange>()
  for done, exchange in window {
    invariant every lead in leads { lead.micros() <= total_cut(window[..done], change) }
    invariant every component, lead in leads {
      lead.micros() == lead_of(component, window[..done], replayed)
    }

    invariant is_replay(window[..done], replayed, change)

    moved = move_earlier(exchange, leads, change)
    gained = exchange.met() - moved.met()
    spec leads_before = leads
    for seen, part in exchange.parts {
      invariant leads.size == components and every component, lead in leads {
        lead
          == if has_part(exchange.parts[..seen], component) {
            gained
          } else {
            leads_before[component]
          }
      }

      leads[part.component] = gained
    }

    replayed.push(moved)
  }

  replayed
}

fn move_earlier(exchange: Exchange, leads: [Span], change: Change) -> Exchange {
  claim result.date == exchange.date and result.parts.size == exchange.parts.size
  claim every index, part in exchange.parts {
    part.component < leads.size
      and is_moved(exchange.parts, result.parts, index, leads[part.component].micros(), change)
  }

  claim result.met() <= exchange.met()
  claim (exchange.met() - result.met()).micros()
    <= (leads.max() else 0s).micros() + cut_of(exchange.parts, change)

  moved = move_arrivals(exchange, leads, change)
  met = moved.map(part => part.arrived).max() else panic("an exchange has a part")
  parts = List.filled_by(moved.size, index => {
    var part = moved[index]
    transfer = part.times.waiting - exchange.held_up(exchange.parts[index])
    part.times.waiting = (met - part.arrived) + transfer
    part
  })

  Exchange { date: exchange.date, parts }
}

fn move_arrivals(exchange: Exchange, leads: [Span], change: Change) -> List<Part> {
  spec most = (leads.max() else 0s).micros()
  claim result.size == exchange.parts.size
  claim every index, part in exchange.parts {
    part.component < leads.size
      and is_moved(exchange.parts, result, index, leads[part.component].micros(), change)
  }

  claim every index, part in exchange.parts {
    0
      <= part.arrived.micros() - result[index].arrived.micros()
      <= most + cut_of(exchange.parts, change)
  }

  var moved = List<Part>()
  for done, part in exchange.parts {
    invariant moved.size == done
    invariant every index, real in exchange.parts[..done] {
      real.component < leads.size
        and is_moved(exchange.parts, moved, index, leads[real.component].micros(), change)
    }

    invariant every index, real in exchange.parts[..done] {
      0
        <= real.arrived.micros() - moved[index].arrived.micros()
        <= most + cut_of(exchange.parts[..done], change)
    }

    lead = leads[part.component]
    began_sooner = if part.after.is_empty() {
      lead
    } else {
      exchanges.last_arrival(exchange.parts, part.after) - exchanges.last_arrival(moved, part.after)
    }

    cut = change.time_cut(part)
    moved.push(Part {
      ..part,
      arrived: part.arrived - began_sooner - cut,
      took: part.took - cut,
      // A job's first step has no wait for a turn to shorten.
      turn_wait: max(part.turn_wait - (began_sooner - lead), 0s),
    })
  }

  moved
}

// How long a component computed for, on its way to these exchanges.
pub fn time_computing(window: [Exchange], component: Size) -> Span {
  claim result.micros() == min(micros_computed(window, component), longest_micros)

  var total: Span = 0s
  for done, exchange in window {
    invariant total.micros() == min(micros_computed(window[..done], component), longest_micros)

    for seen, part in exchange.parts {
      invariant total.micros() == min(
        micros_computed(window[..done], component)
          + exchange.parts[..seen].sum(item => micros_by(component, item)),
        longest_micros,
      )

      if part.component == component { total += part.times.computing }
    }
  }

  total
}

spec fn total_cut(window: [Exchange], change: Change) -> Int {
  window.sum(exchange => cut_of(exchange.parts, change))
}

spec fn cut_of(parts: [Part], change: Change) -> Int {
  parts.sum(part => change.time_cut(part).micros())
}

// Each component arrives earlier by what it gained at its last exchange, or by as much as its turn
// comes sooner, and by what's cut since.
pub spec fn is_replay(window: [Exchange], replayed: [Exchange], change: Change) -> Bool {
  replayed.size == window.size and every done in 0..window.size {
    replayed[done].date == window[done].date
      and replayed[done].parts.size == window[done].parts.size
      and every index, part in window[done].parts {
        is_moved(
          window[done].parts,
          replayed[done].parts,
          index,
          lead_of(part.component, window[..done], replayed[..done]),
          change,
        )
      }
  }
}

spec fn is_moved(parts: [Part], replayed: [Part], index: Int, lead: Int, change: Change) -> Bool {
  part = parts.get(index) else return false
  moved = replayed.get(index) else return false
  sooner = if part.after.is_empty() {
    lead
  } else {
    latest_micros(parts, part.after) - latest_micros(replayed, part.after)
  }

  moved.component == part.component
    and moved.lost_to_saves == part.lost_to_saves
    and moved.after == part.after
    and moved.arrived.micros()
      == max(part.arrived.micros() - sooner - change.time_cut(part).micros(), earliest_micros)
}

// When the last of the parts at these positions arrived.
spec fn latest_micros(parts: [Part], positions: [Size]) -> Int {
  claim every position in positions { arrival_micros(parts, position) <= result }
  claim positions.is_empty()
    or any position in positions { arrival_micros(parts, position) == result }
  claim if positions.is_empty() { result == earliest_micros }

  last = positions.last() else return earliest_micros
  max(latest_micros(parts, positions[..positions.size - 1]), arrival_micros(parts, last))
}

spec fn arrival_micros(parts: [Part], position: Int) -> Int {
  if 0 <= position < parts.size { parts[position].arrived.micros() } else { earliest_micros }
}

spec fn lead_of(component: Int, window: [Exchange], replayed: [Exchange]) -> Int {
  real = window.last() else return 0
  moved = replayed.last() else return 0
  if has_part(real.parts, component) { return real.met().micros() - moved.met().micros() }
  lead_of(component, window[..window.size - 1], replayed[..replayed.size - 1])
}

spec fn has_part(parts: [Part], component: Int) -> Bool {
  any part in parts { part.component == component }
}

pub spec fn micros_computed(window: [Exchange], component: Int) -> Int {
  window.sum(exchange => exchange.parts.sum(part => micros_by(component, part)))
}

spec fn micros_by(component: Int, part: Part) -> Int {
  if part.component == component { part.times.computing.micros() } else { 0 }
}
