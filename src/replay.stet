// Plays exchanges again as they would have gone if some of the work had been quicker.
import ./exchanges { Exchange, Part }
import ./timeline { Span }

pub type Percent = Int where 0 <= it <= 100

// One component computes in `percent` less time.
pub data Speedup { component: Size, percent: Percent }

pub fn Speedup.time_cut(self, computing: Span) -> Span {
  1us * Int(i128(computing.micros()) * @percent / 100)
}

pub type Change = no_saves | faster(Speedup)

pub fn Change.time_cut(self, part: Part) -> Span {
  claim if self is :faster(speedup) {
    result.micros()
      == if part.component == speedup.component {
        part.times.computing.micros() * speedup.percent / 100
      } else {
        0
      }
  }

  match self {
    :no_saves => part.times.saving
    :faster(speedup) if speedup.component == part.component =>
      speedup.time_cut(part.times.computing)
    :faster(_) => 0s
  }
}

// Moves each arrival and adjusts each wait. An exchange still waits for its last component, so a
// quicker one gains only until another becomes the slowest.
pub fn replay(window: [Exchange], components: Size, change: Change) -> List<Exchange> {
  claim result.size == window.size
  claim every index in 0..window.size {
    0
      <= (window[index].met() - result[index].met()).micros()
      <= total_cut(window[..index + 1], change)
  }

  // How far ahead of its real self each component is.
  var leads = List<Span>.filled(components, 0s)
  var replayed = List<Exchange>()
  for done, exchange in window {
    invariant replayed.size == done
    invariant every lead in leads { lead.micros() <= total_cut(window[..done], change) }

    moved = move_earlier(exchange, leads, change)
    gained = exchange.met() - moved.met()
    for part in exchange.parts { leads[part.component] = gained }

    replayed.push(moved)
  }

  replayed
}

fn move_earlier(exchange: Exchange, leads: [Span], change: Change) -> Exchange {
  claim result.met() <= exchange.met()
  claim any part in exchange.parts {
    part.component < leads.size
      and (exchange.met() - result.met()).micros()
        <= leads[part.component].micros() + change.time_cut(part).micros()
  }

  arrivals =
    exchange.parts.map(part => part.arrived - leads[part.component] - change.time_cut(part))
  met = arrivals.max() else panic("an exchange has a part")
  parts = List.filled_by(arrivals.size, index => {
    var part = exchange.parts[index]
    transfer = part.times.waiting - exchange.held_up(part)
    part.arrived = arrivals[index]
    part.times.waiting = (met - part.arrived) + transfer
    part
  })

  Exchange { date: exchange.date, parts }
}

spec fn total_cut(window: [Exchange], change: Change) -> Int {
  window.sum(exchange => exchange.parts.sum(part => change.time_cut(part).micros()))
}
