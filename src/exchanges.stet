// An exchange between components, and the steps that exchanges end.
import ./calendar { ModelTime }
import ./timeline { Span, Times }

// One component's part in an exchange. `times` covers its whole leg, and so does `lost_to_saves`,
// which is its saving and the pauses after that. But a wait for a turn belongs to the exchange that
// it leads to, so `times.waiting` has none of it.
pub data Part {
  component: Size,
  arrived: Moment,
  times: Times,
  lost_to_saves: Span,
  stayed_on: Span,    // After `times.waiting`, for its next turn or where a skipped line hides it.
  after: List<Size>,  // The positions of the parts whose order counts, as its list has them.
  turn_wait: Span,    // At its previous exchange.
  took: Span,         // From beginning the step to arriving.
}

// The times as they're listed, with the wait for its turn.
pub fn Part.times_in_step(self) -> Times {
  Times { ..@times, waiting: @turn_wait + @times.waiting }
}

// The latest that the component can have left.
pub fn Part.left_by(self) -> Moment { @arrived + @times.waiting + @stayed_on }

// Components may couple at different rates, so some may have no part in an exchange. A follower's
// part comes later than those that it ran after.
pub data Exchange { date: ModelTime, parts: List<Part> }
  where parts.size > 0 and every position, part in parts {
    every leader in part.after { leader < position }
  }

// When the last component arrived.
pub fn Exchange.met(self) -> Moment {
  claim every part in @parts { part.arrived <= result }
  claim any part in @parts { part.arrived == result }

  var latest = @parts[0].arrived
  for part in @parts { latest = max(latest, part.arrived) }
  latest
}

// When the last of the parts at these positions arrived.
pub fn last_arrival(parts: [Part], positions: [Size]) -> Moment {
  positions.map(position => parts[position].arrived).max() else panic("there's a position")
}

// When the last component left, or had only its turn left to wait for.
pub fn Exchange.ended(self) -> Moment {
  @parts.map(part => part.arrived + part.times.waiting).max() else panic("an exchange has a part")
}

// The part of a wait that came before the last arrival. The rest is the transfer itself, which is
// nobody's fault.
pub fn Exchange.held_up(self, part: Part) -> Duration {
  min(part.times.waiting, @met() - part.arrived)
}

pub fn Exchange.total_waiting(self) -> Duration { @parts.sum(part => part.times_in_step().waiting) }

pub fn Exchange.has(self, component: Size) -> Bool {
  @parts.any(part => part.component == component)
}

// A step ends at a date's first exchange, if all attend it. More may follow on the same date, but
// time is only measured between first ones, which are the same distance into their dates.
pub fn ends_step(history: [Exchange], position: Size, components: Size) -> Bool {
  history[position].parts.size == components
    and (position == 0 or history[position - 1].date < history[position].date)
}

// The positions of the exchanges that end a step.
pub fn step_ends(history: [Exchange], components: Size) -> List<Size> {
  List
    .filled_by(history.size, position => Size(position))
    .filter(position => ends_step(history, position, components))
}

// The positions of the first exchange that one component attends on each date.
pub fn own_step_ends(history: [Exchange], component: Size) -> List<Size> {
  var ends = List
    .filled_by(history.size, position => Size(position))
    .filter(position => history[position].has(component))
  ends.dedup_by(position => history[position].date)
  ends
}
