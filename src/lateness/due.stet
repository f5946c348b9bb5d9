// When progress is overdue, and when that's a stall.
//
// The forecast says when the next exchange that all attend is due. If those are far apart, ./watch
// says when each of the other components' next line is due, and ./delay how much their lateness has
// put the forecast back. Time that's overdue puts the predictions back until it becomes a stall.
import ../timeline { Span }

// When the logs should next show progress. `patience` is how long that may be overdue before it
// counts as a stall.
pub type Due { pub readonly time: Moment, patience: Duration }

// `step_time` is how long a step takes, and `save_time` is the slowest of the latest saves.
pub fn Due.new(time: Moment, step_time: Duration, save_time: Span) -> Due {
  Due { time, patience: max(step_time * 3 + save_time, 1m) }
}

pub fn Due.overdue(self, now: Moment) -> Span { max(now - @time, 0s) }

// How long progress is overdue, if that's a stall.
pub fn Due.stalled_for(self, now: Moment) -> Span? {
  overdue = @overdue(now)
  if overdue > @patience { overdue } else { none }
}
