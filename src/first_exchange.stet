// Measures a restart that falls on a job's first exchange. Starting up has skewed the arrivals
// there, so this goes by those at `usual`, the next exchange with its saves taken out. `saving` is
// the restart's own. All attend both.
import ./exchanges { Exchange }
import ./timeline { Job, Span }

// How much the saves on the way to the exchange would have put it back.
pub fn hold_up(saving: Exchange, usual: Exchange) -> Span {
  put_back_by_saves(saving, usual).met() - usual.met()
}

// When the restart would have been complete, given that all saved on the way to the exchange.
pub fn finished(job: Job, saving: Exchange, usual: Exchange) -> Moment {
  later = put_back_by_saves(saving, usual)
  times_since_saves = List.filled_by(saving.parts.size, index => {
    part = saving.parts[index]
    (later.met() - later.parts[index].arrived)
      + (part.arrived - job[part.component].saves[saving.date])
  })

  saving.met() - (times_since_saves.min() else panic("an exchange has a part"))
}

// Only the arrivals are moved. A follower is also put back by as much as its turn is.
fn put_back_by_saves(saving: Exchange, usual: Exchange) -> Exchange {
  var parts = usual.parts
  for index, part in usual.parts {
    parts[index].arrived += saving.parts[index].lost_to_saves
    if not part.after.is_empty() {
      parts[index].arrived += exchanges.last_arrival(parts, part.after)
        - exchanges.last_arrival(usual.parts, part.after)
    }
  }

  Exchange { ..usual, parts }
}
