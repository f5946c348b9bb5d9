// How long a component's saves usually take, so that they aren't mistaken for a hang or a delay.
import ../calendar { ModelTime }
import ../schedule { Schedule }
import ../timeline { Span, Timeline }

// The longest that one component has taken over each kind of save, paused after one, and lost to
// them on its way from one exchange to the next.
pub data SaveTimes { restart: Span, extra: Span, pause: Span, in_a_step: Span }

// Goes by this interval and the one before.
pub fn SaveTimes.lately(own: Timeline, plan: Schedule) -> SaveTimes {
  reached = own.last?.date else 0
  since = plan.interval_from(plan.interval_from(reached).0 - 1).0
  SaveTimes.between(own, plan, min(since, reached), reached)
}

// Both dates are included.
pub fn SaveTimes.between(
  own: Timeline,
  plan: Schedule,
  first: ModelTime,
  last: ModelTime,
) -> SaveTimes {
  timed =
    own.saves_between(first, last).filter_map(save => (plan.is_restart(save.date), try save.took))
  restart = timed.filter(save => save.0).map(save => save.1).max()
  legs = own.legs_between(first, last)
  SaveTimes {
    restart: restart else own.latest_save_took else 0s,
    extra: timed.filter(save => not save.0).map(save => save.1).max() else 0s,
    pause: legs.map(leg => leg.pauses).max() else 0s,
    in_a_step: legs.map(leg => leg.times.saving + leg.pauses).max() else 0s,
  }
}
