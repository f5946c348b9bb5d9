// What the extra saves between restarts cost, going by those of a whole interval.
import ./calendar { ModelTime }
import ./cost { Timing }
import ./schedule { Schedule }
import ./stretch { WholeInterval }
import ./timeline { Job, Span }

// How long the extra saves hold the run up. Those in the step before or after a restart are left
// out, since they're part of its `Cost`.
pub data Extras {
  each_interval: Span = 0s,
  left: Span = 0s,       // In the interval that the run is in.
  under_way: Span = 0s,  // The part of `left` that's for saves which have begun.
}

// The extra saves of one whole interval.
pub type ExtraSaves {
  places: List<Int>,  // Each one's place in the interval.
  made: List<Size>,   // How many there had been by the end of each step before the restart's.
}

// `restart` was timed over this interval.
pub fn ExtraSaves.of(
  job: Job,
  plan: Schedule,
  whole: WholeInterval,
  restart: Timing,
) -> ExtraSaves {
  ExtraSaves {
    places: job.flat_map(
      own => own.saves_between(whole.began + 1, whole.ended - 1)
        .map(save => plan.place_of(save.date))
    ),
    made: restart.earlier_dates()
      .map(date => Size(job.sum(own => own.saves_on_way(whole.began, date)))),
  }
}

// For a job that has got to this date's first exchange. `restart` is the one that these were made
// with, or the same sped up.
pub fn ExtraSaves.cost(self, restart: Timing, job: Job, plan: Schedule, date: ModelTime) -> Extras {
  if @made.is_empty() { return Extras {} }
  Progress { done, begun } = @progress(job, plan, date)
  held_up = restart.earlier_hold_ups()
  last = held_up.size - 1
  passed = @made.find_last_where(made => made <= done) else 0
  reaching = max(passed, @made.find_where(made => made >= begun) else last)
  Extras {
    each_interval: held_up[last] - held_up[0],
    left: held_up[last] - held_up[passed],
    under_way: held_up[reaching] - held_up[passed],
  }
}

// How many of an interval's extra saves were behind the job at an exchange, and how many it has
// begun by now.
data Progress { done: Int, begun: Int }

// Intervals can differ in length, so the job's extra saves are matched with these by counting them,
// and by date only before the job began.
fn ExtraSaves.progress(self, job: Job, plan: Schedule, date: ModelTime) -> Progress {
  (began, ends) = plan.interval_from(date)
  since = max(began, job.filter_map(own => own.first?.date).max() else began)
  skipped = @places.count(place => place <= plan.place_of(since))
  saving =
    job.count(own => own.last is some(last) and last.event is :save and since < last.date < ends)
  Progress {
    done: skipped + job.sum(own => own.saves_on_way(since, date)),
    begun: skipped + job.sum(own => own.saves_between(since + 1, ends - 1).size) + saving,
  }
}
