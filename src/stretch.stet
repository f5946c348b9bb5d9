// Chooses the stretch of a job that a restart is measured over, and checks that the logs show it
// clearly enough.
import ./calendar { ModelTime }
import ./exchanges { Exchange }
import ./matching
import ./order { Order }
import ./restarts
import ./schedule { Schedule }
import ./tallies
import ./timeline { Job, Leg }

// One job ran all the way from one scheduled restart to the next. `has_extras` means that a
// component saved a date between them.
pub data WholeInterval { began: ModelTime, ended: ModelTime, has_extras: Bool }

fn WholeInterval.of(job: Job, began: ModelTime, ended: ModelTime) -> WholeInterval {
  has_extras = job.any(own => not own.saves_between(began + 1, ended - 1).is_empty())
  WholeInterval { began, ended, has_extras }
}

// The dates of the exchanges that a restart's saves could hold up.
pub data Stretch {
  first: ModelTime,
  date: ModelTime,        // The restart's own.
  last: ModelTime,        // The next on which all attend an exchange.
  is_back_to_back: Bool,  // `date` and `last` are one scheduled restart and the next.
  opens_job: Bool,        // All attend no exchange before `date`.
  whole: WholeInterval?,  // The interval that `date` ends, or if it's back to back, begins.
}

// Returns none unless every component has saved this date, and has left both its exchange and the
// next that all attend.
pub fn Stretch.around(job: Job, plan: Schedule, date: ModelTime) -> Stretch? {
  if not all_attend(job, date) or restarts.complete(job, date) is none { return none }
  last = try met_after(job, date)
  previous = met_before(job, date)
  number = plan.first_from(date)
  is_back_to_back = plan.date(number) == date and plan.date(number + 1) == last

  // Back to back, the one step after the restart is a whole interval, with all of its saves.
  (first, whole) = if is_back_to_back {
    (date, some(WholeInterval.of(job, date, last)))
  } else {
    lead_up(job, plan, date, previous)
  }

  Stretch { first, date, last, is_back_to_back, opens_job: previous is none, whole }
}

// Where a restart's stretch begins, and the whole interval that it ends. It takes in the step from
// `previous`, and the interval's other steps too if there are extra saves to measure.
fn lead_up(
  job: Job,
  plan: Schedule,
  date: ModelTime,
  previous: ModelTime?,
) -> (ModelTime, WholeInterval?) {
  step_began = previous else 0
  (began, ended) = plan.interval_from(date - 1)
  if ended != date or job.any(own => own.has_begun_since(began + 1)) { return (step_began, none) }
  whole = WholeInterval.of(job, began, date)
  if not whole.has_extras { return (step_began, whole) }
  (min(step_began, met_after(job, began) else panic("all attend its end")), whole)
}

// Returns the stretch's exchanges, or none if something in it would spoil the measurement.
pub fn Stretch.vetted(self, job: Job, plan: Schedule, order: Order) -> List<Exchange>? {
  if not @has_clear_saves(job, plan) { return none }
  around = matching.between(job, order, @first, @last, :finished)
  if may_hide_a_turn(around, order) { none } else { around }
}

// Every component saved the date in this job, no save lost a line, and there's no stray one.
fn Stretch.has_clear_saves(self, job: Job, plan: Schedule) -> Bool {
  (earliest, latest) = @expected_saves(plan)
  job.all(own => {
    saves = own.saves_between(@first, @last)
    saves.any(save => save.date == @date)
      and saves.all(save => earliest <= save.date <= latest and save.took is not none)
  })
}

// The first and last dates that may be saved in the stretch. A save for a date other than the
// restart's would be taken for part of its cost, unless a whole interval shows that it recurs.
fn Stretch.expected_saves(self, plan: Schedule) -> (Int, Int) {
  if @is_back_to_back { return (@date, @last) }
  if @whole is some(interval) and interval.has_extras {
    return (interval.began + 1, plan.interval_from(@date).1 - 1)
  }

  (@date, @date)
}

// Saves in a step whose turn is hidden would seem to overlap, and so to cost too little. The sign
// is an order that counts at only some of these steps, along with time that the logs don't explain.
fn may_hide_a_turn(around: [Exchange], order: Order) -> Bool {
  tallies.of_orders(around, order).any(tally => 0 < tally.counted < tally.steps)
    and around.any(
      exchange => exchange.parts.any(
        part => part.times.saving + part.times.other > part.lost_to_saves
      )
    )
}

// The next date on which all attend an exchange.
fn met_after(job: Job, date: ModelTime) -> ModelTime? {
  legs = fewest_legs(job)
  later = legs[legs.partition_point(leg => leg.date <= date)..]
  later.first_where(leg => all_attend(job, leg.date))?.date
}

fn met_before(job: Job, date: ModelTime) -> ModelTime? {
  legs = fewest_legs(job)
  earlier = legs[..legs.partition_point(leg => leg.date < date)]
  earlier.last_where(leg => all_attend(job, leg.date))?.date
}

// Any component's legs have every date that all attend, and these are the quickest to search.
fn fewest_legs(job: Job) -> [Leg] {
  (job.min_by(own => own.legs.size) else panic("a run has a component")).legs
}

fn all_attend(job: Job, date: ModelTime) -> Bool {
  job.all(component => not component.legs_between(date, date).is_empty())
}
