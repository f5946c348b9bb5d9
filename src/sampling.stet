// Chooses the restart that the predictions go by, and keeps what was measured of it.
import ./calendar { ModelTime }
import ./cost { Cost, Timing }
import ./extras { ExtraSaves, Extras }
import ./jobs { Earlier }
import ./lateness/save_times { SaveTimes }
import ./order { Order }
import ./replay { Speedup }
import ./schedule { Schedule }
import ./stretch { Stretch }
import ./timeline { Job }

// A restart that the logs show in full.
pub type Sample {
  pub readonly restart: Timing,
  extra_saves: ExtraSaves?,     // Those of its whole interval, if it has one with any.
  save_times: List<SaveTimes>,  // An item for each component.
}

// Returns the restart of the latest whole interval if that has extra saves, or else the latest that
// any job shows in full. It forgets the jobs that are too old to be gone by again. `earlier` has an
// item for each component.
pub fn latest(edit earlier: [Earlier], current: Job, plan: Schedule, order: Order) -> Sample? {
  Choice { sample, oldest_needed } = try choose(earlier, current, plan, order)
  jobs.forget_before(edit earlier, oldest_needed)
  sample
}

// `oldest_needed` has the places of the oldest job that a later choice could still depend on.
data Choice { sample: Sample, oldest_needed: List<Size> }

fn choose(earlier: [Earlier], current: Job, plan: Schedule, order: Order) -> Choice? {
  var search = jobs.Search.new(earlier), shown_in_full: Choice? = none
  while search.next(earlier, current) is some(job) {
    whole = latest_whole_in(job, plan, order)
    if whole is some(sample) and sample.has_extras() {
      return Choice { sample, oldest_needed: search.places }
    }

    if shown_in_full is none and latest_in(job, plan, order) is some(sample) {
      shown_in_full = Choice { sample, oldest_needed: search.places }
    }

    // The latest whole interval has no extra saves, which settles the choice. The sample may be a
    // later job's, but this job is what ended the search, so it's still needed.
    if whole is not none {
      settled = shown_in_full else panic("a whole interval's restart is shown in full")
      return Choice { ..settled, oldest_needed: search.places }
    }
  }

  shown_in_full
}

// Returns the latest restart that a job shows in full.
pub fn latest_in(job: Job, plan: Schedule, order: Order) -> Sample? {
  for _, save in reverse (try job.first()).job_saves {
    stretch = Stretch.around(job, plan, save.date) else continue
    if Sample.of(job, plan, order, stretch) is some(sample) { return sample }
  }

  none
}

// The same, but only a scheduled restart that the job shows a whole interval for.
fn latest_whole_in(job: Job, plan: Schedule, order: Order) -> Sample? {
  saves = (try job.first()).job_saves
  numbers = (plan.first_from((try saves.first()).date), plan.first_from((try saves.last()).date))
  for number in reverse numbers.0..=numbers.1 {
    date = plan.date(number) else continue
    stretch = Stretch.around(job, plan, date) else continue
    if stretch.whole is not none and Sample.of(job, plan, order, stretch) is some(sample) {
      return sample
    }
  }

  none
}

// Returns none unless the logs show the stretch clearly.
fn Sample.of(job: Job, plan: Schedule, order: Order, stretch: Stretch) -> Sample? {
  restart = Timing.of(job, stretch, try stretch.vetted(job, plan, order))
  extra_saves = if stretch.whole is some(interval) and interval.has_extras {
    ExtraSaves.of(job, plan, interval, restart)
  } else {
    none
  }

  since = min(stretch.first, stretch.whole?.began else stretch.first)
  save_times = job.map(own => SaveTimes.between(own, plan, since, stretch.last))
  Sample { restart, extra_saves, save_times }
}

pub fn Sample.has_extras(self) -> Bool { @extra_saves is not none }

pub fn Sample.cost(self) -> Cost { @restart.cost() }

// For a job that has got to this date's first exchange.
pub fn Sample.extras(self, job: Job, plan: Schedule, date: ModelTime) -> Extras {
  @extra_saves?.cost(@restart, job, plan, date) else Extras {}
}

pub fn Sample.sped_up(self, speedup: Speedup) -> Sample {
  Sample { ..self, restart: @restart.sped_up(speedup) }
}

// Goes by the sample, or until there is one by the component's latest saves.
pub fn usual_save_times(sample: Sample?, job: Job, plan: Schedule, component: Size) -> SaveTimes {
  if sample is some(known) { return known.save_times[component] }
  SaveTimes.lately(job[component], plan)
}
