// What a restart costs, going by the latest one that the logs show in full, and what the extra
// saves between restarts cost, going by the latest whole interval.
import ./calendar { ModelTime }
import ./exchanges { Exchange }
import ./lateness/save_times { SaveTimes }
import ./matching
import ./order { Order }
import ./replay { Speedup }
import ./schedule { Schedule }
import ./stretch { Stretch }
import ./timeline { Job, Span, Timeline }

// Saves can overlap, follow each other or fill time that was spent waiting, so the time that a run
// loses to them isn't the length of any one. A date's exchange is its first, if it has several.
pub data Cost {
  before: Span,      // How much the saves put back the exchange for the restart's date.
  after: Span,       // How much further they put back the next exchange that all attend.
  finish: Duration,  // From the end of the first of those until the restart is complete.
  // Every exchange that all attend has a restart. One's saves then share a step with the next
  // one's, and `after` covers that whole step.
  is_back_to_back: Bool = false,
}

// What's assumed until there's a sample: everyone saves after the exchange, for as long as it last
// did, and in the same turns as on the way to `latest`.
pub fn Cost.assumed(job: Job, latest: Exchange) -> Cost {
  var saved_after = List<Span>()
  for part in latest.parts {
    begins = part.after.map(leader => saved_after[leader]).max() else 0s
    saved_after.push(begins + (job[part.component].latest_save_took else 0s))
  }

  longest = saved_after.max() else panic("an exchange has a part")
  Cost { before: 0s, after: longest, finish: longest }
}

pub fn Cost.hold_up(self) -> Span { @before + @after }

// How long the extra saves hold the run up. Those in the step before or after a restart are left
// out, since they're part of its `Cost`.
pub data Extras {
  each_interval: Span = 0s,
  left: Span = 0s,       // In the interval that the run is in.
  under_way: Span = 0s,  // The part of `left` that's for saves which have begun.
}

// Goes by the sample, or until there is one by the component's latest saves.
pub fn usual_save_times(sample: Sample?, job: Job, plan: Schedule, component: Size) -> SaveTimes {
  if sample is some(known) { return known.save_times[component] }
  SaveTimes.lately(job[component], plan)
}

// A complete restart, and the exchanges that its saves could hold up. If it ends a whole interval
// that has extra saves, those go back to the first that all attended in the interval.
pub type Sample {
  date: ModelTime,
  pub readonly around: List<Exchange>,
  components: Size,
  saved: List<Moment>,  // When each component finished.
  finish: Duration,
  is_back_to_back: Bool,
  save_times: List<SaveTimes>,
  extra_places: List<Int>,  // Each extra save's place in the interval.
  extras_made: List<Size>,  // How many there had been by the end of each step before the restart's.
}

pub fn Sample.has_extras(self) -> Bool { not @extra_places.is_empty() }

// Returns the latest restart that a job shows in full.
pub fn latest_in(job: Job, plan: Schedule, order: Order) -> Sample? {
  for _, save in reverse (try job.first()).job_saves {
    stretch = Stretch.around(job, plan, save.date) else continue
    if Sample.of(job, plan, order, stretch) is some(sample) { return sample }
  }

  none
}

// The same, but only a scheduled restart that the job shows a whole interval for.
pub fn latest_whole_in(job: Job, plan: Schedule, order: Order) -> Sample? {
  saves = (try job.first()).job_saves
  numbers = (plan.first_from((try saves.first()).date), plan.first_from((try saves.last()).date))
  for number in reverse numbers.0..=numbers.1 {
    date = plan.date(number) else continue
    stretch = Stretch.around(job, plan, date) else continue
    if stretch.whole is not none and Sample.of(job, plan, order, stretch) is some(sample) {
      return sample
    }
  }

  none
}

// Returns none unless the logs show the stretch clearly.
fn Sample.of(job: Job, plan: Schedule, order: Order, stretch: Stretch) -> Sample? {
  Stretch { date, first, last, is_back_to_back, opens_job, whole } = stretch
  around = try stretch.vetted(job, plan, order)
  saved = job.map(component => component.saves[date])
  var finished = try saved.max()
  (began, ended) = whole.map(interval => (interval.began, interval.ended)) else (date, date)
  extra_places = job.flat_map(
    component => component.saves_between(began + 1, ended - 1).map(save => plan.place_of(save.date))
  )

  shared = exchanges.step_ends(around, job.size)
  own = try shared.last_where(index => around[index].date == date)
  next = try shared.last()

  // Starting up has skewed the arrivals at a job's first exchange, and so any saves before it.
  is_saved_first =
    job.all(component => component.saves_between(date, date).all(save => save.is_before_exchange))
  if opens_job and is_saved_first {
    usual = replay.replay(around, job.size, :no_saves)[next]
    finished = around[own].met() - time_since_saves(job, around[own], usual)
  }

  finish = finish_after(around[own], around[next], finished)
  extras_made = shared
    .filter(index => index < own)
    .map(index => Size(job.sum(component => component.saves_on_way(began, around[index].date))))
  Sample {
    date,
    around,
    components: job.size,
    saved,
    finish,
    is_back_to_back,
    save_times: job.map(component => SaveTimes.between(component, plan, min(began, first), last)),
    extra_places,
    extras_made,
  }
}

// How long there would be from the last save until `saving` is met, had the components been on
// course to arrive as they do at `usual`. All attend both, and all have saved on the way.
fn time_since_saves(job: Job, saving: Exchange, usual: Exchange) -> Duration {
  later = put_back_by_saves(saving, usual)
  times = List.filled_by(saving.parts.size, index => {
    part = saving.parts[index]
    (later.met() - later.parts[index].arrived)
      + (part.arrived - job[part.component].saves[saving.date])
  })

  times.min() else panic("an exchange has a part")
}

// A restart may be complete before its exchange ends. If that's only because the transfer was
// slower than the next one, later restarts won't be early by as much.
fn finish_after(own: Exchange, next: Exchange, finished: Moment) -> Duration {
  usual_end = own.met() + (next.ended() - next.met())
  finished - min(max(finished, usual_end), own.ended())
}

// The same restart, as it would have gone with one component faster.
pub fn Sample.sped_up(self, speedup: Speedup) -> Sample {
  own = @around.find_where(exchange => exchange.date == @date) else panic("all attended it")
  faster = replay.replay(@around, @components, :faster(speedup))
  sooner = gain_from_turns(@saved, @around[own + 1..], faster[own + 1..])
  Sample {
    ..self,
    around: faster,
    // A restart that's complete before the last arrival needn't gain all that its exchange does.
    finish: max(@finish - sooner, @around[own].met() - @around[own].ended()),
  }
}

// How much sooner the last save ends, because those in these steps wait less for their turns.
fn gain_from_turns(saved: [Moment], real: [Exchange], faster: [Exchange]) -> Duration {
  var moved = copy saved
  for index, exchange in real {
    for position, part in exchange.parts {
      if part.arrived - part.took <= saved[part.component] <= part.arrived {
        gain = part.turn_wait - faster[index].parts[position].turn_wait
        moved[part.component] = saved[part.component] - gain
      }
    }
  }

  (saved.max() else panic("somebody saved")) - (moved.max() else panic("somebody saved"))
}

// The cost is the time that's gained by taking the saves out, which is just what the pace omits.
pub fn Sample.cost(self) -> Cost {
  unsaved = replay.replay(@around, @components, :no_saves)
  shared = exchanges.step_ends(@around, @components)
  own = shared.last_where(index => @around[index].date == @date) else panic("all attended it")
  next = shared[shared.size - 1]
  gained = List.filled_by(@around.size, index => @around[index].met() - unsaved[index].met())

  before = if @is_back_to_back {
    0s
  } else if shared.last_where(index => @around[index].date < @date) is some(previous) {
    gained[own] - gained[previous]
  } else {
    // Starting up has skewed the arrivals at a job's first exchange, so go by those at the next.
    delay_from_saves(@around[own], unsaved[next])
  }

  Cost {
    before,
    after: gained[next] - gained[own],
    finish: @finish,
    is_back_to_back: @is_back_to_back,
  }
}

// For a run that has got to this date's first exchange. Intervals can differ in length, so its
// extra saves are matched with the sample's by counting them, and by date only before the job
// began.
pub fn Sample.extras(self, job: Job, plan: Schedule, date: ModelTime) -> Extras {
  if not @has_extras() or @extras_made.is_empty() { return Extras {} }
  (began, ends) = plan.interval_from(date)
  since = max(began, job.filter_map(own => own.first?.date).max() else began)
  skipped = @extra_places.count(place => place <= plan.place_of(since))
  done = skipped + job.sum(own => own.saves_on_way(since, date))
  begun = skipped
    + job.sum(own => own.saves_between(since + 1, ends - 1).size)
    + job.count(own => own.last is some(last) and last.event is :save and since < last.date < ends)

  unsaved = replay.replay(@around, @components, :no_saves)
  gained = exchanges.step_ends(@around, @components)[..@extras_made.size]
    .map(index => @around[index].met() - unsaved[index].met())
  last = gained.size - 1
  passed = @extras_made.find_last_where(made => made <= done) else 0
  reaching = max(passed, @extras_made.find_where(made => made >= begun) else last)
  Extras {
    each_interval: gained[last] - gained[0],
    left: gained[last] - gained[passed],
    under_way: gained[reaching] - gained[passed],
  }
}

// How much `usual` would be put back by the saves on the way to `saving`. All attend both.
fn delay_from_saves(saving: Exchange, usual: Exchange) -> Span {
  put_back_by_saves(saving, usual).met() - usual.met()
}

// Only the arrivals are moved. A follower is also put back by as much as its turn is.
fn put_back_by_saves(saving: Exchange, usual: Exchange) -> Exchange {
  var parts = usual.parts
  for index, part in usual.parts {
    parts[index].arrived += saving.parts[index].lost_to_saves
    if not part.after.is_empty() {
      parts[index].arrived += exchanges.last_arrival(parts, part.after)
        - exchanges.last_arrival(usual.parts, part.after)
    }
  }

  Exchange { ..usual, parts }
}
