// What a restart costs, going by how one went in the logs.
import ./calendar { ModelTime }
import ./exchanges { Exchange }
import ./first_exchange
import ./replay { Speedup }
import ./stretch { Stretch }
import ./timeline { Job, Span }

// Saves can overlap, follow each other or fill time that was spent waiting, so the time that a run
// loses to them isn't the length of any one. A date's exchange is its first, if it has several.
pub data Cost {
  before: Span,      // How much the saves put back the exchange for the restart's date.
  after: Span,       // How much further they put back the next exchange that all attend.
  finish: Duration,  // From the end of the first of those until the restart is complete.
  // Every exchange that all attend has a restart. One's saves then share a step with the next
  // one's, and `after` covers that whole step.
  is_back_to_back: Bool = false,
}

// What's assumed until there's a sample: everyone saves after the exchange, for as long as it last
// did, and in the same turns as on the way to `latest`.
pub fn Cost.assumed(job: Job, latest: Exchange) -> Cost {
  var saved_after = List<Span>()
  for part in latest.parts {
    begins = part.after.map(leader => saved_after[leader]).max() else 0s
    saved_after.push(begins + (job[part.component].latest_save_took else 0s))
  }

  longest = saved_after.max() else panic("an exchange has a part")
  Cost { before: 0s, after: longest, finish: longest }
}

pub fn Cost.hold_up(self) -> Span { @before + @after }

// How a complete restart went. `earlier`, `own` and `next` are the positions in `around` of the
// exchanges that end a step: those before its date, the one on it, and the one after.
pub type Timing {
  pub readonly around: List<Exchange>,
  earlier: List<Size>,
  own: Size,
  next: Size,
  saved: List<Moment>,  // When each component finished.
  finish: Duration,
  is_back_to_back: Bool,
}

// `around` has the stretch's exchanges.
pub fn Timing.of(job: Job, stretch: Stretch, take around: List<Exchange>) -> Timing {
  var earlier = exchanges.step_ends(around, job.size)
  next = earlier.pop() else panic("all attend the stretch's last date")
  own = earlier.pop() else panic("all attend the restart's date")
  saved = job.map(component => component.saves[stretch.date])

  finished = if stretch.opens_job and is_saved_before_exchange(job, stretch.date) {
    first_exchange.finished(job, around[own], replay.replay(around, job.size, :no_saves)[next])
  } else {
    saved.max() else panic("somebody saved")
  }

  finish = finish_after(around[own], around[next], finished)
  Timing { around, earlier, own, next, saved, finish, is_back_to_back: stretch.is_back_to_back }
}

fn is_saved_before_exchange(job: Job, date: ModelTime) -> Bool {
  job.all(component => component.saves_between(date, date).all(save => save.is_before_exchange))
}

// A restart may be complete before its exchange ends. If that's only because the transfer was
// slower than the next one, later restarts won't be early by as much.
fn finish_after(own: Exchange, next: Exchange, finished: Moment) -> Duration {
  usual_end = own.met() + (next.ended() - next.met())
  finished - min(max(finished, usual_end), own.ended())
}

// The cost is the time that's gained by taking the saves out, which is just what the pace omits.
pub fn Timing.cost(self) -> Cost {
  unsaved = @without_saves()
  before = if @is_back_to_back {
    0s
  } else if @earlier.last() is some(previous) {
    @gained(unsaved, @own) - @gained(unsaved, previous)
  } else {
    first_exchange.hold_up(@around[@own], unsaved[@next])
  }

  Cost {
    before,
    after: @gained(unsaved, @next) - @gained(unsaved, @own),
    finish: @finish,
    is_back_to_back: @is_back_to_back,
  }
}

// The date at the end of each step before the restart's.
pub fn Timing.earlier_dates(self) -> List<ModelTime> { @earlier.map(end => @around[end].date) }

// How long saves had held the run up by each of those dates.
pub fn Timing.earlier_hold_ups(self) -> List<Duration> {
  unsaved = @without_saves()
  @earlier.map(end => @gained(unsaved, end))
}

fn Timing.without_saves(self) -> List<Exchange> { replay.replay(@around, @saved.size, :no_saves) }

fn Timing.gained(self, unsaved: [Exchange], position: Size) -> Duration {
  @around[position].met() - unsaved[position].met()
}

// The same restart, as it would have gone with one component faster.
pub fn Timing.sped_up(self, speedup: Speedup) -> Timing {
  faster = replay.replay(@around, @saved.size, :faster(speedup))
  sooner = gain_from_turns(@saved, @around[@own + 1..], faster[@own + 1..])
  Timing {
    ..self,
    around: faster,
    // A restart that's complete before the last arrival needn't gain all that its exchange does.
    finish: max(@finish - sooner, @around[@own].met() - @around[@own].ended()),
  }
}

// How much sooner the last save ends, because those in these steps wait less for their turns.
fn gain_from_turns(saved: [Moment], real: [Exchange], faster: [Exchange]) -> Duration {
  var moved = copy saved
  for index, exchange in real {
    for position, part in exchange.parts {
      if part.arrived - part.took <= saved[part.component] <= part.arrived {
        gain = part.turn_wait - faster[index].parts[position].turn_wait
        moved[part.component] = saved[part.component] - gain
      }
    }
  }

  (saved.max() else panic("somebody saved")) - (moved.max() else panic("somebody saved"))
}
