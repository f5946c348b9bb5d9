// All that's known about a run. It takes in the logs' lines, and knows nothing of files or screens.
import ./blame { Blame }
import ./calendar { ModelTime }
import ./clocks { Mismatch }
import ./config { Config, Name }
import ./entry { Entry, Problem }
import ./exchanges { Exchange }
import ./forecast { Forecast }
import ./history { History }
import ./jobs { Earlier }
import ./lateness/delay { Delay }
import ./lateness/watch { Watch }
import ./matching
import ./order { Order }
import ./pace
import ./restarts { RestartPoint }
import ./sampling { Sample }
import ./schedule { Schedule }
import ./tail { News }
import ./tallies { Tally }
import ./timeline { Job, Span, Timeline }
import ./turns
import ./vouched { Vouched }

pub data BadLine { number: Size, problem: Problem }

pub data LogState {
  lines_read: Size = 0,
  bad_lines: Size = 0,
  latest_bad_line: BadLine? = none,
  latest_after_missing: Size? = none,  // The number of a line that follows a missing one.
  has_more: Bool = false,
}

// `reading` means that the logs have more in them, so what's known is out of date.
pub type Outlook =
  | reading
  | measuring
  | running(Forecast)
  | stalled(overdue: Duration)
  | stopped
  | out_of_time

// Whether it's possible to say how the job will end.
pub fn Outlook.is_known(self) -> Bool { self is :running(_) | :stopped | :out_of_time }

// The lists have an item for each component, in the order of `config.components`.
pub type Run {
  pub readonly config: Config,
  pub readonly logs: List<LogState>,
  pub readonly timelines: List<Frozen<Timeline>>,
  pub readonly history: History,
  pub readonly last_complete: RestartPoint? = none,
  pub readonly last_missed: ModelTime? = none,
  pub readonly sample: Sample? = none,  // The restart that the predictions go by.
  pub readonly forecast: Forecast? = none,
  watches: List<Watch> = [],
  earlier: List<Earlier>,
}
  claim @logs.size == @timelines.size == @config.components.size
  claim if @last_complete is some(point) { restarts.is_saved_by_all(@timelines, point.date) }
  claim if @last_complete is some(point) { restarts.complete(@timelines, point.date) == point }
  claim every date: ModelTime {
    if restarts.is_saved_by_all(@timelines, date) {
      @last_complete is some(point) and point.date >= date
    }
  }
  // The pace is never out of date.
  claim if @forecast is some(known) {
    known.pace == pace.between_saves(
      pace.recent_window(@history.exchanges, @timelines.size),
      @timelines.size,
    )
  }
  // The forecast is for this run's schedule, and begins after its last complete restart.
  claim if @forecast is some(known) { known.plan == @config.plan }
  claim if @forecast is some(known) { known.is_ending == restarts.has_a_stop(@timelines) }
  claim if @forecast is some(known) and known.plan.date(known.next) is some(due) {
    every component in @timelines { not component.has_begun_since(due) }
  }
  claim if @forecast is some(known) and @last_complete is some(point) {
    if known.plan.date(known.next) is some(due) { point.date < due }
  }

pub fn Run.new(take config: Config) -> Run {
  count = config.components.size
  Run {
    config,
    logs: List.filled(count, LogState {}),
    timelines: List.filled(count, Frozen.of(Timeline.new())),
    history: History.new(count),
    earlier: List.filled(count, Earlier.new()),
  }
}

pub fn Run.names(self) -> [Name] { @config.components }

// A log has more in it than has been read, so what's known is out of date. This isn't a method,
// since `take_in` asks it before the run's claims hold again.
fn is_reading(logs: [LogState]) -> Bool { logs.any(log => log.has_more) }

pub fn Run.take_in(edit self, component: Size, news: News) {
  // Whatever bytes arrive, no more is charged as computing than the lines vouch for.
  spec before = if news.is_replaced { Timeline.new() } else { (old @timelines)[component] }
  claim Vouched.after(before, news.lines, @config.plan.calendar).covers(@timelines[component])
  claim @timelines.size == (old @timelines).size and every other in 0..@timelines.size {
    if other != component { identical(@timelines[other], (old @timelines)[other]) }
  }

  if news.is_replaced { @logs[component] = LogState {} }
  had_more = replace(edit @logs[component].has_more, news.has_more)
  if news.lines.is_empty() and not news.is_replaced and not had_more { return }

  if news.is_replaced {
    @timelines[component] = Frozen.of(Timeline.new())
    @earlier[component] = Earlier.new()
  }

  began_job = @timelines[component].edit_value(
    own => read_lines(
      edit own,
      edit @earlier[component],
      edit @logs[component],
      news.lines,
      @config,
    )
  )
  if began_job or news.is_replaced { @history = History.new(@timelines.size) }
  @history.catch_up(@timelines, @config.order)
  @last_complete = restarts.last_complete(@timelines)
  @last_missed = restarts.last_missed(@timelines, @config.plan)
  @sample = sampling.latest(edit @earlier, @timelines, @config.plan, @config.order)

  // While the logs are being read, one can be decades behind another, and would seem to couple
  // rarely.
  @watches = if is_reading(@logs) {
    []
  } else {
    watch.frequent_in(@timelines, @config.plan, @config.order, @sample)
  }

  @forecast = forecast_from(@history, @timelines, @config.plan, @config.order, @sample, @watches)
}

// Returns whether one of the lines began a new job.
fn read_lines(
  edit component: Timeline,
  edit earlier: Earlier,
  edit log: LogState,
  lines: [u8],
  config: Config,
) -> Bool {
  claim Vouched.after(old component, lines, config.plan.calendar).covers(component)

  var began_job = false
  whole = lines.strip_suffix("\n") else return false
  spec all = whole.parts('\n')
  for line in whole.split('\n') {
    spec done = all.size - _rest.remaining().size

    invariant done >= 0 and _rest.remaining() == all[done..]
    invariant Vouched.by(old component).over(all[..done], config.plan.calendar).covers(component)

    log.lines_read += 1
    {
      if Entry.parse(line, config.plan.calendar) is some(parsed) {
        has_lost_start = component.has_lost_start(parsed)
        if has_lost_start or parsed.event is :start {
          earlier.keep(component)
          began_job = true
        }

        if has_lost_start {
          component.add(Entry { ..parsed, event: :start }, config.plan.calendar)
        }

        has_lost_wait = component.has_lost_wait(parsed)
        component.add(parsed, config.plan.calendar)
        if has_lost_wait { log.latest_after_missing = log.lines_read }
      }
    } catch problem {
      component.mark_lost_line()
      log.bad_lines += 1
      log.latest_bad_line = BadLine { number: log.lines_read, problem }
    }
  }

  began_job
}

// The exchanges that the pace, the bottleneck and the preview go by.
pub fn Run.recent(self) -> [Exchange] { pace.recent_window(@history.exchanges, @timelines.size) }

pub fn Run.recent_blame(self) -> List<Blame> { blame.over(@recent(), @timelines.size) }

// While the logs are being read, one may have got to a later job than another.
pub fn Run.recent_mismatch(self) -> Mismatch? {
  if is_reading(@logs) { none } else { clocks.worst_mismatch(@recent()) }
}

// The orders that count at fewer than half of their followers' recent steps. These wait for the
// logs to be read, as a mismatch does.
pub fn Run.doubtful_orders(self) -> List<Tally> {
  if is_reading(@logs) { return [] }
  tallies.of_orders(@recent(), @config.order).filter(tally => 2 * tally.counted < tally.steps)
}

// When the component began to wait for its turn, if it's doing that now.
pub fn Run.turn_awaited_since(self, component: Size) -> Moment? {
  turns.waiting_since(@timelines, @config.order, component)
}

fn forecast_from(
  history: History,
  job: Job,
  plan: Schedule,
  order: Order,
  sample: Sample?,
  watches: [Watch],
) -> Forecast? {
  window = pace.recent_window(history.exchanges, job.size)
  measured = try pace.between_saves(window, job.size)
  latest = matching.just_ended(job, order) else try window.last()
  delayed = Delay.since(latest, window, job, order, watches, plan, sample)
  Forecast.new(job, plan, latest, measured, sample, delayed)
}

// The board has read all that the logs hold.
pub spec fn Run.is_up_to_date(self) -> Bool {
  every log in @logs { not log.has_more }
}

// No more restarts can be counted on.
pub spec fn Run.has_ended(self, now: Moment) -> Bool {
  now >= @config.booking_ends
    or (not @can_complete_next()
      and any component in @timelines { component.last is some(last) and last.event is :stop })
}

// Nobody has passed the next restart, or stopped, without saving it. In a job that ends normally,
// the quickest component saves it and stops while the others are still saving.
pub fn Run.can_complete_next(self) -> Bool {
  @forecast is some(known)
    and known.plan.date(known.next) is some(due)
    and not restarts.is_missed(@timelines, due)
}

// How long progress is overdue, if that's a stall. A hang in a watched component comes first, since
// the forecast only knows of the exchanges that all attend.
fn Run.stalled_for(self, now: Moment) -> Span? {
  @hung_for(now) else @forecast?.due().stalled_for(now)
}

// The same, but only for a hang between those exchanges.
pub fn Run.hung_for(self, now: Moment) -> Span? {
  @watches.filter_map(one => one.due?.stalled_for(now)).max()
}

pub fn Run.outlook(self, now: Moment) -> Outlook {
  claim (result is :reading) == not @is_up_to_date()
  claim (result is :stopped | :out_of_time) == (@is_up_to_date() and @has_ended(now))
  claim (result is :running(_))
    == (@is_up_to_date()
      and not @has_ended(now)
      and @forecast is some(known)
      and known.due().stalled_for(now) is none
      and @hung_for(now) is none)
  claim if result is :running(expected) { @forecast?.as_of(now) == expected }

  if is_reading(@logs) { return :reading }
  if restarts.has_a_stop(@timelines) and not @can_complete_next() { return :stopped }
  if now >= @config.booking_ends { return :out_of_time }
  if @stalled_for(now) is some(overdue) { return :stalled(overdue) }
  known = @forecast else return :measuring
  :running(known.as_of(now))
}

// The latest restart point that there should be at the deadline. It's a coming one only while the
// run is making progress.
pub fn Run.last_restart_by(self, deadline: Moment, now: Moment) -> RestartPoint? {
  if @outlook(now) is :running(expected) and expected.last_point_by(deadline) is some(point) {
    return point
  }

  @last_complete
}

// The components that others are waiting for at this moment. A rare coupler isn't one of them if
// the hang is among the rest.
pub fn Run.awaited(self, now: Moment) -> List<Text> {
  if @timelines.all(component => component.last?.event != :wait) { return [] }
  hung = @watches.filter(one => one.due?.stalled_for(now) is not none)
  var names = List<Text>()
  for component, source in @timelines {
    is_involved = hung.is_empty() or hung.any(one => one.peers.has(component))
    if is_involved and source.last?.event != :wait { names.push(@names()[component]) }
  }

  names
}

pub fn Run.names_where(self, test: fn(Timeline) -> Bool) -> List<Text> {
  var names = List<Text>()
  for component, source in @timelines {
    if test(source) { names.push(@names()[component]) }
  }

  names
}
