// What one component has done in its current job, worked out from its log.
import ./calendar { Calendar, ModelTime, seconds_per_day }
import ./entry { Entry, Event, Problem }

const longest_step_years = 100

pub type Span = Duration where it >= 0s

// `other` is starting up, idling, and time that a damaged or missing line leaves unexplained.
pub type Activity = computing | waiting | saving | other

pub data Times { computing: Span = 0s, waiting: Span = 0s, saving: Span = 0s, other: Span = 0s }

// A component's way to an exchange, from leaving the one before until leaving this one.
// `pauses` is the part of `times.other` between a `saved` line and the next for the same date.
// `unsure_wait` is the part after its arrival, where a skipped line hides when it left.
pub data Leg {
  date: ModelTime,
  arrived: Moment,
  times: Times,
  pauses: Span = 0s,
  unsure_wait: Span = 0s,
}

// Returns none if a skipped line hides it.
pub fn Leg.left(self) -> Moment? {
  if @unsure_wait > 0s { none } else { @arrived + @times.waiting }
}

// `took` is none unless the log has both of the save's lines, with nothing lost between them.
pub data Save { date: ModelTime, took: Span?, is_before_exchange: Bool }

pub type Timeline {
  pub readonly first: Entry? = none,
  pub readonly last: Entry? = none,
  pub readonly totals: Times = Times {},
  pub readonly legs: List<Leg> = [],
  pub readonly saves: Map<ModelTime, Moment> = Map(),  // When each save that's intact was finished.
  pub readonly job_saves: List<Save> = [],             // Those that this job finished, in order.
  pub readonly latest_save_took: Span? = none,
  pub readonly has_gap: Bool = false,  // A line was lost since `last`.
  set_out: Moment? = none,             // The time of the line straight after `start`.
  current_leg: Times = Times {},
  current_pauses: Span = 0s,
}
  // The legs are charged with no more computing than the whole job is.
  claim @legs.sum(leg => leg.times.computing.micros()) + @current_leg.computing.micros()
    <= @totals.computing.micros()
  claim (@first is none) == (@last is none)
  claim if @first is some(first) and @last is some(last) { first.date <= last.date }
  claim every date, _ in @saves { @last is some(last) and date <= last.date }
  claim if @last is some(last) and last.event is :save | :saved {
    @saves.has(last.date) == (last.event is :saved)
  }
  claim @totals.computing
    <= if @first is some(first) and @last is some(last) { last.time - first.time } else { 0s }

// One job's timelines, with an item for each component. They're shared so that src/jobs.stet can
// put an earlier job together without copying its legs. Don't keep a second owner of a timeline
// that's still growing, since it would then be copied each time that its log grows.
pub type Job = [Frozen<Timeline>]

pub fn Timeline.new() -> Timeline { Timeline {} }

// Charges the time since the last line to what that line began. Fails if the line is refused.
pub fn Timeline.add(edit self, entry: Entry, calendar: Calendar) {
  claim if fails { identical(self, old self) }
  claim fails
    == (entry.event != :start
      and old @last is some(last)
      and (entry.time < last.time or entry.date < last.date or has_jumped(last, entry, calendar)))
  claim if entry.event == :start { @totals == Times {} }
  claim if succeeds and entry.event != :start {
    @totals.computing == old @totals.computing + time_in(old self, :compute, entry)
      and @totals.waiting == old @totals.waiting + time_in(old self, :wait, entry)
  }

  claim if succeeds and not is_repeat(old self, entry) { @last == entry and not @has_gap }
  claim if succeeds {
    every date: ModelTime {
      @saves.has(date) == is_saved_after(entry, date, (old @saves).has(date))
    }
  }

  if @refusal(entry, calendar) is some(problem) { fail problem }
  if entry.event is :start {
    // The new job will write the later saves again, and they mustn't be mixed with the old job's.
    @saves.retain((date, _) => date <= entry.date)
    self = Timeline { saves: @saves, latest_save_took: @latest_save_took }
  }

  if @last is some(last) {
    // A repeated line only says that the same wait or save is still going on.
    if entry.event == last.event and entry.date == last.date { return }

    // Neither of these can end computing, so the lines between are gone, and may have had a wait.
    skips_lines = last.event is :compute and entry.event is :compute | :saved
    activity = if @has_gap or skips_lines { Activity.other } else { activity_after(last.event) }
    @totals.charge(activity, entry.time - last.time)
    @current_leg.charge(activity, entry.time - last.time)
    if last.event is :start and not @has_gap { @set_out = entry.time }
    if last.event is :save and entry.event is :saved { @latest_save_took = entry.time - last.time }
    if entry.event is :saved {
      is_before_exchange = @legs.last()?.date != entry.date
      took: Span? = if activity is :saving { entry.time - last.time } else { none }
      @job_saves.push(Save { date: entry.date, took, is_before_exchange })
    }

    if last.event is :saved and entry.date == last.date and not @has_gap {
      @current_pauses += entry.time - last.time
    }

    if last.event is :wait {
      @legs.push(Leg {
        date: last.date,
        arrived: last.time,
        times: @current_leg,
        pauses: @current_pauses,
        unsure_wait: if @has_gap { entry.time - last.time } else { 0s },
      })

      @current_leg = Times {}
      @current_pauses = 0s
    }
  } else {
    @first = entry
  }

  if entry.event is :save { _ = @saves.swap_remove(entry.date) }
  if entry.event is :saved { @saves[entry.date] = entry.time }
  @last = entry
  @has_gap = false
}

// Why a well-formed line can't be the next. A `start` always can, since a new job begins anywhere.
fn Timeline.refusal(self, next: Entry, calendar: Calendar) -> Problem? {
  last = try @last
  if next.event is :start { return none }
  if is_too_far_ahead(last.date, next.date, calendar) { return :date_jumped }
  if next.time < last.time { return :time_went_back }
  if next.date < last.date { :date_went_back } else { none }
}

// A line that's this far on would seem to pass every restart between.
fn is_too_far_ahead(last: ModelTime, next: ModelTime, calendar: Calendar) -> Bool {
  // No year has fewer than 360 days, which spares nearly every line the calendar's arithmetic.
  next - last > longest_step_years * 360 * seconds_per_day
    and calendar.plus_months(last, longest_step_years * 12) is some(limit)
    and next > limit
}

// The lost line may have begun a wait, so the time around it can't count as computing.
pub fn Timeline.mark_lost_line(edit self) {
  claim identical(self, Timeline { ..old self, has_gap: true })

  @has_gap = true
}

// The line that began the computing that the component's next line may be charged for.
pub spec fn Timeline.computing_from(self) -> Entry? {
  if @last is some(last) and last.event is :compute and not @has_gap { last } else { none }
}

// The job carries on from this date or a later one, so it isn't for this job to save.
pub fn Timeline.has_begun_since(self, date: ModelTime) -> Bool {
  @first is some(first) and first.date >= date
}

// A job that's killed can leave half a line, which then spoils the next job's `start`.
pub fn Timeline.has_lost_start(self, next: Entry) -> Bool {
  @has_gap and @last is some(last) and next.time >= last.time and next.date < last.date
}

// No model logs `compute` twice in a row, so a line is missing, unless it's one that was skipped.
pub fn Timeline.has_lost_wait(self, next: Entry) -> Bool {
  last = @last else return false
  not @has_gap and last.event is :compute and next.event is :compute and next.date > last.date
}

// A copy without the saves from before the job began, which grow with every job.
pub fn Timeline.job_alone(self) -> Timeline {
  began = @first?.date else 0
  Timeline { ..self, saves: @saves.filter((date, _) => date >= began) }
}

// A component's steps are numbered as its legs are. This also returns the leg so far, if the
// component has arrived at the exchange that ends it and has yet to leave.
pub fn Timeline.leg(self, step: Size) -> Leg? {
  if step < @legs.size { return @legs[step] }
  last = try @last
  if step > @legs.size or last.event is not :wait { return none }
  Leg { date: last.date, arrived: last.time, times: @current_leg, pauses: @current_pauses }
}

// Returns none if the step hasn't begun, or a lost line hides when it did.
pub fn Timeline.began(self, step: Size) -> Moment? {
  if step == 0 { @set_out } else { (try @legs.get(step - 1)).left() }
}

// The first step that can end on this date or a later one.
pub fn Timeline.first_step_to(self, date: ModelTime) -> Size {
  @legs.partition_point(leg => leg.date < date)
}

// The step that brought this component to the exchange at which the other's step ended. A date's
// exchanges are matched up in order.
pub fn Timeline.step_meeting(self, other: Timeline, step: Size) -> Size? {
  date = (try other.leg(step)).date
  own = @first_step_to(date) + (step - other.first_step_to(date))
  if @leg(own)?.date == date { own } else { none }
}

// Both dates are included.
pub fn Timeline.legs_between(self, first: ModelTime, last: ModelTime) -> [Leg] {
  later = @legs[@legs.partition_point(leg => leg.date < first)..]
  later[..later.partition_point(leg => leg.date <= last)]
}

pub fn Timeline.saves_between(self, first: Int, last: Int) -> [Save] {
  later = @job_saves[@job_saves.partition_point(save => save.date < first)..]
  later[..later.partition_point(save => save.date <= last)]
}

// How many saves for dates after `since` it made on the way to this date's first exchange.
pub fn Timeline.saves_on_way(self, since: ModelTime, date: ModelTime) -> Size {
  saves = @saves_between(since + 1, date)
  saves.partition_point(save => save.date < date or save.is_before_exchange)
}

// The most computing that may have been done by now, since this date's first exchange. Time that
// the log leaves unexplained counts, since a damaged line can hide computing too.
pub fn Timeline.computing_since(self, date: ModelTime, now: Moment) -> Span {
  later = @legs[@legs.partition_point(leg => leg.date < date)..]
  left = if later.first()?.date == date { later[1..] } else { later }
  going_on = if @last is some(last) and (last.event is :compute or @has_gap) {
    max(now - last.time, 0s)
  } else {
    0s
  }

  left.sum(leg => most_computing(leg.times, leg.pauses))
    + most_computing(@current_leg, @current_pauses)
    + going_on
}

// The computing that's left in its current step, as of its last line. That goes by the mean of its
// steps from the same exchange of these earlier dates, each of which it has attended.
pub fn Timeline.computing_left(self, dates: [ModelTime]) -> Span {
  require not dates.is_empty()

  attended = @legs.size - @first_step_to((@legs.last() else panic("it has attended")).date)
  alike = dates.map(date => @legs[@first_step_to(date) + attended])
  usual = alike.sum(leg => most_computing(leg.times, leg.pauses)) / alike.size
  max(usual - most_computing(@current_leg, @current_pauses), 0s)
}

fn most_computing(times: Times, pauses: Span) -> Span { times.computing + (times.other - pauses) }

table activity_after(event: Event) -> Activity {
  :compute                  => :computing
  :wait                     => :waiting
  :save                     => :saving
  :start or :saved or :stop => :other
}

fn Times.charge(edit self, activity: Activity, span: Span) {
  match activity {
    :computing => @computing += span
    :waiting => @waiting += span
    :saving => @saving += span
    :other => @other += span
  }
}

pub fn Times.spent(self, activity: Activity) -> Span {
  match activity {
    :computing => @computing
    :waiting => @waiting
    :saving => @saving
    :other => @other
  }
}

pub fn Times.total(self) -> Span { @computing + @waiting + @saving + @other }

spec fn is_repeat(timeline: Timeline, entry: Entry) -> Bool {
  timeline.last is some(last) and last.event == entry.event and last.date == entry.date
}

// Its date is more than 100 calendar years after the last line's.
spec fn has_jumped(last: Entry, entry: Entry, calendar: Calendar) -> Bool {
  calendar.plus_months(last.date, 1200) is some(limit) and entry.date > limit
}

// How long the log shows that the component was doing what `event` begins, just before `entry`.
spec fn time_in(timeline: Timeline, event: Event, entry: Entry) -> Duration {
  last = timeline.last else return 0s
  if last.event != event or timeline.has_gap or is_repeat(timeline, entry) { return 0s }
  if event is :compute and entry.event is not :wait | :save | :stop { return 0s }
  entry.time - last.time
}

spec fn is_saved_after(entry: Entry, date: Int, was_saved: Bool) -> Bool {
  match entry.event {
    :saved => was_saved or date == entry.date
    :save => was_saved and date != entry.date
    :start => was_saved and date <= entry.date
    :compute | :wait | :stop => was_saved
  }
}
