// A pretend model for other modules' tests. It plays a run step by step, and shares no code with
// the predictions, so it says when each restart really becomes complete.
import ./entry { Entry, Event }
import ./order { Order }
import ./replay { Speedup }
import ./restarts { RestartPoint }
import ./samples { at, day, order_of }
import ./schedule { Schedule }

// Whether a component saves before the exchange for a restart date, or after it. If the date has
// a second exchange, `after` is between the two.
pub type SaveTiming = before | after | after_second

// The dates on which the components compute for `second_step`, and then meet again.
pub type SecondExchange = on_no_date | on_restarts | on_every_date

// The dates between restarts that a component saves too, if it attends their exchanges.
pub type Extras = days_after_restart(List<Int>) | days_of_month(List<Int>)

// The times are in the model's ticks. Whatever its step, it attends the exchange for each restart
// date.
pub data Component {
  step: Int,
  save: Int,
  saves: SaveTiming,
  days_per_step: Int = 1,
  transfer: Int = 0,
  startup: Int = 0,
  second_step: Int = 0,
  pause: Int = 0,  // After each save.
  extras: Extras = :days_of_month([]),
  extra_save: Int = 0,
  // It begins each step `transfer` after the last of these has arrived. They couple at its rate,
  // and any save after an exchange comes at the beginning of its next turn.
  runs_after: List<Size> = [],
}

// The component hangs for this long, just before it writes the line at this position in its log.
pub data Hang { component: Size, line: Size, lasts: Duration }

pub type Model {
  pub components: List<Component>,
  pub second_exchange: SecondExchange = :on_no_date,
  pub quicker: (Speedup, Moment)? = none,  // It applies to all computing from that moment on.
  pub readonly plan: Schedule,
  pub readonly logs: List<List<Entry>>,
  pub readonly complete: List<RestartPoint> = [],  // The scheduled restarts only.
  tick: Duration,
  hang: Hang? = none,
  clocks: List<Moment> = [],
  met_by_all: List<Int> = [],  // The dates of the job's exchanges that all attended.
  pub readonly today: Int = 0,
  owed: Map<Size, Int> = Map(),  // The day that each follower will save when its turn comes.
  savers: Map<Int, List<Moment>> = Map(),  // When each save of a day's restart was finished.
}

// The job is launched at second 0, and unless a day is given, from the start of the plan.
pub fn Model.new(
  take components: List<Component>,
  plan: Schedule,
  from_day: Int? = none,
  tick: Duration = 1s,
) -> Model {
  var model = Model { components, plan, logs: List.filled(components.size, []), tick }
  model.launch(at(0), from_day else (plan.start / day(1)))
  model
}

pub fn Model.launch(edit self, time: Moment, from_day: Int) {
  @today = from_day
  @met_by_all.clear()
  @owed.clear()
  @savers.clear()
  @clocks = List.filled(@components.size, time)
  for index in 0..@components.size { @log(index, :start, @today, @components[index].startup) }
}

pub fn Model.order(self) -> Order { order_of(@components.map(own => own.runs_after)) }

// The same run, logged by a clock that drops the fractions of a second.
pub fn Model.in_whole_seconds(self) -> Model {
  logs = @logs.map(log => log.map(line => Entry { ..line, time: line.time.round_down(1s) }))
  Model { ..self, logs }
}

pub fn Model.kill(edit self, time: Moment) {
  for edit log in @logs { log.retain(line => line.time <= time) }
  @complete.retain(point => point.finished <= time)
}

// Each component stops as soon as it has done all that's been played.
pub fn Model.stop(edit self) {
  for index in @in_turn() {
    @begin_turn(index)
    @log(index, :stop, @today)
  }
}

// Plays until this many more restarts are complete. That takes in the next day too, if a follower
// saves after the exchange.
pub fn Model.play(edit self, restarts: Size) {
  wanted = @complete.size + restarts
  while @complete.size < wanted { @play_day() }
}

// A copy that has been played for this many more restarts.
pub fn Model.played(self, restarts: Size, hang: Hang? = none) -> Model {
  var playing = Model { ..self, hang }
  playing.play(restarts)
  playing
}

fn Model.play_day(edit self) {
  @today += 1
  is_restart = @is_restart(@today)
  attending =
    @in_turn().filter(index => is_restart or @today % @components[index].days_per_step == 0)
  if attending.is_empty() { return }

  saving = attending.filter(index => is_restart or @is_extra_due(index))
  for index in attending {
    @begin_turn(index)
    @compute(index, @components[index].step)
    if saving.has(index) and @components[index].saves is :before { @save(index, @today) }
  }

  @meet(attending)
  @save_on_leaving(saving, :after)
  if @second_exchange is :on_every_date or (@second_exchange is :on_restarts and is_restart) {
    for index in attending {
      @begin_turn(index)
      @compute(index, @components[index].second_step)
    }

    @meet(attending)
  }

  @save_on_leaving(saving, :after_second)
}

fn Model.is_restart(self, on_day: Int) -> Bool {
  @plan.date(@plan.first_from(day(on_day))) == day(on_day)
}

fn Model.is_extra_due(self, index: Size) -> Bool {
  match @components[index].extras {
    :days_after_restart(days) =>
      days.any(since => @plan.round_down(day(@today)) == day(@today - since))
    :days_of_month(days) => days.has(@plan.calendar.date_of(@today).day)
  }
}

// Every component, each later than those that it runs after.
fn Model.in_turn(self) -> List<Size> {
  List.filled_by(@components.size, index => Size(index)).sorted_by(index => @depth(index))
}

fn Model.depth(self, index: Size) -> Int {
  @components[index].runs_after.map(leader => @depth(leader) + 1).max() else 0
}

fn Model.begin_turn(edit self, index: Size) {
  if @components[index].runs_after.map(leader => @clocks[leader]).max() is some(freed) {
    @clocks[index] = max(@clocks[index], freed + @tick * @components[index].transfer)
  }

  if @owed.swap_remove(index) is some(on_day) { @save(index, on_day) }
}

fn Model.meet(edit self, attending: [Size]) {
  for index in attending { @log(index, :wait, @today) }
  met = attending.map(index => @clocks[index]).max() else panic("somebody attends")
  for index in attending { @clocks[index] = met + @tick * @components[index].transfer }
  if attending.size == @components.size { @met_by_all.push_unique(day(@today)) }
}

fn Model.compute(edit self, index: Size, ticks: Int) {
  began = @clocks[index]
  reached = (@logs[index].last() else panic("it was launched")).date
  @log(index, :compute, reached / day(1), ticks)
  if @quicker is some((speedup, since)) and speedup.component == index and @clocks[index] > since {
    @clocks[index] -= (@clocks[index] - max(began, since)) * speedup.percent / 100
  }
}

fn Model.save_on_leaving(edit self, saving: [Size], timing: SaveTiming) {
  for index in saving {
    if @components[index].saves != timing { continue }
    if @components[index].runs_after.is_empty() {
      @save(index, @today)
    } else {
      @owed[index] = @today
    }
  }
}

fn Model.save(edit self, index: Size, on_day: Int) {
  (own, is_restart) = (@components[index], @is_restart(on_day))
  @log(index, :save, on_day, if is_restart { own.save } else { own.extra_save })
  @log(index, :saved, on_day, own.pause)
  edit times = @savers.get_or_insert(on_day, [])
  times.push(@clocks[index] - @tick * own.pause)
  if is_restart and times.size == @components.size and times.max() is some(finished) {
    @complete.push(RestartPoint { date: day(on_day), finished })
  }
}

fn Model.log(edit self, index: Size, event: Event, on_day: Int, ticks: Int = 0) {
  if @hang is some(hang) and hang.component == index and hang.line == @logs[index].size {
    @clocks[index] += hang.lasts
  }

  @logs[index].push(Entry { time: @clocks[index], event, date: day(on_day) })
  @clocks[index] += @tick * ticks
}

// When every component has left the job's first exchange after this date that they all attend.
pub fn Model.exchange_after(self, date: Int) -> Moment {
  next = @met_by_all.first_where(later => later > date) else panic("the run is too short")
  leavings = @logs.map(log => {
    job = log[(log.find_last_where(line => line.event is :start) else 0)..]
    arrival = job.find_where(line => line.event is :wait and line.date == next)
    job[(arrival else panic("it attended")) + 1].time
  })

  leavings.max() else panic("there's a component")
}

pub fn Model.text(self, lines: [Entry]) -> Text {
  lines.map(line => "{line.time} {line.event.name} {@plan.calendar.format(line.date)}\n").join("")
}

// What a component's log holds at this time.
pub fn Model.log_at(self, index: Size, time: Moment) -> Text {
  @text(@logs[index].filter(line => line.time <= time))
}
