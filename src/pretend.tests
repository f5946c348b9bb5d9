// A pretend model for other modules' tests. It plays a run step by step, and shares no code with
// the predictions, so it says when each restart really becomes complete.
import ./entry { Entry, Event }
import ./replay { Speedup }
import ./restarts { RestartPoint }
import ./samples { at, day }
import ./schedule { Schedule }

// Whether a component saves before the exchange for a restart date, or after it. If the date has
// a second exchange, `after` is between the two.
pub type Order = before | after | after_second

// The dates on which the components compute for `second_step`, and then meet again.
pub type SecondExchange = on_no_date | on_restarts | on_every_date

// The times are in seconds. Whatever its step, it attends the exchange for each restart date.
pub data Component {
  step: Int,
  save: Int,
  order: Order,
  days_per_step: Int = 1,
  transfer: Int = 0,
  startup: Int = 0,
  second_step: Int = 0,
  pause: Int = 0,  // After each save.
}

pub type Model {
  pub components: List<Component>,
  pub second_exchange: SecondExchange = :on_no_date,
  pub quicker: (Speedup, Moment)? = none,  // It applies to all computing from that moment on.
  pub readonly plan: Schedule,
  pub readonly logs: List<List<Entry>>,
  pub readonly complete: List<RestartPoint> = [],
  clocks: List<Moment> = [],
  all_left: Map<Int, Moment> = Map(),  // The job's exchanges that all attended, by their dates.
  today: Int = 0,
}

// The job is launched at second 0, and unless a day is given, from the start of the plan.
pub fn Model.new(take components: List<Component>, plan: Schedule, from_day: Int? = none) -> Model {
  var model = Model { components, plan, logs: List.filled(components.size, []) }
  model.launch(at(0), from_day else (plan.start / day(1)))
  model
}

pub fn Model.launch(edit self, time: Moment, from_day: Int) {
  @today = from_day
  @all_left.clear()
  @clocks = List.filled(@components.size, time)
  for index in 0..@components.size { @log(index, :start, @today, @components[index].startup) }
}

pub fn Model.kill(edit self, time: Moment) {
  for edit log in @logs { log.retain(line => line.time <= time) }
  @complete.retain(point => point.finished <= time)
}

// Each component stops as soon as it has done all that's been played.
pub fn Model.stop(edit self) {
  for index in 0..@components.size { @log(index, :stop, @today) }
}

// Plays until this many more restarts are complete.
pub fn Model.play(edit self, restarts: Size) {
  wanted = @complete.size + restarts
  while @complete.size < wanted { @play_day() }
}

fn Model.play_day(edit self) {
  @today += 1
  is_restart = @plan.date(@plan.first_from(day(@today))) == day(@today)
  attending: List<Size> = List
    .filled_by(@components.size, index => Size(index))
    .filter(index => is_restart or @today % @components[index].days_per_step == 0)

  savers: List<Size> = if is_restart { attending } else { [] }
  for index in attending { @compute(index, @components[index].step) }
  var saved = @save_in_order(savers, :before)
  left = @meet(attending) else return
  if attending.size == @components.size { @all_left[day(@today)] = left }
  saved += @save_in_order(savers, :after)
  if @second_exchange is :on_every_date or (@second_exchange is :on_restarts and is_restart) {
    for index in attending { @compute(index, @components[index].second_step) }
    _ = @meet(attending)
  }

  saved += @save_in_order(savers, :after_second)
  if saved.max() is some(finished) { @complete.push(RestartPoint { date: day(@today), finished }) }
}

// Returns when the last of them left, or none if nobody attends.
fn Model.meet(edit self, attending: [Size]) -> Moment? {
  for index in attending { @log(index, :wait, @today) }
  met = try attending.map(index => @clocks[index]).max()
  for index in attending { @clocks[index] = met + 1s * @components[index].transfer }
  attending.map(index => @clocks[index]).max()
}

fn Model.compute(edit self, index: Size, seconds: Int) {
  began = @clocks[index]
  reached = (@logs[index].last() else panic("it was launched")).date
  @log(index, :compute, reached / day(1), seconds)
  if @quicker is some((speedup, since)) and speedup.component == index and @clocks[index] > since {
    @clocks[index] -= (@clocks[index] - max(began, since)) * speedup.percent / 100
  }
}

// Returns when each save was finished.
fn Model.save_in_order(edit self, savers: [Size], order: Order) -> List<Moment> {
  var finished = List<Moment>()
  for index in savers {
    if @components[index].order != order { continue }
    @log(index, :save, @today, @components[index].save)
    finished.push(@clocks[index])
    @log(index, :saved, @today, @components[index].pause)
  }

  finished
}

fn Model.log(edit self, index: Size, event: Event, on_day: Int, seconds: Int = 0) {
  @logs[index].push(Entry { time: @clocks[index], event, date: day(on_day) })
  @clocks[index] += 1s * seconds
}

// When every component has left the job's first exchange after this date that they all attend.
pub fn Model.exchange_after(self, date: Int) -> Moment {
  @all_left[@all_left.keys().first_where(later => later > date) else panic("the run is too short")]
}

pub fn Model.text(self, lines: [Entry]) -> Text {
  lines.map(line => "{line.time} {line.event.name} {@plan.calendar.format(line.date)}\n").join("")
}

// What a component's log holds at this time.
pub fn Model.log_at(self, index: Size, time: Moment) -> Text {
  @text(@logs[index].filter(line => line.time <= time))
}
