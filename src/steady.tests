// Watches steady runs of every shape, and compares what the board says with what really happens.
import ./blame
import ./config { Config }
import ./entry { Entry }
import ./precision
import ./pretend { Component, Hang, Model, SaveTiming }
import ./preview { Preview }
import ./replay { Speedup }
import ./run { Run }
import ./samples { at, day }
import ./schedule { Schedule }
import ./stop
import ./tail { News }

const margin = 5m

type Small = Int where 1 <= it <= 3
type Seconds = Int where 0 <= it <= 100

data Drawn {
  step: Seconds,
  save: Seconds,
  saves: SaveTiming,
  days_per_step: Small,
  transfer: Seconds,
  startup: Seconds,
  second_step: Seconds,
  pause: Seconds,
  follows: [Bool; 4],
}

type Components = List<Drawn> where 1 <= it.size <= 4

// `rounds` is on how many dates all of them meet from one restart to the next, and the job begins
// `rounds_in` of those after the start of the plan.
data Shape {
  components: Components,
  rounds: Small,
  rounds_in: Small,
  meets_twice: Bool,
  first: Small,
}

// A component may run after those that come before it, counting round from `first`.
fn Shape.runs_after(self, follower: Size) -> List<Size> {
  count = @components.size
  List
    .filled_by(count, leader => Size(leader))
    .filter(leader => (leader + @first) % count < (follower + @first) % count)
    .filter(leader => @components[follower].follows[leader])
}

fn days_per_round(components: [Component]) -> Int {
  var days = 1
  for own in components { days *= own.days_per_step / days.gcd(own.days_per_step) }
  days
}

// Saves between restarts, which are this many times further apart to make room for them.
data Extras { savers: [Saver; 4], longer: Small }

// It saves on the days after a restart that `days` has a bit for, counting round every eight.
data Saver { days: u8, seconds: Seconds }

fn Extras.give_to(self, edit components: [Component]) {
  for index in 0..components.size {
    own = @savers[index]
    days = List.filled_by(54, since => since).filter(since => (own.days >> (since % 8)) % 2 == 1)
    components[index].extras = :days_after_restart(days)
    components[index].extra_save = own.seconds
  }
}

// Those that take turns couple at one rate, and the others at any.
fn Shape.model(self, in_turns: Bool, extras: Extras? = none, tick: Duration = 1s) -> Model {
  var components = @components.map(drawn => Component {
    step: drawn.step + 1,
    save: drawn.save,
    saves: drawn.saves,
    days_per_step: drawn.days_per_step,
    transfer: drawn.transfer / 10,
    startup: drawn.startup,
    pause: drawn.pause,
    second_step: if @meets_twice { drawn.second_step } else { 0 },
  })

  if in_turns {
    for follower in 0..components.size {
      components[follower].runs_after = @runs_after(follower)
      for leader in @runs_after(follower) {
        components[leader].days_per_step = @components[0].days_per_step
        components[follower].days_per_step = @components[0].days_per_step
      }
    }
  }

  round = days_per_round(components)
  if extras is some(drawn) { drawn.give_to(edit components) }
  rounds = @rounds * (extras?.longer else 1)
  plan = Schedule { calendar: :equal_months, start: 0, interval: :days(rounds * round) }
  var model = Model.new(components, plan, from_day: @rounds_in * round, tick: tick)
  if @meets_twice { model.second_exchange = :on_every_date }
  model
}

// A board, and how many lines of each log it has read.
type Watcher { run: Run, lines_read: List<Size> }

fn Watcher.new(model: Model, booking_ends: Moment) -> Watcher {
  count = model.components.size
  described = Config {
    name: "steady",
    components: List.filled_by(count, index => "component{index}"),
    plan: model.plan,
    booking_ends,
    margin,
    order: model.order(),
  }

  Watcher { run: Run.new(described), lines_read: List.filled(count, Size(0)) }
}

fn Watcher.read_until(edit self, model: Model, now: Moment) {
  for index in 0..model.logs.size { @read_log(model, index, now) }
}

fn Watcher.read_log(edit self, model: Model, index: Size, until: Moment) {
  log = model.logs[index]
  end = log.partition_point(line => line.time <= until)
  @run.take_in(index, News { lines: model.text(log[@lines_read[index]..end]).into_bytes() })
  @lines_read[index] = end
}

// Every moment in this range at which a line is written, and the last one before each.
fn looks(model: Model, first: Moment, last: Moment) -> List<Moment> {
  times = model.logs.flat_map(log => log.flat_map(line => [line.time - 1ms, line.time]))
  Set.of(times.filter(time => first <= time <= last)).keys().sorted()
}

// Watches from `first` until the model's restart at position `last` is complete. The deadline is
// on, or just before, the moment at which its last restart but one is complete.
fn expect_exact(model: Model, first: Moment, last: Size, is_just_missed: Bool) {
  deadline = model.complete[model.complete.size - 2].finished - if is_just_missed { 1s } else { 0s }
  best = model.complete.filter(point => point.finished <= deadline).last()
  var watcher = Watcher.new(model, deadline + margin)
  for now in looks(model, first, model.complete[last].finished) {
    watcher.read_until(model, now)
    :running(expected) = watcher.run.outlook(now) else panic("it isn't running at {now}")
    for ahead, point in model.complete.filter(point => point.finished > now) {
      expect expected.predict(expected.next + ahead) == point
    }

    expect stop.recommend(watcher.run, now) == best
  }
}

test "whenever I look, each restart is predicted exactly, and I stop at the last that fits" (
  shape: Shape,
  is_just_missed: Bool,
) {
  var model = shape.model(in_turns: each(false, true))
  model.play(6)
  expect_exact(model, model.exchange_after(model.complete[0].date), 2, is_just_missed)
}

test "with extra saves, each restart is predicted exactly once the logs show a whole interval" (
  shape: Shape,
  extras: Extras,
  is_just_missed: Bool,
) {
  var model = shape.model(in_turns: each(false, true), extras: extras)
  first = if model.plan.round_down(day(model.today)) == day(model.today) { 0 } else { 1 }
  model.play(6)
  expect_exact(model, model.exchange_after(model.complete[first].date), first + 1, is_just_missed)
}

test "when the saves between restarts change, the predictions go by the latest whole interval" (
  shape: Shape,
  before: Extras,
  after: Extras,
  is_just_missed: Bool,
) {
  var model = shape.model(in_turns: each(false, true), extras: before)
  model.play(2)
  after.give_to(edit model.components)
  changed_on = day(model.today)
  model.play(6)
  first = model.complete.count(point => point.date < changed_on) + 1
  expect_exact(model, model.exchange_after(model.complete[first].date), first + 1, is_just_missed)
}

test "saves are alike on the same days of each month, or as long after each restart" {
  extras = each<pretend.Extras>(
    :days_of_month([1]),
    :days_of_month([11, 21]),
    :days_after_restart([10, 35, 50]),
  )
  var model = Model.new(
    [
      Component { step: 20, save: 30, saves: :after, extras, extra_save: 200 },
      Component { step: 5, save: 45, saves: :before, extras, extra_save: 10 },
    ],
    Schedule { calendar: :gregorian, start: 0, interval: :months(2) },
  )
  model.play(6)
  expect_exact(model, model.exchange_after(model.complete[0].date), 2, is_just_missed: false)
}

test "a job that carries on from between restarts goes by the old job's whole interval" {
  extras = pretend.Extras.days_of_month([1, 27])
  var model = Model.new(
    [
      Component { step: 20, save: 30, saves: :after, extras, extra_save: 200 },
      Component { step: 5, save: 45, saves: :before, extras, extra_save: 10 },
    ],
    Schedule { calendar: :no_leap, start: day(59), interval: :months(2) },
  )
  model.play(3)

  // The whole interval is July and August, and these are in September and October.
  resumed = each(243, 269, 273, 299)
  killed = model.complete[2].finished + 1m
  model.kill(killed)
  model.launch(killed + 5h, resumed)
  model.play(5)
  expect_exact(model, model.exchange_after(day(resumed + 1)), 4, is_just_missed: false)
}

type Several = Int where 1 <= it <= 8

test "with stop_every, I stop at a real restart, and lose no whole interval and nothing saved" (
  shape: Shape,
  count: Several,
  is_just_missed: Bool,
) {
  var model = shape.model(in_turns: each(false, true))
  began = day(model.today)
  model.play(6)

  // Its intervals either end on restarts, or need not.
  days = count * each(shape.rounds * days_per_round(model.components), 1)
  deadline = model.complete[4].finished - if is_just_missed { 1s } else { 0s }
  best = model.complete.last_where(point => point.finished <= deadline) else panic("some fit")
  rounded = model.complete.first_where(point => point.date == best.date - best.date % day(days))

  var watcher = Watcher.new(model, deadline + margin)
  watcher.run = Run.new(Config { ..watcher.run.config, stop_every: :days(days) })
  for now in looks(model, model.exchange_after(model.complete[0].date), deadline) {
    watcher.read_until(model, now)
    saved = model.complete.last_where(point => point.finished <= now)?.date else began
    told = stop.recommend(watcher.run, now) else panic("there's no date at {now}")
    expect told == if rounded is some(point) and point.date > saved { point } else { best }
    expect told.date >= saved and best.date - told.date < day(days)
    expect (stop.odd_date(watcher.run, now) is none) == (told.date % day(days) == 0)
  }
}

test "when the saves change, the predictions go by the latest restart that's shown in full" (
  shape: Shape,
  changed: Drawn,
  which: Small,
  is_just_missed: Bool,
) {
  var model = shape.model(in_turns: each(false, true))
  model.play(2)
  edit component = model.components[which % shape.components.size]
  component.save = changed.save
  component.saves = changed.saves
  changed_on = day(model.today)
  model.play(6)
  first = model.complete.count(point => point.date <= changed_on)
  expect_exact(model, model.exchange_after(model.complete[first].date), first + 1, is_just_missed)
}

test "a pause before a job's first exchange is measured as if nobody had started late" {
  var model = Model.new(
    [
      Component { step: 20, save: 30, saves: :before, pause: 10 },
      Component { step: 20, save: 30, saves: :before, startup: 100 },
    ],
    Schedule { calendar: :equal_months, start: 0, interval: :days(5) },
    from_day: 4,
  )
  model.play(6)
  expect_exact(model, model.exchange_after(model.complete[0].date), 2, is_just_missed: false)
}

test "months of different lengths are predicted exactly, even with one exchange in each" {
  var model = Model.new(
    [
      Component { step: 20, save: 30, saves: :before },
      Component { step: 5, save: 45, saves: :after, days_per_step: each(1, 1000) },
    ],
    Schedule { calendar: :no_leap, start: 0, interval: :months(1) },
  )
  model.play(6)
  expect_exact(model, model.exchange_after(model.complete[0].date), 2, is_just_missed: false)
}

test "a new job is predicted exactly as soon as its pace is known, wherever the old one died" (
  shape: Shape,
  survived: u8,
  failed_launches: Small,
  is_just_missed: Bool,
) {
  var model = shape.model(in_turns: each(false, true))
  model.play(4)
  killed = model.exchange_after(model.complete[0].date) + 1s * survived
  model.kill(killed)
  resumed = (model.complete.last() else panic("one restart was complete")).date
  for attempt in 1..failed_launches { model.launch(killed + 1h * attempt, resumed / day(1)) }

  model.launch(killed + 5h, resumed / day(1))
  already = model.complete.size
  model.play(6)
  second_exchange = model.exchange_after(resumed + day(days_per_round(model.components)))
  expect_exact(model, second_exchange, already + 2, is_just_missed)
}

test "with extra saves, a new job is predicted exactly from any date that all saved" (
  shape: Shape,
  extras: Extras,
  survived: u8,
  is_just_missed: Bool,
) {
  var model = shape.model(in_turns: each(false, true), extras: extras)
  model.play(5)
  killed = model.exchange_after(model.complete[1].date) + 10s * survived
  model.kill(killed)
  saved = model.logs.map(log => log.filter(line => line.event is :saved).map(line => line.date))
  resumed = saved[0].last_where(date => saved.all(own => own.has(date))) else panic("some are")
  model.launch(killed + 5h, resumed / day(1))
  already = model.complete.size
  model.play(6)
  second_exchange = model.exchange_after(resumed + day(days_per_round(model.components)))
  expect_exact(model, second_exchange, already + 2, is_just_missed)
}

test "from the first component's stop to the last's, I'm told of the job's real last restart" (
  shape: Shape,
) {
  var model = shape.model(in_turns: each(false, true))
  model.play(3)
  model.stop()
  real = model.complete[model.complete.size - 1]

  // A last save that waits for its turn comes early, since no computing comes before it.
  is_steady = model.components.all(own => own.runs_after.is_empty() or own.saves is :before)
  stops = model.logs.map(log => log[log.size - 1].time).sorted()
  var watcher = Watcher.new(model, at(1_000_000))
  for now in looks(model, stops[0], stops[stops.size - 1]) {
    watcher.read_until(model, now)
    told = stop.recommend(watcher.run, now) else panic("there's no date at {now}")
    expect told.date == real.date and told.finished >= real.finished
    expect told == real or not is_steady
    expect watcher.run.last_restart_by(at(1_000_000), now) == told
  }

  expect watcher.run.outlook(stops[stops.size - 1]) is :stopped
}

test "whole logs never show a missing line or a mismatch, even as one job follows another" (
  shape: Shape,
  survived: u8,
) {
  var model = shape.model(in_turns: each(false, true))
  model.play(2)
  killed = model.complete[0].finished + 1s * survived
  model.kill(killed)
  model.launch(killed + 1h, model.complete[0].date / day(1) - days_per_round(model.components))
  model.play(2)
  model.stop()
  var watcher = Watcher.new(model, at(1_000_000))
  for now in looks(model, at(0), at(1_000_000)) {
    watcher.read_until(model, now)
    expect watcher.run.recent_mismatch() is none
    expect watcher.run.logs.all(log => log.latest_after_missing is none)
  }
}

// The date of each exchange in these lines, and how many attend it.
fn exchanges_in(logs: [List<Entry>]) -> List<(Int, Int)> {
  var attending = Map<(Int, Int), Int>()
  for log in logs {
    for waits in log.filter(line => line.event is :wait).chunks_by(line => line.date) {
      for repeat, line in waits { attending.increment((line.date, repeat)) }
    }
  }

  attending.keys().sorted().map(key => (key.0, attending[key]))
}

test "an exchange is listed whole, once every log has passed its date, however they lag" (
  shape: Shape,
  lags: [Seconds; 4],
) {
  var model = shape.model(in_turns: each(false, true))
  model.play(3)
  real = exchanges_in(model.logs)
  var watcher = Watcher.new(model, at(1_000_000))
  for now in looks(model, at(0), at(1_000_000)) {
    for index in 0..model.logs.size { watcher.read_log(model, index, now - 1s * lags[index]) }
    history = watcher.run.history
    listed = history.exchanges.map(exchange => (Int(exchange.date), Int(exchange.parts.size)))
    reached = watcher.run.timelines.map(own => own.last?.date else 0).min() else 0
    expect listed == real[..listed.size] and listed.all(((date, _)) => date <= reached)
    expect listed.size >= real.count(((date, _)) => date < reached)
    expect history.blame == blame.over(history.exchanges, model.logs.size)
  }
}

test "whole seconds move my stop date's save by no more than the margin, unless I'm warned" (
  shape: Shape,
  extras: Extras?,
  restarts: u8,
  look: u8,
) {
  var model = shape.model(each(false, true), extras, tick: 130ms)
  model.play(5)
  (first, second) = (model.complete[2], model.complete[3])
  interval = second.finished - first.finished
  logged = model.in_whole_seconds()
  now = first.finished + interval * Int(look) / 256
  var watcher = Watcher.new(logged, second.finished + interval * 4 * Int(restarts) + margin)
  watcher.read_until(logged, now)

  // A run that's quicker than its clock has no pace yet, and a complete date isn't a prediction.
  told = stop.recommend(watcher.run, now) else return
  if told == watcher.run.last_complete { return }
  real = first.finished + interval * ((told.date - first.date) / (second.date - first.date))
  expect -margin <= real - told.finished <= margin or precision.is_too_coarse(watcher.run, now)
}

type Offered = Int where 5 <= it <= 95

test "no restart is previewed as sooner than it would be if the speed-up began now" (
  shape: Shape,
  extras: Extras?,
  which: Small,
  percent: Offered,
  look: u16,
) {
  speedup = Speedup { component: which % shape.components.size, percent }
  in_turns = each(false, true)
  var model = shape.model(in_turns, extras), quicker = shape.model(in_turns, extras)
  model.play(5)
  shown = if extras is none { 0 } else { 1 }
  moments = looks(
    model,
    model.exchange_after(model.complete[shown].date),
    model.complete[shown + 2].finished,
  )
  now = moments[Int(look) * 7919 % moments.size]
  quicker.quicker = (speedup, now)
  quicker.play(5)

  var watcher = Watcher.new(model, at(1_000_000))
  watcher.read_until(model, now)
  :running(actual) = watcher.run.outlook(now) else panic("it isn't running")
  previewed = Preview.of(watcher.run, speedup, now) else panic("steps take time")

  // It may leave out the gain in the round that's under way, but no more. A round lasts until the
  // slowest transfer ends, by when this component may have begun the next.
  sped_up = model.components[speedup.component]
  head_start = (model.components.map(other => other.transfer).max() else 0) - sped_up.transfer
  steps = days_per_round(model.components) / sped_up.days_per_step
  round_seconds = (sped_up.step + sped_up.second_step) * steps + head_start

  // It also leaves out any gain between the two exchanges of the restart's own date, and takes a
  // pause between the last save and the exchange to be part of the restart.
  pause = model.components.map(other => if other.saves is :before { other.pause } else { 0 }).max()
  left_out = 1s * (round_seconds + sped_up.second_step) * percent / 100 + 1s * (pause else 0)
  for ahead, real in quicker.complete.filter(point => point.finished > now) {
    promised = previewed.predict(actual.next + ahead) else panic("it has a date")
    expect promised.date == real.date
    expect real.finished <= promised.finished
    expect promised.finished <= real.finished + left_out
    expect actual.predict(actual.next + ahead) is some(as_is)
      and promised.finished <= as_is.finished
  }
}

type Damage = List<(u16, Bool)> where it.size <= 8

test "whichever lines are lost, no restart is predicted for the past, and a preview can be made" (
  shape: Shape,
  extras: Extras?,
  damage: Damage,
) {
  var model = shape.model(in_turns: each(false, true), extras: extras)
  model.play(3)
  model.launch(model.complete[2].finished + 1h, model.complete[1].date / day(1))
  model.play(3)
  var lines = List<(Size, Text)>()
  var watcher = Watcher.new(model, at(1_000_000))
  for index, log in model.logs {
    for line in log { lines.push((index, model.text([line]))) }
  }

  lines.sort_by(((_, text)) => text.cut(' ').0)
  for (place, is_torn) in damage {
    lines[place % lines.size].1 = if is_torn { "torn\n" } else { "" }
  }

  now = model.complete[5].finished
  for (index, text) in lines {
    watcher.run.take_in(index, News { lines: text.into_bytes() })
    actual = (watcher.run.forecast else continue).as_of(now)
    expect actual.predict(actual.next) is some(next) and next.finished >= now
    _ = Preview.of(watcher.run, Speedup { component: 0, percent: 95 }, now)
  }
}

// A component that couples once in several of the others' rounds, and may be far slower than them.
data Rare { drawn: Drawn, rarity: Small, slowness: Seconds }

// The shape's run with the rare coupler as its last component, and the same run without it.
fn Rare.added_to(self, shape: Shape, in_turns: Bool, extras: Extras?) -> (Model, Model) {
  others = shape.model(in_turns, extras).components
  days = 2 * (@rarity + 1) * days_per_round(others)
  rare = Component {
    step: @drawn.step + 30 * @slowness,
    save: @drawn.save,
    saves: @drawn.saves,
    days_per_step: days,
    transfer: @drawn.transfer / 10,
    pause: @drawn.pause,
    second_step: if shape.meets_twice { @drawn.second_step } else { 0 },
  }

  plan = Schedule { calendar: :equal_months, start: 0, interval: :days(shape.rounds * days) }
  var beside = Model.new(others + [rare], plan), without = Model.new(others, plan)
  if shape.meets_twice {
    (beside.second_exchange, without.second_exchange) = (:on_every_date, :on_every_date)
  }

  (beside, without)
}

test "beside a rare coupler, a healthy run is never stalled, and is predicted exactly" (
  shape: Shape,
  rare: Rare,
  extras: Extras?,
  is_just_missed: Bool,
) {
  model = rare.added_to(shape, each(false, true), extras).0.played(5)
  expect_exact(model, model.exchange_after(model.complete[0].date), 2, is_just_missed)
}

// A hang in one of the others, before a line that it writes for a date in this range.
fn hang_in(healthy: Model, which: Int, place: Int, first: Int, last: Int, lasts: Duration) -> Hang {
  component = which % (healthy.components.size - 1)
  log = healthy.logs[component]
  from = log.partition_point(line => line.date < first)
  lines = log.partition_point(line => line.date <= last) - from
  Hang { component, line: from + place * 7919 % lines, lasts }
}

test "a hang is seen as soon as it would be without the rare coupler" (
  shape: Shape,
  rare: Rare,
  extras: Extras?,
  which: Small,
  place: u16,
) {
  (beside, without) = rare.added_to(shape, each(false, true), extras)
  healthy = (beside.played(4), without.played(4))
  (first, last) = (healthy.0.complete[1].date + 1, healthy.0.complete[2].date)
  hang = hang_in(healthy.0, which, place, first, last, lasts: 1000h)
  (hung, alone) = (beside.played(4, hang), without.played(4, hang))
  booking_ends = at(0) + hang.lasts

  var watcher = Watcher.new(alone, booking_ends)
  watcher.read_until(alone, booking_ends)
  ends = watcher.run.timelines.filter_map(own => own.last)
  var seen = ends.map(line => line.time).max() else panic("they ran")
  while watcher.run.outlook(seen) is :running(_) { seen += 1s }
  expect watcher.run.outlook(seen) is :stalled(_)

  // The rare coupler has held the others up by this much, as far as they got.
  reached = ends.map(line => line.date).max() else panic("they ran")
  var later = 0s
  for index, log in healthy.1.logs {
    for position, line in log[..log.partition_point(line => line.date <= reached)] {
      later = max(later, healthy.0.logs[index][position].time - line.time)
    }
  }

  // If the others' rates differ too, the two boards take their mean steps from different stretches.
  if alone.components.any(own => own.days_per_step != alone.components[0].days_per_step) {
    measured = watcher.run.forecast?.pace else panic("it has a pace")
    later += measured.elapsed / measured.steps
  }

  watcher = Watcher.new(hung, booking_ends)
  for now in [seen + later] + looks(hung, seen + later, booking_ends) {
    watcher.read_until(hung, now)
    expect now >= booking_ends or watcher.run.outlook(now) is :stalled(_)
  }
}

test "a delay between a rare coupler's exchanges puts the restart back by what it costs" (
  shape: Shape,
  rare: Rare,
  extras: Extras?,
  which: Small,
  place: u16,
  minutes: Seconds,
) {
  beside = rare.added_to(Shape { ..shape, rounds: 1 }, each(false, true), extras).0
  healthy = beside.played(4)
  round = day(days_per_round(healthy.components[..shape.components.size]))
  (began, due) = (healthy.complete[1].date, healthy.complete[2].date)
  hang = hang_in(healthy, which, place, began + round + 1, began + 2 * round, 1m * minutes)
  model = beside.played(4, hang)

  // The delay is measured with the saves taken out, so it's out by any that it overlaps. The
  // longest pause isn't counted on as slack, and may come to lie between the last save and the
  // exchange.
  pause = model.components.map(own => own.pause).max() else 0
  savers = model.components.filter(own => own.extras != :days_of_month([]))
  overlap = 2s * pause
    + 1s * savers.sum(own => max(own.save, own.extra_save) + own.pause) * (round / day(1))

  // From when the pace is known and the others have all met since the delay, until one gets to the
  // restart's date.
  paced = model.exchange_after(model.complete[0].date)
  others = model.logs[..shape.components.size]
  shown = others.filter_map(log => log.last_where(line => line.date == began + 3 * round)?.time)
  ending = others.filter_map(log => log.first_where(line => line.date == due)?.time)
  var watcher = Watcher.new(model, at(1_000_000))
  for now in looks(model, max(shown.max() else at(0), paced), (ending.min() else at(0)) - 1ms) {
    watcher.read_until(model, now)
    :running(expected) = watcher.run.outlook(now) else panic("it isn't running at {now}")
    told = expected.predict_on(due) else panic("it's still to come")
    expect -overlap <= told.finished - model.complete[2].finished <= overlap
  }
}

test "waiting for a slow component isn't a stall, however short the month that it couples after" {
  var model = Model.new(
    [
      Component { step: 2, save: 30, saves: :after },
      Component { step: 2000, save: 30, saves: :after, days_per_step: 1000 },
    ],
    Schedule { calendar: :no_leap, start: day(304), interval: :months(1) },
  )
  model.play(6)

  // The board expects a restart only once a year, so it has to guess when the two will meet.
  var watcher = Watcher.new(model, at(1_000_000))
  plan = Schedule { ..model.plan, interval: :months(12) }
  watcher.run = Run.new(Config { ..watcher.run.config, plan })
  for now in looks(
    model,
    model.exchange_after(model.complete[0].date),
    model.complete[5].finished,
  ) {
    watcher.read_until(model, now)
    expect watcher.run.outlook(now) is :running(_)
  }
}

test "a delay isn't taken to fit in a rare coupler's pause, which comes after the restart" {
  unhung = Model.new(
    [
      Component { step: 1, save: 0, saves: :before },
      Component { step: 0, save: 0, saves: :before, days_per_step: 4, pause: 65 },
    ],
    Schedule { calendar: :equal_months, start: 0, interval: :days(4) },
  )
  model = unhung.played(4, hang_in(unhung.played(4), 0, 0, day(10), day(10), 2m))
  now = model.complete[2].finished - 1ms
  var watcher = Watcher.new(model, at(1_000_000))
  watcher.read_until(model, now)
  expect watcher.run.outlook(now) is :running(expected)
    and expected.predict(3) is some(told)
    and told.finished >= model.complete[2].finished
}
