// A Session runs the view with no terminal.
import io
import system { FakeDisk }
import ./entry { Entry, Event }
import ./pretend { Component, Hang, Model, SaveTiming, SecondExchange }
import ./samples { RunJson, at, coupled_run, day, log_text, ocean_and_ice, steady_logs }
import ./screens/runs {
  evenly_matched, from_1850, lines_until, quick_ocean, saving_on, uneven, usual_air, usual_ocean,
}

with Fs, Disk, FileInfo, FileControl = FakeDisk.new()

pub const down = "\x1b[B"

pub type Rig { board: Board, pub session: ui.Session, pub now: Moment }

pub fn write_config(described: RunJson) { Fs.write_file("run/run.json", described.text()) }

// Writes the scripts as the logs of `ocean_and_ice`.
pub fn write_logs(logs: [Text]) {
  Fs.write_file("run/ocean.log", log_text(logs[0]))
  Fs.write_file("run/ice.log", log_text(logs[1]))
}

pub fn write_stop(date: Str) {
  Fs.write_file(
    "run/stop.json",
    """
      \{"stop_date": "{date}", "calendar": "360_day", "is_complete": false,
      "save_finishes": "{at(0)}", "booking_ends": "{at(0)}", "recommended_at": "{at(0)}"}
      """,
  )
}

// Opens the folder as it stands.
pub fn Rig.open(now: Moment) -> Rig {
  Rig { board: Board.new(Folder.open("run")), session: ui.Session.new((80, 24)), now }
}

// Watches scripts for `ocean_and_ice`. The times are in seconds.
pub fn Rig.new(logs: [Text], now: Int, booking_ends: Int = 1000) -> Rig {
  write_config(RunJson { ..ocean_and_ice, booking_ends })
  write_logs(logs)
  Rig.open(at(now))
}

// The logs hold what the model has written by this second.
pub fn Rig.watching(model: Model, now: Int, described: RunJson = RunJson {}) -> Rig {
  write_config(described)
  for index, name in described.components {
    Fs.write_file("run/{name}.log", model.log_at(index, at(now)))
  }

  Rig.open(at(now))
}

// The first component has just written its last line, and the booking has 8 hours left.
pub fn Rig.reading(model: Model, logs: [List<Entry>], described: RunJson = RunJson {}) -> Rig {
  now = logs[0][logs[0].size - 1].time
  write_config(RunJson { ..described, booking_ends: (now + 8h).seconds() })
  for index, name in described.components {
    Fs.write_file("run/{name}.log", model.text(logs[index]))
  }

  Rig.open(now)
}

pub fn Rig.run(self) -> read Run { @board.folder.run }

// Reads the folder again at once.
pub fn Rig.refresh(edit self) { @board.folder.refresh() }

// Waits until the next screen will read the folder again.
pub fn Rig.poll(edit self) { @session.advance(poll_interval) }

pub fn Rig.outlast_notice(edit self) { @session.advance(notice_time) }

pub fn Rig.choose_trial(edit self, component: Size, percent: Percent) {
  @board.trial = Trial { component, percent }
}

// Types the keys and returns the screen, with each run of spaces as one.
pub fn Rig.screen(edit self, keys: Str = "") -> Text {
  @session.send_keys(keys)
  frame =
    @session.render((edit provider) => with ui.View = edit provider { show(edit @board, @now) })
  frame.text().lines().map(line => line.words().list().join(" ")).join("\n")
}

pub fn first_screen(logs: [Text], now: Int, booking_ends: Int = 1000, keys: Str = "") -> Text {
  var rig = Rig.new(logs, now, booking_ends)
  rig.screen(keys)
}

// Enough screens for each warning to have had its turn.
pub fn Rig.all_turns(edit self) -> Text {
  var screens = ""
  for _ in 0..4 {
    screens += @screen() + "\n"
    @session.advance(3s)
  }

  screens
}

// The "Stop at" row.
pub fn Rig.stop_row(edit self, keys: Str = "") -> Text { @screen(keys).lines()[6] }

// Checks the summary, and what `s` then saves.
pub fn Rig.expect_stop(edit self, date: Str, finishes: Int) {
  expect @screen("s").contains("Stop at {date} (margin 5m 00s) saved: {date} on track")
  saved = Fs.files["run/stop.json"]
  expect saved.contains(`"stop_date": "` + date)
  expect saved.contains(`"save_finishes": "` + "{at(finishes)}")
}

// The waiting that each component has caused in this job.
pub fn Rig.waiting_caused(self) -> List<Duration> { @run().history.blame.map(one => one.waiting) }

test "the board says when it hasn't yet seen how long a save takes" {
  expect first_screen(steady_logs(3), 30).contains("No save has been timed yet")
  expect not first_screen(steady_logs(7), 100).contains("No save has been timed yet")
}

type Choices = List<u8> where it.size <= 30

test "any keys work on a screen of any size, at any stage of a run" (
  choices: Choices,
  columns: u8,
  rows: u8,
  now: u8,
) {
  var rig = Rig.new(steady_logs(1 + now % 7), now, 250)
  rig.session.resize((columns % 100, rows % 40))
  _ = rig.screen()
  for choice in choices {
    events = rig.session.active_events()
    rig.session.send_event(events[choice % events.size])
    _ = rig.screen()
    expect 5 <= rig.board.trial.percent <= 95
  }
}

// Who writes it (none is both), the seconds and the days since their last line, and the event, or
// none for a line that can't be read.
data OddLine { is_ice: Bool?, seconds: Jump, days: Jump, event: Event? }

type Jump = Int where -1 <= it <= 3
type OddLines = List<OddLine> where it.size <= 40

test "every page can be drawn, whatever the logs go on to say" (days: Jump, lines: OddLines) {
  begun = 5 + 2 * days
  var logs = steady_logs(begun).map(script => log_text(script))
  var latest = List.filled(2, (10 * begun + 30 * (begun / 5), begun))
  for line in lines {
    for component in 0..2 {
      if line.is_ice == (component == 0) { continue }
      (second, date) = latest[component]
      latest[component] = (second + line.seconds, max(date + line.days, 0))
      logs[component] += match line.event {
        some(event) => log_text("{latest[component].0} {event.name} {latest[component].1}")
        none => "oops\n"
      }
    }
  }

  var rig = Rig.new(["", ""], latest[0].0)
  if each(false, true) {
    write_config(RunJson { ..ocean_and_ice, runs_after: `{"ocean": ["ice"]}` })
  }

  Fs.write_file("run/ocean.log", logs[0])
  Fs.write_file("run/ice.log", logs[1])
  rig.refresh()
  for keys in ["s", "2", "o", "3", "4", down] { expect rig.screen(keys).contains("Stop at") }
}

test "a scheduled restart that a component skipped doesn't count, and is reported" {
  logs = steady_logs(7)
  screen = first_screen([logs[0], logs[1].replace("80 saved 5, ", "")], 100)
  expect screen.contains("no date has been saved by every component")
  expect screen.contains("The restart at 0000-01-06 wasn't saved by ice")
  expect not first_screen(logs, 100).contains("wasn't saved")
}

test "a restart costs both saves when one comes before the exchange and one after" {
  var rig = Rig.watching(evenly_matched(:before), 2360, RunJson { booking_ends: 31_160 })
  summary = rig.screen()
  expect summary.contains("Pace 12.00 simulated years per day")
  expect summary.contains("Next restart 1850-05-01 IN TIME due in 8m 40s")
  expect summary.contains("Final restart 1853-08-01 should be the last, with 3m 20s to spare")
  expect rig.screen("4").contains("Final restart 1853-08-01 ")
  expect rig.screen("3").contains("1850-05-01 1970-01-01 00:48:00 IN TIME")
  last_rows = rig.screen(down.repeat(50))
  expect last_rows.contains("1853-07-01 1970-01-01 08:24:00 IN TIME ← stop here")
  expect last_rows.contains("1853-08-01 1970-01-01 08:36:00 TIGHT")
  rig.expect_stop("1853-07-01", 30_240)
}

test "a slow save costs less when its component would have been waiting" {
  var after = Rig.watching(quick_ocean(:after), 2090, RunJson { booking_ends: 30_890 })
  expect after.screen().contains("Next restart 1850-05-01 IN TIME due in 7m 25s")
  after.expect_stop("1854-01-01", 30_255)

  var before = Rig.watching(quick_ocean(:before), 2090, RunJson { booking_ends: 30_890 })
  expect before.screen().contains("Next restart 1850-05-01 IN TIME due in 7m 10s")
  before.expect_stop("1854-01-01", 30_240)
}

test "saves that are alike cost as long as one of them" {
  var rig = Rig.watching(evenly_matched(:after), 2180, RunJson { booking_ends: 30_980 })
  rig.expect_stop("1853-11-01", 30_360)
}

test "the stop date is the same in the middle of a restart" {
  (now, next) = each(
    (2790, "1850-05-01 IN TIME due in 1m 30s"),
    (2850, "1850-05-01 IN TIME due in 30s"),
    (2890, "1850-06-01 IN TIME due in 11m 50s"),
  )
  var rig = Rig.watching(evenly_matched(:before), now, RunJson { booking_ends: 31_160 })
  expect rig.screen().contains("Next restart {next}")
  rig.expect_stop("1853-07-01", 30_240)
}

test "the stop date is the same after either of a date's two exchanges" {
  // Restart n is complete at 630n.
  model = from_1850(
    [
      Component { step: 4, second_step: 16, save: 30, saves: :after_second },
      Component { step: 3, second_step: 10, save: 30, saves: :after_second },
    ],
    second_exchange: :on_every_date,
  ).played(4)
  var rig = Rig.watching(model, each(1461, 1466), RunJson { booking_ends: 86_400 })
  expect rig.screen().contains("Pace 12.00 simulated years per day")
  rig.expect_stop("1861-05-01", 85_680)
}

test "a restart isn't due at once when the components meet again after saving it" {
  // Restart n is complete at 1000n, so the 20th is a second too late.
  model = from_1850(
    [
      Component { step: 20, save: 400, saves: :after },
      Component { step: 10, save: 30, saves: :after },
    ],
    second_exchange: :on_restarts,
  ).played(4)
  var rig = Rig.watching(model, 2610, RunJson { booking_ends: 20_299 })
  expect rig.screen().contains("Next restart 1850-04-01 IN TIME due in 6m 30s")
  rig.expect_stop("1851-08-01", 19_000)
}

test "a pause after each save is part of what a restart costs" {
  // A year takes 720 s, then its save 30 s and the pause 20 s, so restart n is complete at
  // 770n - 20.
  components: List<Component> =
    [2, 1].map(step => Component { step, save: 30, saves: :after, pause: 20 })
  model = from_1850(components, :months(12)).played(3)
  described = RunJson { restart_every: "1 year", booking_ends: 86_400 }
  var rig = Rig.watching(model, each(1560, 1820), described)
  rig.expect_stop("1961-01-01", 85_450)
}

test "the board warns until it has timed a restart in full" {
  // The ocean has yet to save at 670 s. At 725 s, the next exchange is still to come.
  (now, warns) = each((670, true), (725, true), (740, false))
  var rig = Rig.watching(evenly_matched(:before), now, RunJson { booking_ends: 31_160 })
  expect rig.screen().contains("No restart has been timed in full yet") == warns
}

test "a new job goes by what the old job's restarts cost" {
  var model = evenly_matched(:before)
  model.kill(at(2360))
  model.launch(at(10_000), 1850 * 360 + 90)
  model.play(1)
  var rig = Rig.watching(model, 10_200, RunJson { booking_ends: 39_000 })
  expect rig.screen().contains("Next restart 1850-05-01 IN TIME due in 8m 40s")
  rig.expect_stop("1853-07-01", 38_080)
}

test "a wait whose line is missing isn't charged as computing, and the board says where" {
  model = uneven()
  var logs = lines_until(model, 10)
  _ = logs[1].remove(10)
  var rig = Rig.reading(model, logs)
  ocean = rig.run().timelines[1].totals
  expect ocean == Times { computing: 90s, waiting: 80s, other: 21s }
  screens = rig.all_turns()
  expect screens.contains("47% 42% 0%") and screens.contains("Pace 12.00")
  expect screens.contains("ocean.log:11: a line is missing") and not screens.contains("skipped")
}

test "no line is said to be missing from a whole log, even if it repeats a compute" {
  model = uneven()
  var logs = lines_until(model, 10)
  if each(false, true) {
    logs[1].insert(10, Entry { ..logs[1][9], time: logs[1][9].time + 3s })
  }

  var rig = Rig.reading(model, logs)
  screens = rig.all_turns()
  expect screens.contains("52% 47% 0%") and not screens.contains("missing")
}

// The first `count` lines, or all, are written by a clock that's this far ahead.
fn skewed(log: [Entry], ahead: Duration, count: Size? = none) -> List<Entry> {
  end = count else log.size
  log[..end].map(line => Entry { ..line, time: line.time + ahead }) + log[end..]
}

const clocks_warning = "arrived\nClocks may differ, or coupling may lag"

test "the board warns when one component left an exchange before another arrived" {
  (ahead, gap, blamed) = each(
    (15s, "atmosphere left 4.0s before ocean", "ocean"),
    (-15s, "ocean left 14s before atmosphere", "atmosphere"),
  )
  model = uneven(transfer: 1)
  logs = lines_until(model, 10)
  var rig = Rig.reading(model, [logs[0], skewed(logs[1], ahead)])
  screens = rig.all_turns()
  expect screens.contains("{gap} {clocks_warning}")
  expect screens.contains("Pace 11.43") and screens.contains("Bottleneck {blamed} kept")
}

test "a gap of exactly a second isn't warned of" {
  (ahead, warns) = each((-2s, false), (-2001ms, true))
  model = uneven(transfer: 1)
  logs = lines_until(model, 10)
  var rig = Rig.reading(model, [logs[0], skewed(logs[1], ahead)])
  expect rig.all_turns().contains(clocks_warning) == warns
}

test "the warning about clocks goes once the bottleneck no longer goes by those exchanges" {
  (days, warns) = each((10, true), (70, false))
  model = uneven(transfer: 1)
  logs = lines_until(model, days)

  // The eighth line leaves the exchange for 1850-01-04.
  var rig = Rig.reading(model, [logs[0], skewed(logs[1], -15s, count: 8)])
  expect rig.all_turns().contains(clocks_warning) == warns
}

type Seconds = Int where 1 <= it <= 20
type Days = Int where 1 <= it <= 3
type Skew = Int where -20 <= it <= 20

data Drawn { step: Seconds, save: Seconds, saves: SaveTiming, days_per_step: Days, transfer: Jump }

// When it arrived at each exchange and left it, by the date and how many came before on that date.
fn visits(log: [Entry]) -> Map<(Int, Int), (Moment, Moment)> {
  var found = Map<(Int, Int), (Moment, Moment)>()
  for index, line in log[..log.size - 1] {
    if line.event is not :wait { continue }
    before = log[..index].count(earlier => earlier.event is :wait and earlier.date == line.date)
    found[(line.date, before)] = (line.time, log[index + 1].time)
  }

  found
}

test "whatever the run and its clocks, the board warns of just the gap that the logs show" (
  drawn: (Drawn, Drawn),
  meets_twice: Bool,
  skew: Skew,
) {
  components = [drawn.0, drawn.1].map(own => Component {
    step: own.step,
    save: own.save,
    saves: own.saves,
    days_per_step: own.days_per_step,
    transfer: own.transfer + 1,
  })

  model = from_1850(components, :days(6), if meets_twice { :on_every_date } else { :on_no_date })
    .played(3)
  whole = lines_until(model, 18)
  logs = [whole[0], skewed(whole[1], 1s * skew)]

  // Only the one whose clock is behind can seem to leave early.
  (behind, ahead) = if skew > 0 { (0, 1) } else { (1, 0) }
  arrivals = visits(logs[ahead])
  gaps = visits(logs[behind]).filter_map((key, visit) => (try arrivals.get(key)).0 - visit.1)
  gap = gaps.max() else panic("they met")
  names = ["atmosphere", "ocean"]
  var rig = Rig.reading(model, logs)
  screens = rig.all_turns()
  expect screens.contains(clocks_warning) == (gap > 1s)
  expect gap <= 1s
    or screens.contains("{names[behind]} left {duration(gap)} before {names[ahead]} arrived")
}

// A run from 1850-01-01 whose components may take turns, and its `runs_after`.
type Layout { components: List<Component>, runs_after: Text = `{"atmosphere": ["ice"]}` }

const layout_names = ["atmosphere", "ocean", "ice", "land"]

// Ice computes for 15 s a day, the atmosphere for 5 s after it, and the ocean beside them.
fn Layout.usual(ocean: Int = 10, save: Int = 60, saves: SaveTiming = :before) -> Layout {
  Layout {
    components: [
      Component { step: 5, save, saves, startup: 1, runs_after: [2] },
      Component { step: ocean, save, saves, startup: 1 },
      Component { step: 15, save, saves, startup: 1 },
    ],
  }
}

fn Layout.model(self) -> Model { from_1850(@components).played(6) }

fn Layout.described(self, booking_ends: Int = 30_500) -> RunJson {
  names: List<Text> = layout_names[..@components.size].map(name => "{name}")
  RunJson { components: names, runs_after: @runs_after, booking_ends }
}

// The last of them has just left the exchange that ends this many days.
fn Layout.after_days(self, days: Int, booking_ends: Int = 30_500) -> Rig {
  model = @model()
  @seen_at((model.exchange_after(model.plan.start + day(days - 1)) - at(0)).seconds(), booking_ends)
}

fn Layout.seen_at(self, now: Int, booking_ends: Int = 30_500) -> Rig {
  Rig.watching(@model(), now, @described(booking_ends))
}

fn Rig.waiting_listed(self) -> List<Duration> {
  @run().history.exchanges.map(exchange => exchange.total_waiting())
}

test "a wait for a turn is listed at the exchange that its step leads to, and stays in the bars" {
  var rig = Layout.usual().after_days(10)
  expect rig.waiting_listed() == [15s] + List.filled(9, 30s)
  expect rig.run().timelines[0].totals.waiting == 150s
  screen = rig.screen("2")
  expect screen.contains("Slowest of 10 exchanges") and screen.contains("On the way to 1850-01-03")
  details = screen.lines().filter(line => line.contains(" 0s "))
  expect details[0].starts_with("│ atmosphere") and details[0].contains("5.0s 15s 0s last")
  expect details[2].starts_with("│ ice") and details[2].contains("15s 5.0s 0s 5.0s early")
}

test "those that take turns share the blame by how long each took" {
  var rig = Layout.usual().after_days(10)
  screen = rig.screen()
  expect screen.contains("Pace 12.00") and screen.contains("3m 33s") and screen.contains("1m 11s")
  expect screen.contains("Bottleneck ice kept others waiting at 10 of the last 10 exchanges")
  expect rig.waiting_caused() == [71_250ms, 0s, 213_750ms]
  expect rig.screen("2o").contains("1850-01-11 1970-01-01 00:03:21 30s ice computing")
  expect rig.screen(down.repeat(9)).contains("1850-01-02 1970-01-01 00:00:21 15s ice computing")
  history = rig.run().history.exchanges
  for position in 0..10 {
    expect exchanges.cause_of(history, position) == :late(2, :computing)
  }
}

test "a wait for a turn that held nothing up is blamed on nobody" {
  var rig = Layout.usual(ocean: 21).after_days(10)
  expect rig.screen().contains("Pace 11.43") and rig.waiting_caused() == [0s, 70s, 0s]
  expect rig.screen("2").contains("22s ocean computing")
}

// Land takes 12 s, and the atmosphere runs after it too.
fn Layout.with_land() -> Layout {
  var layout = Layout { ..Layout.usual(), runs_after: `{"atmosphere": ["land", "ice"]}` }
  layout.components.push(Component { step: 12, save: 60, saves: :before, startup: 1 })
  layout.components[0].runs_after = [3, 2]
  layout
}

test "of those that a follower runs after, only the last to arrive is in its chain" {
  expect Layout.with_land().after_days(10).waiting_caused() == [91_250ms, 0s, 273_750ms, 0s]
}

// Ice takes 10 s, then the atmosphere 5 s and the ocean 25 s, and the transfer 2 s.
fn Layout.one_by_one() -> Layout {
  var layout = Layout.usual(ocean: 25)
  layout.components[1].runs_after = [0]
  layout.components[2] = Component { ..layout.components[2], step: 10, transfer: 2 }
  Layout { ..layout, runs_after: `{"atmosphere": ["ice"], "ocean": ["atmosphere"]}` }
}

test "a chain goes all the way back, and the transfer is nobody's fault" {
  var rig = Layout.one_by_one().after_days(10)
  expect rig.screen().contains("Pace 5.71")
  expect rig.waiting_caused() == [96_875ms, 484_375ms, 193_750ms]
  expect rig.screen("2").contains("1850-01-03 1970-01-01 00:01:23 1m 26s ocean computing")
}

test "an order takes effect for past exchanges when it's added while the board is open" {
  var rig = Layout { ..Layout.usual(), runs_after: each(`{}`, `{"atmosphere": []}`) }.after_days(10)
  expect rig.screen().contains("Bottleneck atmosphere kept")
  write_config(Layout.usual().described())
  rig.poll()
  expect rig.screen().contains("Bottleneck ice kept others waiting at 10 of the last 10 exchanges")
}

test "a follower is waiting for its turn while it's at an exchange that one in its list has left" {
  var rig = Layout.usual().seen_at(211)
  expect rig.screen().contains("atmosphere 1850-01-11 waiting for its turn for 10s")
  expect rig.screen().contains("ocean 1850-01-12 waiting for 0s")

  // The atmosphere arrived at 21 s, and the others leave at 22 s.
  (now, doing) = each((21, "waiting for 0s"), (23, "waiting for its turn for 1.0s"))
  rig = Layout.usual(ocean: 21).seen_at(now)
  expect rig.screen().contains("atmosphere 1850-01-02 {doing}")

  // The ocean runs after the atmosphere, which has yet to leave.
  rig = Layout.one_by_one().seen_at(45)
  expect rig.screen().contains("ocean 1850-01-02 waiting for 4.0s")
}

test "components that really run side by side are treated so, and the board warns of the order" {
  var layout = Layout.usual()
  layout.components[0].runs_after = []
  var rig = layout.after_days(10)
  screens = rig.all_turns()
  expect screens.contains("Pace 16.00") and rig.waiting_caused() == [0s, 0s, 150s]
  expect screens.contains("] runs_after: atmosphere ran after ice at only 0 of its last 10 steps")
}

test "the warning about an order comes only once it counts at fewer than half of the steps" {
  var layout = Layout.usual()
  var model = from_1850(layout.components.map(own => Component { ..own, save: 0 }), :days(1))
  model.play(5)
  model.components[0].runs_after = []
  (days, warns) = each((5, false), (6, true))
  model.play(days)
  model.stop()
  write_config(layout.described())
  for index in 0..3 {
    Fs.write_file("run/{layout_names[index]}.log", model.text(model.logs[index]))
  }

  expect Rig.open(at(0)).run().doubtful_orders().size == if warns { 1 } else { 0 }
}

test "a run that takes its turns raises no warning of its order or of clocks" {
  layout = each(
    Layout.usual(),
    Layout.usual(ocean: 21),
    Layout.usual(saves: :after),
    Layout.with_land(),
    Layout.one_by_one(),
  )
  var rig = layout.after_days(each(10, 100))
  screens = rig.all_turns()
  expect not screens.contains("runs_after") and not screens.contains(clocks_warning)
}

fn Layout.preview(self, component: Size, percent: Int = 20) -> Text {
  var rig = @after_days(10)
  rig.choose_trial(component, percent)
  rig.screen("4")
}

test "a quicker component lets those after it begin sooner" {
  (component, percent, pace, bottleneck) = each(
    (2, 20, "14.12", "ice"),
    (2, 80, "24.00", "ocean"),
    (0, 20, "12.63", "ice"),
    (1, 20, "12.00", "ice"),
  )
  screen = Layout.usual().preview(component, percent)
  expect screen.contains("Years per day 12.00 {pace}")
    and screen.contains("Bottleneck ice {bottleneck}")
}

test "a quicker chain gains nothing beside a slower component" {
  layout = Layout.usual(ocean: 21)
  expect layout.preview(2).contains("Years per day 11.43 11.43")
    and layout.preview(2).contains("No gain")
  screen = layout.preview(1)
  expect screen.contains("Years per day 11.43 12.00") and screen.contains("Bottleneck ocean ice")
}

test "a follower begins sooner only until another in its list is the last to arrive" {
  screen = Layout.with_land().preview(2, 50)
  expect screen.contains("Years per day 12.00 14.12") and screen.contains("Bottleneck ice land")
  expect Layout.with_land().preview(3).contains("Years per day 12.00 12.00")
}

test "the pace leaves out all of the saves that come in turns" {
  var rig = Layout.usual(saves: each(:before, :after)).after_days(100)
  expect rig.screen().contains("Pace 12.00")
}

test "saves that come in turns add up, and the dates keep still all through the next restart" {
  (saves, later) = each((SaveTiming.before, 0), (SaveTiming.after, 15))
  layout = Layout.usual(saves: saves)
  var rig = layout.after_days(100)
  expect rig.screen().contains("Final restart 1853-07-01 should be the last")
  rig.expect_stop("1853-06-01", 29_521 + later)

  // The next restart's exchange is met at 2,881 s if they save before it, and else 120 s sooner.
  model = layout.model()
  for now in 2700..2960 by 5 {
    for index in 0..3 {
      Fs.write_file("run/{layout_names[index]}.log", model.log_at(index, at(now)))
    }

    rig.refresh()
    current = rig.run()
    expect current.last_restart_by(at(30_500), at(now))?.finished == at(30_241 + later)
    expect stop.recommend(current, at(now))?.finished == at(29_521 + later)
  }
}

test "the first to save in turn is the cause of a restart's wait" {
  var rig = Layout.usual().after_days(100)
  expect rig.screen("2").contains("1850-02-01 1970-01-01 00:12:01 3m 30s ice saving")
}

test "saves in turns add up even before a restart has been timed in full" {
  var rig = Layout.usual().seen_at(730)
  expect rig.screen().contains("No restart has been timed in full yet")
  rig.expect_stop("1853-06-01", 29_521)
}

test "a late turn puts the predictions back only as the exchange that it leads to is late" {
  // Nothing is logged after 211 s, and the next exchange is due at 221 s.
  var rig = Layout.usual().seen_at(211)
  (now, overdue) = each((221, 0s), (230, 9s))
  expect rig.run().forecast?.overdue(at(now)) == overdue
}

test "a restart is passed over if a lost line hides a turn in its steps" {
  var rig = Layout.usual().after_days(100)
  name = each("atmosphere", "ice")
  log = io.read_text("run/{name}.log")
  lost = log.lines().first_where(line => line.ends_with("wait 1850-03-30")) else panic("it's there")
  Fs.write_file("run/{name}.log", log.replace(lost, each("torn", "", lost + "\ntorn")))
  expect Rig.open(rig.now).run().forecast?.cost == rig.run().forecast?.cost
}

test "a preview brings forward a save that waits for the quicker component's turn to end" {
  // Ice would gain 3 s on each of 20 days, and on the day after if the saves come then.
  (saves, finishes) = each((SaveTiming.before, 2881 - 60), (SaveTiming.after, 2896 - 63))
  for (booking_ends, final) in [(finishes, "1850-05-01"), (finishes - 1, "1850-04-01")] {
    var rig = Layout.usual(saves: saves).seen_at(2361, booking_ends)
    expect rig.screen("4").contains("If ice computed in 20% less time")
    expect rig.screen().contains("Final restart 1850-04-01 {final}")
  }
}

test "saves between restarts put the predictions back, and stay out of the pace" {
  model = from_1850([saving_on(usual_air, [11, 21]), usual_ocean]).played(4)
  var rig = Rig.watching(model, 2620)
  expect rig.screen().contains("Pace 12.00") and rig.screen().contains("Final restart 1853-04-01")
  rig.expect_stop("1853-03-01", 29_640)
}

test "saves between restarts cost nothing if they hold nobody up" {
  model = from_1850([usual_air, saving_on(usual_ocean, [11, 21], 5)]).played(4)
  var rig = Rig.watching(model, 2200)
  rig.expect_stop("1853-10-01", 29_700)
}

test "monthly saves count when restarts are yearly, whether one component makes them or both" {
  components: List<Component> = [
    saving_on(usual_air, [1]),
    each(usual_ocean, saving_on(usual_ocean, [1])),
  ]
  described = RunJson { restart_every: "1 year", booking_ends: 38_400 }
  var rig = Rig.watching(from_1850(components, :months(12)).played(2), 8800, described)
  rig.expect_stop("1854-01-01", 31_680)
}

// It exchanges only on each 1 January, when there's a restart.
fn with_ice_sheet(computing: Int = 5) -> Model {
  ice_sheet = Component { step: computing, save: 60, saves: :after, days_per_step: 360 }
  from_1850([usual_air, usual_ocean, ice_sheet], :months(12))
}

// The model may have the ice sheet or not.
fn Rig.yearly(model: Model, now: Int, booking_ends: Int = 44_500) -> Rig {
  names: List<Text> = ["atmosphere", "ocean", "icesheet"]
  components = copy names[..model.components.size]
  Rig.watching(model, now, RunJson { components, restart_every: "1 year", booking_ends })
}

test "exchanges are listed and blamed while an ice sheet waits for next January" {
  var rig = Rig.yearly(with_ice_sheet().played(1), 3601)
  expect rig.waiting_caused() == [30m, 0s, 0s]
  expect rig.screen().contains("30m 00s") and rig.screen().contains("Pace not known")
  expect rig.screen("2o").contains("Latest of 180 exchanges")
  expect rig.screen().contains("On the way to 1850-07-01")
}

// The ocean logs `compute 1853-02-01`, and hangs.
fn hanging(model: Model, lasts: Duration) -> Model {
  date = model.plan.calendar.parse("1853-02-02")
  line = model.played(4).logs[1].find_where(line => line.date == date) else panic("it gets there")
  model.played(4, Hang { component: 1, line, lasts })
}

test "a hang is seen as soon as it would be without the ice sheet, whether that waits or computes" {
  (model, hung_at) = each(
    (from_1850([usual_air, usual_ocean], :months(12)), 22_380),
    (with_ice_sheet(), 22_380),
    (with_ice_sheet(9000), 27_780),
  )
  hung = hanging(model, 24h)
  var rig = Rig.yearly(hung, hung_at + 140)
  expect rig.screen().contains("1854-01-01 IN TIME")
  for seconds in [141, 200, 3600] {
    rig.now = at(hung_at + seconds)
    screen = rig.screen("s")
    expect screen.contains("STALLED progress is {duration(1s * (seconds - 20))} overdue")
    expect screen.contains("the others are stuck waiting for ocean\n")
    expect screen.contains("Stop at no date to recommend") and screen.contains("Not saved")
  }
}

test "a delay between the ice sheet's exchanges puts the predictions back" {
  var rig = Rig.yearly(hanging(with_ice_sheet(), 3610s), 28_380)
  rig.expect_stop("1855-01-01", 39_900)
}

test "a healthy run isn't stalled, even while it waits for a slow ice sheet" {
  (computing, now, date, finishes) =
    each((5, 22_380, "1856-01-01", 43_560), (9000, 26_900, "1854-01-01", 36_240))
  var rig = Rig.yearly(with_ice_sheet(computing).played(4), now)
  rig.expect_stop(date, finishes)
}

test "a hang is seen before the ice sheet's pace is known, but waiting for it isn't one" {
  model = with_ice_sheet(each(5, 9000))
  var healthy = Rig.yearly(model.played(2), 7199 + each(0, 1000))
  expect healthy.screen().contains("Next restart not known until the pace is")

  // These are the ocean's `wait 1850-02-21`, and the line with which it leaves that exchange.
  (line, is_named) = each((100, true), (101, false))
  var rig = Rig.yearly(model.played(1, Hang { component: 1, line, lasts: 24h }), 1200)
  expect rig.screen().contains("STALLED")
  expect rig.screen().contains("waiting for ocean\n") == is_named
}

test "a delay puts the predictions back only by what a slow ice sheet doesn't leave room for" {
  // The others wait 30 minutes a year for it, and 1854-01-01 would be complete at 36,240 s.
  (lasts, date, finishes) = each((1010s, "1854-01-01", 36_240), (3610s, "1854-01-01", 38_040))
  var rig = Rig.yearly(hanging(with_ice_sheet(9000), lasts), 33_000)
  rig.expect_stop(date, finishes)
}

test "the predictions go back as soon as the ocean is late, and stay there once it carries on" {
  model = hanging(with_ice_sheet(), 3610s)
  (now, finishes) = each((22_400, 43_560), (22_450, 43_610), (26_000, 39_900), (26_005, 39_900))
  var rig = Rig.yearly(model, now)
  rig.expect_stop(if now < 26_000 { "1856-01-01" } else { "1855-01-01" }, finishes)
}

test "a delay counts even before the exchange that it holds up has been left" {
  var model = with_ice_sheet()
  for edit component in model.components { component.transfer = 2 }

  // A year takes 7,980 s. The ocean arrives at 28,220 s, an hour late, and leaves 2 s later.
  var rig = Rig.yearly(hanging(model, 3610s), 28_221)
  rig.expect_stop("1855-01-01", 43_500)
}

// The atmosphere computes for 1.3 s a day and the ocean for 0.7 s, and both save for 6 s.
fn fast_run() -> Model {
  components: List<Component> = [13, 7].map(step => Component { step, save: 60, saves: :after })
  from_1850(components, tick: 100ms).played(81)
}

const seconds_warning = "Times are in whole seconds, but the logs need fractions of a second"

test "the board warns when whole seconds are too coarse for a fast run" {
  var rig = Rig.watching(fast_run().in_whole_seconds(), each(3612, 3614, 3615), RunJson {
    booking_ends: 86_400,
  })

  expect rig.all_turns().contains(seconds_warning)
}

test "there's no warning of whole seconds if the logs have fractions, or the run is slow enough" {
  (model, now, booking_ends, date, finishes) = each(
    (fast_run(), 3612, 86_400, "2009-06-01", 86_085),
    (from_1850([usual_air, usual_ocean]).played(4), 2180, 30_500, "1853-10-01", 29_700),
  )
  var rig = Rig.watching(model, now, RunJson { booking_ends })
  expect not rig.all_turns().contains("whole seconds")
  rig.expect_stop(date, finishes)
}

type Hours = Int where 1 <= it <= 48

test "with whole seconds, my stop date is complete within the margin of its time, or I'm warned" (
  drawn: (Drawn, Drawn),
  extra_save: Seconds?,
  look: u8,
  hours: Hours,
) {
  var components: List<Component> = [drawn.0, drawn.1].map(own => Component {
    step: own.step,
    save: own.save,
    saves: own.saves,
    days_per_step: own.days_per_step,
    transfer: own.transfer + 1,
  })

  if extra_save is some(ticks) { components[0] = saving_on(components[0], [7, 19], ticks) }
  model = from_1850(components, tick: 130ms).played(12)
  (first, second) = (model.complete[0], model.complete[1])
  month = second.finished - first.finished
  now = (second.finished + month * Int(look) / 64 - at(0)).seconds() + 5

  var rig =
    Rig.watching(model.in_whole_seconds(), now, RunJson { booking_ends: now + 3600 * hours })
  told = stop.recommend(rig.run(), rig.now) else panic("there's no date")
  real = first.finished + month * ((told.date - first.date) / day(30))
  expect -5m <= real - told.finished <= 5m or rig.all_turns().contains(seconds_warning)
}

test "a line with a far-future date is skipped with a warning, and doesn't stop a healthy run" {
  model = from_1850([usual_air, usual_ocean]).played(4)
  var rig = Rig.watching(model, 2180)
  log = model.log_at(1, at(2180))
  Fs.write_file(
    "run/ocean.log",
    log + "{at(2180)} {each("saved 999999-01-01", "wait 2850-04-12")}\n",
  )
  rig.refresh()
  expect rig.stop_row() == "Stop at 1853-10-01 (margin 5m 00s)"
  screens = rig.all_turns()
  expect screens.contains("ocean.log:{log.lines().size + 1}: the date jumped by over 100 years")
  expect not screens.contains("wasn't saved")
}
