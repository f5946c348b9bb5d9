// A Session runs the view with no terminal.
import io
import system { FakeDisk }
import ./entry { Entry, Event }
import ./pretend { Component, Hang, Model, SaveTiming, SecondExchange }
import ./samples { RunJson, at, coupled_run, day, log_text, ocean_and_ice, steady_logs }
import ./screens/runs {
  evenly_matched, from_1850, lines_until, quick_ocean, saving_on, uneven, usual_air, usual_ocean,
}
import ./screens/warnings { clocks_warning }

with Fs, Disk, FileInfo, FileControl = FakeDisk.new()

pub const down = "\x1b[B"

pub type Rig { board: Board, pub session: ui.Session, pub now: Moment }

pub fn write_config(described: RunJson) { Fs.write_file("run/run.json", described.text()) }

// Writes the scripts as the logs of `ocean_and_ice`.
pub fn write_logs(logs: [Text]) {
  Fs.write_file("run/ocean.log", log_text(logs[0]))
  Fs.write_file("run/ice.log", log_text(logs[1]))
}

pub fn write_stop(date: Str) {
  Fs.write_file(
    "run/stop.json",
    """
      \{"stop_date": "{date}", "calendar": "360_day", "is_complete": false,
      "save_finishes": "{at(0)}", "booking_ends": "{at(0)}", "recommended_at": "{at(0)}"}
      """,
  )
}

// Opens the folder as it stands.
pub fn Rig.open(now: Moment) -> Rig {
  Rig { board: Board.new(Folder.open("run")), session: ui.Session.new((80, 24)), now }
}

// Watches scripts for `ocean_and_ice`. The times are in seconds.
pub fn Rig.new(logs: [Text], now: Int, booking_ends: Int = 1000) -> Rig {
  write_config(RunJson { ..ocean_and_ice, booking_ends })
  write_logs(logs)
  Rig.open(at(now))
}

// The logs hold what the model has written by this second.
pub fn Rig.watching(model: Model, now: Int, described: RunJson = RunJson {}) -> Rig {
  write_config(described)
  for index, name in described.components {
    Fs.write_file("run/{name}.log", model.log_at(index, at(now)))
  }

  Rig.open(at(now))
}

// The first component has just written its last line, and the booking has 8 hours left.
pub fn Rig.reading(model: Model, logs: [List<Entry>], described: RunJson = RunJson {}) -> Rig {
  now = logs[0][logs[0].size - 1].time
  write_config(RunJson { ..described, booking_ends: (now + 8h).seconds() })
  for index, name in described.components {
    Fs.write_file("run/{name}.log", model.text(logs[index]))
  }

  Rig.open(now)
}

pub fn Rig.run(self) -> read Run { @board.folder.run }

// Reads the folder again at once.
pub fn Rig.refresh(edit self) { @board.folder.refresh() }

// Waits until the next screen will read the folder again.
pub fn Rig.poll(edit self) { @session.advance(poll_interval) }

pub fn Rig.outlast_notice(edit self) { @session.advance(notice_time) }

pub fn Rig.choose_trial(edit self, component: Size, percent: Percent) {
  @board.trial = Trial { component, percent }
}

// Types the keys and returns the screen, with each run of spaces as one.
pub fn Rig.screen(edit self, keys: Str = "") -> Text {
  @session.send_keys(keys)
  frame =
    @session.render((edit provider) => with ui.View = edit provider { show(edit @board, @now) })
  frame.text().lines().map(line => line.words().list().join(" ")).join("\n")
}

pub fn first_screen(logs: [Text], now: Int, booking_ends: Int = 1000, keys: Str = "") -> Text {
  var rig = Rig.new(logs, now, booking_ends)
  rig.screen(keys)
}

// Enough screens for each warning to have had its turn.
pub fn Rig.all_turns(edit self) -> Text {
  var screens = ""
  for _ in 0..4 {
    screens += @screen() + "\n"
    @session.advance(3s)
  }

  screens
}

// The "Stop at" row.
pub fn Rig.stop_row(edit self, keys: Str = "") -> Text { @screen(keys).lines()[6] }

// Checks the summary, and what `s` then saves.
pub fn Rig.expect_stop(edit self, date: Str, finishes: Int) {
  expect @screen("s").contains("Stop at {date} (margin 5m 00s) saved: {date} on track")
  saved = Fs.files["run/stop.json"]
  expect saved.contains(`"stop_date": "` + date)
  expect saved.contains(`"save_finishes": "` + "{at(finishes)}")
}

// The waiting that each component has caused in this job.
pub fn Rig.waiting_caused(self) -> List<Duration> { @run().history.blame.map(one => one.waiting) }

type Choices = List<u8> where it.size <= 30

test "any keys work on a screen of any size, at any stage of a run" (
  choices: Choices,
  columns: u8,
  rows: u8,
  now: u8,
) {
  var rig = Rig.new(steady_logs(1 + now % 7), now, 250)
  rig.session.resize((columns % 100, rows % 40))
  _ = rig.screen()
  for choice in choices {
    events = rig.session.active_events()
    rig.session.send_event(events[choice % events.size])
    _ = rig.screen()
    expect 5 <= rig.board.trial.percent <= 95
  }
}

// Who writes it (none is both), the seconds and the days since their last line, and the event, or
// none for a line that can't be read.
data OddLine { is_ice: Bool?, seconds: Jump, days: Jump, event: Event? }

type Jump = Int where -1 <= it <= 3
type OddLines = List<OddLine> where it.size <= 40

test "every page can be drawn, whatever the logs go on to say" (days: Jump, lines: OddLines) {
  begun = 5 + 2 * days
  var logs = steady_logs(begun).map(script => log_text(script))
  var latest = List.filled(2, (10 * begun + 30 * (begun / 5), begun))
  for line in lines {
    for component in 0..2 {
      if line.is_ice == (component == 0) { continue }
      (second, date) = latest[component]
      latest[component] = (second + line.seconds, max(date + line.days, 0))
      logs[component] += match line.event {
        some(event) => log_text("{latest[component].0} {event.name} {latest[component].1}")
        none => "oops\n"
      }
    }
  }

  var rig = Rig.new(["", ""], latest[0].0)
  if each(false, true) {
    write_config(RunJson { ..ocean_and_ice, runs_after: `{"ocean": ["ice"]}` })
  }

  Fs.write_file("run/ocean.log", logs[0])
  Fs.write_file("run/ice.log", logs[1])
  rig.refresh()
  for keys in ["s", "2", "o", "3", "4", down] { expect rig.screen(keys).contains("Stop at") }
}

// A run from 1850-01-01 whose components may take turns, and its `runs_after`.
type Layout { components: List<Component>, runs_after: Text = `{"atmosphere": ["ice"]}` }

const layout_names = ["atmosphere", "ocean", "ice", "land"]

// Ice computes for 15 s a day, the atmosphere for 5 s after it, and the ocean beside them.
fn Layout.usual(ocean: Int = 10, save: Int = 60, saves: SaveTiming = :before) -> Layout {
  Layout {
    components: [
      Component { step: 5, save, saves, startup: 1, runs_after: [2] },
      Component { step: ocean, save, saves, startup: 1 },
      Component { step: 15, save, saves, startup: 1 },
    ],
  }
}

fn Layout.model(self) -> Model { from_1850(@components).played(6) }

fn Layout.described(self, booking_ends: Int = 30_500) -> RunJson {
  names: List<Text> = layout_names[..@components.size].map(name => "{name}")
  RunJson { components: names, runs_after: @runs_after, booking_ends }
}

// The last of them has just left the exchange that ends this many days.
fn Layout.after_days(self, days: Int, booking_ends: Int = 30_500) -> Rig {
  model = @model()
  @seen_at((model.exchange_after(model.plan.start + day(days - 1)) - at(0)).seconds(), booking_ends)
}

fn Layout.seen_at(self, now: Int, booking_ends: Int = 30_500) -> Rig {
  Rig.watching(@model(), now, @described(booking_ends))
}

fn Rig.waiting_listed(self) -> List<Duration> {
  @run().history.exchanges.map(exchange => exchange.total_waiting())
}

test "a wait for a turn is listed at the exchange that its step leads to, and stays in the bars" {
  var rig = Layout.usual().after_days(10)
  expect rig.waiting_listed() == [15s] + List.filled(9, 30s)
  expect rig.run().timelines[0].totals.waiting == 150s
  screen = rig.screen("2")
  expect screen.contains("Slowest of 10 exchanges") and screen.contains("On the way to 1850-01-03")
  details = screen.lines().filter(line => line.contains(" 0s "))
  expect details[0].starts_with("│ atmosphere") and details[0].contains("5.0s 15s 0s last")
  expect details[2].starts_with("│ ice") and details[2].contains("15s 5.0s 0s 5.0s early")
}

test "those that take turns share the blame by how long each took" {
  var rig = Layout.usual().after_days(10)
  screen = rig.screen()
  expect screen.contains("Pace 12.00") and screen.contains("3m 33s") and screen.contains("1m 11s")
  expect screen.contains("Bottleneck ice kept others waiting at 10 of the last 10 exchanges")
  expect rig.waiting_caused() == [71_250ms, 0s, 213_750ms]
  expect rig.screen("2o").contains("1850-01-11 1970-01-01 00:03:21 30s ice computing")
  expect rig.screen(down.repeat(9)).contains("1850-01-02 1970-01-01 00:00:21 15s ice computing")
  history = rig.run().history.exchanges
  for position in 0..10 {
    expect exchanges.cause_of(history, position) == :late(2, :computing)
  }
}

test "a wait for a turn that held nothing up is blamed on nobody" {
  var rig = Layout.usual(ocean: 21).after_days(10)
  expect rig.screen().contains("Pace 11.43") and rig.waiting_caused() == [0s, 70s, 0s]
  expect rig.screen("2").contains("22s ocean computing")
}

// Land takes 12 s, and the atmosphere runs after it too.
fn Layout.with_land() -> Layout {
  var layout = Layout { ..Layout.usual(), runs_after: `{"atmosphere": ["land", "ice"]}` }
  layout.components.push(Component { step: 12, save: 60, saves: :before, startup: 1 })
  layout.components[0].runs_after = [3, 2]
  layout
}

test "of those that a follower runs after, only the last to arrive is in its chain" {
  expect Layout.with_land().after_days(10).waiting_caused() == [91_250ms, 0s, 273_750ms, 0s]
}

// Ice takes 10 s, then the atmosphere 5 s and the ocean 25 s, and the transfer 2 s.
fn Layout.one_by_one() -> Layout {
  var layout = Layout.usual(ocean: 25)
  layout.components[1].runs_after = [0]
  layout.components[2] = Component { ..layout.components[2], step: 10, transfer: 2 }
  Layout { ..layout, runs_after: `{"atmosphere": ["ice"], "ocean": ["atmosphere"]}` }
}

test "a chain goes all the way back, and the transfer is nobody's fault" {
  var rig = Layout.one_by_one().after_days(10)
  expect rig.screen().contains("Pace 5.71")
  expect rig.waiting_caused() == [96_875ms, 484_375ms, 193_750ms]
  expect rig.screen("2").contains("1850-01-03 1970-01-01 00:01:23 1m 26s ocean computing")
}

test "an order takes effect for past exchanges when it's added while the board is open" {
  var rig = Layout { ..Layout.usual(), runs_after: each(`{}`, `{"atmosphere": []}`) }.after_days(10)
  expect rig.screen().contains("Bottleneck atmosphere kept")
  write_config(Layout.usual().described())
  rig.poll()
  expect rig.screen().contains("Bottleneck ice kept others waiting at 10 of the last 10 exchanges")
}

test "a follower is waiting for its turn while it's at an exchange that one in its list has left" {
  var rig = Layout.usual().seen_at(211)
  expect rig.screen().contains("atmosphere 1850-01-11 waiting for its turn for 10s")
  expect rig.screen().contains("ocean 1850-01-12 waiting for 0s")

  // The atmosphere arrived at 21 s, and the others leave at 22 s.
  (now, doing) = each((21, "waiting for 0s"), (23, "waiting for its turn for 1.0s"))
  rig = Layout.usual(ocean: 21).seen_at(now)
  expect rig.screen().contains("atmosphere 1850-01-02 {doing}")

  // The ocean runs after the atmosphere, which has yet to leave.
  rig = Layout.one_by_one().seen_at(45)
  expect rig.screen().contains("ocean 1850-01-02 waiting for 4.0s")
}

test "components that really run side by side are treated so, and the board warns of the order" {
  var layout = Layout.usual()
  layout.components[0].runs_after = []
  var rig = layout.after_days(10)
  screens = rig.all_turns()
  expect screens.contains("Pace 16.00") and rig.waiting_caused() == [0s, 0s, 150s]
  expect screens.contains("] runs_after: atmosphere ran after ice at only 0 of its last 10 steps")
}

test "the warning about an order comes only once it counts at fewer than half of the steps" {
  var layout = Layout.usual()
  var model = from_1850(layout.components.map(own => Component { ..own, save: 0 }), :days(1))
  model.play(5)
  model.components[0].runs_after = []
  (days, warns) = each((5, false), (6, true))
  model.play(days)
  model.stop()
  write_config(layout.described())
  for index in 0..3 {
    Fs.write_file("run/{layout_names[index]}.log", model.text(model.logs[index]))
  }

  expect Rig.open(at(0)).run().doubtful_orders().size == if warns { 1 } else { 0 }
}

test "a run that takes its turns raises no warning of its order or of clocks" {
  layout = each(
    Layout.usual(),
    Layout.usual(ocean: 21),
    Layout.usual(saves: :after),
    Layout.with_land(),
    Layout.one_by_one(),
  )
  var rig = layout.after_days(each(10, 100))
  screens = rig.all_turns()
  expect not screens.contains("runs_after") and not screens.contains(clocks_warning)
}

fn Layout.preview(self, component: Size, percent: Int = 20) -> Text {
  var rig = @after_days(10)
  rig.choose_trial(component, percent)
  rig.screen("4")
}

test "a quicker component lets those after it begin sooner" {
  (component, percent, pace, bottleneck) = each(
    (2, 20, "14.12", "ice"),
    (2, 80, "24.00", "ocean"),
    (0, 20, "12.63", "ice"),
    (1, 20, "12.00", "ice"),
  )
  screen = Layout.usual().preview(component, percent)
  expect screen.contains("Years per day 12.00 {pace}")
    and screen.contains("Bottleneck ice {bottleneck}")
}

test "a quicker chain gains nothing beside a slower component" {
  layout = Layout.usual(ocean: 21)
  expect layout.preview(2).contains("Years per day 11.43 11.43")
    and layout.preview(2).contains("No gain")
  screen = layout.preview(1)
  expect screen.contains("Years per day 11.43 12.00") and screen.contains("Bottleneck ocean ice")
}

test "a follower begins sooner only until another in its list is the last to arrive" {
  screen = Layout.with_land().preview(2, 50)
  expect screen.contains("Years per day 12.00 14.12") and screen.contains("Bottleneck ice land")
  expect Layout.with_land().preview(3).contains("Years per day 12.00 12.00")
}

test "the pace leaves out all of the saves that come in turns" {
  var rig = Layout.usual(saves: each(:before, :after)).after_days(100)
  expect rig.screen().contains("Pace 12.00")
}

test "saves that come in turns add up, and the dates keep still all through the next restart" {
  (saves, later) = each((SaveTiming.before, 0), (SaveTiming.after, 15))
  layout = Layout.usual(saves: saves)
  var rig = layout.after_days(100)
  expect rig.screen().contains("Final restart 1853-07-01 should be the last")
  rig.expect_stop("1853-06-01", 29_521 + later)

  // The next restart's exchange is met at 2,881 s if they save before it, and else 120 s sooner.
  model = layout.model()
  for now in 2700..2960 by 5 {
    for index in 0..3 {
      Fs.write_file("run/{layout_names[index]}.log", model.log_at(index, at(now)))
    }

    rig.refresh()
    current = rig.run()
    expect current.last_restart_by(at(30_500), at(now))?.finished == at(30_241 + later)
    expect stop.recommend(current, at(now))?.finished == at(29_521 + later)
  }
}

test "the first to save in turn is the cause of a restart's wait" {
  var rig = Layout.usual().after_days(100)
  expect rig.screen("2").contains("1850-02-01 1970-01-01 00:12:01 3m 30s ice saving")
}

test "saves in turns add up even before a restart has been timed in full" {
  var rig = Layout.usual().seen_at(730)
  expect rig.screen().contains("No restart has been timed in full yet")
  rig.expect_stop("1853-06-01", 29_521)
}

test "a late turn puts the predictions back only as the exchange that it leads to is late" {
  // Nothing is logged after 211 s, and the next exchange is due at 221 s.
  var rig = Layout.usual().seen_at(211)
  (now, overdue) = each((221, 0s), (230, 9s))
  expect rig.run().forecast?.overdue(at(now)) == overdue
}

test "a restart is passed over if a lost line hides a turn in its steps" {
  var rig = Layout.usual().after_days(100)
  name = each("atmosphere", "ice")
  log = io.read_text("run/{name}.log")
  lost = log.lines().first_where(line => line.ends_with("wait 1850-03-30")) else panic("it's there")
  Fs.write_file("run/{name}.log", log.replace(lost, each("torn", "", lost + "\ntorn")))
  expect Rig.open(rig.now).run().forecast?.cost == rig.run().forecast?.cost
}

test "a preview brings forward a save that waits for the quicker component's turn to end" {
  // Ice would gain 3 s on each of 20 days, and on the day after if the saves come then.
  (saves, finishes) = each((SaveTiming.before, 2881 - 60), (SaveTiming.after, 2896 - 63))
  for (booking_ends, final) in [(finishes, "1850-05-01"), (finishes - 1, "1850-04-01")] {
    var rig = Layout.usual(saves: saves).seen_at(2361, booking_ends)
    expect rig.screen("4").contains("If ice computed in 20% less time")
    expect rig.screen().contains("Final restart 1850-04-01 {final}")
  }
}

// It exchanges only on each 1 January, when there's a restart.
fn with_ice_sheet(computing: Int = 5) -> Model {
  ice_sheet = Component { step: computing, save: 60, saves: :after, days_per_step: 360 }
  from_1850([usual_air, usual_ocean, ice_sheet], :months(12))
}

// The model may have the ice sheet or not.
fn Rig.yearly(model: Model, now: Int, booking_ends: Int = 44_500) -> Rig {
  names: List<Text> = ["atmosphere", "ocean", "icesheet"]
  components = copy names[..model.components.size]
  Rig.watching(model, now, RunJson { components, restart_every: "1 year", booking_ends })
}

test "exchanges are listed and blamed while an ice sheet waits for next January" {
  var rig = Rig.yearly(with_ice_sheet().played(1), 3601)
  expect rig.waiting_caused() == [30m, 0s, 0s]
  expect rig.screen().contains("30m 00s") and rig.screen().contains("Pace not known")
  expect rig.screen("2o").contains("Latest of 180 exchanges")
  expect rig.screen().contains("On the way to 1850-07-01")
}

// The ocean logs `compute 1853-02-01`, and hangs.
fn hanging(model: Model, lasts: Duration) -> Model {
  date = model.plan.calendar.parse("1853-02-02")
  line = model.played(4).logs[1].find_where(line => line.date == date) else panic("it gets there")
  model.played(4, Hang { component: 1, line, lasts })
}

test "a hang is seen as soon as it would be without the ice sheet, whether that waits or computes" {
  (model, hung_at) = each(
    (from_1850([usual_air, usual_ocean], :months(12)), 22_380),
    (with_ice_sheet(), 22_380),
    (with_ice_sheet(9000), 27_780),
  )
  hung = hanging(model, 24h)
  var rig = Rig.yearly(hung, hung_at + 140)
  expect rig.screen().contains("1854-01-01 IN TIME")
  for seconds in [141, 200, 3600] {
    rig.now = at(hung_at + seconds)
    screen = rig.screen("s")
    expect screen.contains("STALLED progress is {duration(1s * (seconds - 20))} overdue")
    expect screen.contains("the others are stuck waiting for ocean\n")
    expect screen.contains("Stop at no date to recommend") and screen.contains("Not saved")
  }
}

test "a delay between the ice sheet's exchanges puts the predictions back" {
  var rig = Rig.yearly(hanging(with_ice_sheet(), 3610s), 28_380)
  rig.expect_stop("1855-01-01", 39_900)
}

test "a healthy run isn't stalled, even while it waits for a slow ice sheet" {
  (computing, now, date, finishes) =
    each((5, 22_380, "1856-01-01", 43_560), (9000, 26_900, "1854-01-01", 36_240))
  var rig = Rig.yearly(with_ice_sheet(computing).played(4), now)
  rig.expect_stop(date, finishes)
}

test "a hang is seen before the ice sheet's pace is known, but waiting for it isn't one" {
  model = with_ice_sheet(each(5, 9000))
  var healthy = Rig.yearly(model.played(2), 7199 + each(0, 1000))
  expect healthy.screen().contains("Next restart not known until the pace is")

  // These are the ocean's `wait 1850-02-21`, and the line with which it leaves that exchange.
  (line, is_named) = each((100, true), (101, false))
  var rig = Rig.yearly(model.played(1, Hang { component: 1, line, lasts: 24h }), 1200)
  expect rig.screen().contains("STALLED")
  expect rig.screen().contains("waiting for ocean\n") == is_named
}

test "a delay puts the predictions back only by what a slow ice sheet doesn't leave room for" {
  // The others wait 30 minutes a year for it, and 1854-01-01 would be complete at 36,240 s.
  (lasts, date, finishes) = each((1010s, "1854-01-01", 36_240), (3610s, "1854-01-01", 38_040))
  var rig = Rig.yearly(hanging(with_ice_sheet(9000), lasts), 33_000)
  rig.expect_stop(date, finishes)
}

test "the predictions go back as soon as the ocean is late, and stay there once it carries on" {
  model = hanging(with_ice_sheet(), 3610s)
  (now, finishes) = each((22_400, 43_560), (22_450, 43_610), (26_000, 39_900), (26_005, 39_900))
  var rig = Rig.yearly(model, now)
  rig.expect_stop(if now < 26_000 { "1856-01-01" } else { "1855-01-01" }, finishes)
}

test "a delay counts even before the exchange that it holds up has been left" {
  var model = with_ice_sheet()
  for edit component in model.components { component.transfer = 2 }

  // A year takes 7,980 s. The ocean arrives at 28,220 s, an hour late, and leaves 2 s later.
  var rig = Rig.yearly(hanging(model, 3610s), 28_221)
  rig.expect_stop("1855-01-01", 43_500)
}
