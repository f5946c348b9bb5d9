// Components that take turns, as `runs_after` says: their blame, warnings, previews and saves.
import io
import system { FakeDisk }
import ../causes
import ../pretend { Component, Model, SaveTiming }
import ../samples { RunJson, at, day }
import ../stop
import ../view { Rig, clocks_warning, down, write_config }
import ./runs { from_1850 }

with Fs, Disk, FileInfo, FileControl = FakeDisk.new()

// A run from 1850-01-01 whose components may take turns, and its `runs_after`.
type Layout { components: List<Component>, runs_after: Text = `{"atmosphere": ["ice"]}` }

const layout_names = ["atmosphere", "ocean", "ice", "land"]

// Ice computes for 15 s a day, the atmosphere for 5 s after it, and the ocean beside them.
fn Layout.usual(ocean: Int = 10, save: Int = 60, saves: SaveTiming = :before) -> Layout {
  Layout {
    components: [
      Component { step: 5, save, saves, startup: 1, runs_after: [2] },
      Component { step: ocean, save, saves, startup: 1 },
      Component { step: 15, save, saves, startup: 1 },
    ],
  }
}

fn Layout.model(self) -> Model { from_1850(@components).played(6) }

fn Layout.described(self, booking_ends: Int = 30_500) -> RunJson {
  names: List<Text> = layout_names[..@components.size].map(name => "{name}")
  RunJson { components: names, runs_after: @runs_after, booking_ends }
}

// The last of them has just left the exchange that ends this many days.
fn Layout.after_days(self, days: Int, booking_ends: Int = 30_500) -> Rig {
  model = @model()
  @seen_at((model.exchange_after(model.plan.start + day(days - 1)) - at(0)).seconds(), booking_ends)
}

fn Layout.seen_at(self, now: Int, booking_ends: Int = 30_500) -> Rig {
  Rig.watching(@model(), now, @described(booking_ends))
}

fn Rig.waiting_listed(self) -> List<Duration> {
  @run().history.exchanges.map(exchange => exchange.total_waiting())
}

// Land takes 12 s, and the atmosphere runs after it too.
fn Layout.with_land() -> Layout {
  var layout = Layout { ..Layout.usual(), runs_after: `{"atmosphere": ["land", "ice"]}` }
  layout.components.push(Component { step: 12, save: 60, saves: :before, startup: 1 })
  layout.components[0].runs_after = [3, 2]
  layout
}

// Ice takes 10 s, then the atmosphere 5 s and the ocean 25 s, and the transfer 2 s.
fn Layout.one_by_one() -> Layout {
  var layout = Layout.usual(ocean: 25)
  layout.components[1].runs_after = [0]
  layout.components[2] = Component { ..layout.components[2], step: 10, transfer: 2 }
  Layout { ..layout, runs_after: `{"atmosphere": ["ice"], "ocean": ["atmosphere"]}` }
}

fn Layout.preview(self, component: Size, percent: Int = 20) -> Text {
  var rig = @after_days(10)
  rig.choose_trial(component, percent)
  rig.screen("4")
}

test "a wait for a turn is listed at the exchange that its step leads to, and stays in the bars" {
  var rig = Layout.usual().after_days(10)
  expect rig.waiting_listed() == [15s] + List.filled(9, 30s)
  expect rig.run().timelines[0].totals.waiting == 150s
  screen = rig.screen("2")
  expect screen.contains("Slowest of 10 exchanges") and screen.contains("On the way to 1850-01-03")
  details = screen.lines().filter(line => line.contains(" 0s "))
  expect details[0].starts_with("│ atmosphere") and details[0].contains("5.0s 15s 0s last")
  expect details[2].starts_with("│ ice") and details[2].contains("15s 5.0s 0s 5.0s early")
}

test "those that take turns share the blame by how long each took" {
  var rig = Layout.usual().after_days(10)
  screen = rig.screen()
  expect screen.contains("Pace 12.00") and screen.contains("3m 33s") and screen.contains("1m 11s")
  expect screen.contains("Bottleneck ice kept others waiting at 10 of the last 10 exchanges")
  expect rig.waiting_caused() == [71_250ms, 0s, 213_750ms]
  expect rig.screen("2o").contains("1850-01-11 1970-01-01 00:03:21 30s ice computing")
  expect rig.screen(down.repeat(9)).contains("1850-01-02 1970-01-01 00:00:21 15s ice computing")
  history = rig.run().history.exchanges
  for position in 0..10 {
    expect causes.cause_of(history, position) == :late(2, :computing)
  }
}

test "a wait for a turn that held nothing up is blamed on nobody" {
  var rig = Layout.usual(ocean: 21).after_days(10)
  expect rig.screen().contains("Pace 11.43") and rig.waiting_caused() == [0s, 70s, 0s]
  expect rig.screen("2").contains("22s ocean computing")
}

test "of those that a follower runs after, only the last to arrive is in its chain" {
  expect Layout.with_land().after_days(10).waiting_caused() == [91_250ms, 0s, 273_750ms, 0s]
}

test "a chain goes all the way back, and the transfer is nobody's fault" {
  var rig = Layout.one_by_one().after_days(10)
  expect rig.screen().contains("Pace 5.71")
  expect rig.waiting_caused() == [96_875ms, 484_375ms, 193_750ms]
  expect rig.screen("2").contains("1850-01-03 1970-01-01 00:01:23 1m 26s ocean computing")
}

test "an order takes effect for past exchanges when it's added while the board is open" {
  var rig = Layout { ..Layout.usual(), runs_after: each(`{}`, `{"atmosphere": []}`) }.after_days(10)
  expect rig.screen().contains("Bottleneck atmosphere kept")
  write_config(Layout.usual().described())
  rig.poll()
  expect rig.screen().contains("Bottleneck ice kept others waiting at 10 of the last 10 exchanges")
}

test "a follower is waiting for its turn while it's at an exchange that one in its list has left" {
  var rig = Layout.usual().seen_at(211)
  expect rig.screen().contains("atmosphere 1850-01-11 waiting for its turn for 10s")
  expect rig.screen().contains("ocean 1850-01-12 waiting for 0s")

  // The atmosphere arrived at 21 s, and the others leave at 22 s.
  (now, doing) = each((21, "waiting for 0s"), (23, "waiting for its turn for 1.0s"))
  rig = Layout.usual(ocean: 21).seen_at(now)
  expect rig.screen().contains("atmosphere 1850-01-02 {doing}")

  // The ocean runs after the atmosphere, which has yet to leave.
  rig = Layout.one_by_one().seen_at(45)
  expect rig.screen().contains("ocean 1850-01-02 waiting for 4.0s")
}

test "components that really run side by side are treated so, and the board warns of the order" {
  var layout = Layout.usual()
  layout.components[0].runs_after = []
  var rig = layout.after_days(10)
  screens = rig.all_turns()
  expect screens.contains("Pace 16.00") and rig.waiting_caused() == [0s, 0s, 150s]
  expect screens.contains("] runs_after: atmosphere ran after ice at only 0 of its last 10 steps")
}

test "the warning about an order comes only once it counts at fewer than half of the steps" {
  var layout = Layout.usual()
  var model = from_1850(layout.components.map(own => Component { ..own, save: 0 }), :days(1))
  model.play(5)
  model.components[0].runs_after = []
  (days, warns) = each((5, false), (6, true))
  model.play(days)
  model.stop()
  write_config(layout.described())
  for index in 0..3 {
    Fs.write_file("run/{layout_names[index]}.log", model.text(model.logs[index]))
  }

  expect Rig.open(at(0)).run().doubtful_orders().size == if warns { 1 } else { 0 }
}

test "a run that takes its turns raises no warning of its order or of clocks" {
  layout = each(
    Layout.usual(),
    Layout.usual(ocean: 21),
    Layout.usual(saves: :after),
    Layout.with_land(),
    Layout.one_by_one(),
  )
  var rig = layout.after_days(each(10, 100))
  screens = rig.all_turns()
  expect not screens.contains("runs_after") and not screens.contains(clocks_warning)
}

test "a quicker component lets those after it begin sooner" {
  (component, percent, pace, bottleneck) = each(
    (2, 20, "14.12", "ice"),
    (2, 80, "24.00", "ocean"),
    (0, 20, "12.63", "ice"),
    (1, 20, "12.00", "ice"),
  )
  screen = Layout.usual().preview(component, percent)
  expect screen.contains("Years per day 12.00 {pace}")
    and screen.contains("Bottleneck ice {bottleneck}")
}

test "a quicker chain gains nothing beside a slower component" {
  layout = Layout.usual(ocean: 21)
  expect layout.preview(2).contains("Years per day 11.43 11.43")
    and layout.preview(2).contains("No gain")
  screen = layout.preview(1)
  expect screen.contains("Years per day 11.43 12.00") and screen.contains("Bottleneck ocean ice")
}

test "a follower begins sooner only until another in its list is the last to arrive" {
  screen = Layout.with_land().preview(2, 50)
  expect screen.contains("Years per day 12.00 14.12") and screen.contains("Bottleneck ice land")
  expect Layout.with_land().preview(3).contains("Years per day 12.00 12.00")
}

test "the pace leaves out all of the saves that come in turns" {
  var rig = Layout.usual(saves: each(:before, :after)).after_days(100)
  expect rig.screen().contains("Pace 12.00")
}

test "saves that come in turns add up, and the dates keep still all through the next restart" {
  (saves, later) = each((SaveTiming.before, 0), (SaveTiming.after, 15))
  layout = Layout.usual(saves: saves)
  var rig = layout.after_days(100)
  expect rig.screen().contains("Final restart 1853-07-01 should be the last")
  rig.expect_stop("1853-06-01", 29_521 + later)

  // The next restart's exchange is met at 2,881 s if they save before it, and else 120 s sooner.
  model = layout.model()
  for now in 2700..2960 by 5 {
    for index in 0..3 {
      Fs.write_file("run/{layout_names[index]}.log", model.log_at(index, at(now)))
    }

    rig.refresh()
    current = rig.run()
    expect current.last_restart_by(at(30_500), at(now))?.finished == at(30_241 + later)
    expect stop.recommend(current, at(now))?.finished == at(29_521 + later)
  }
}

test "the first to save in turn is the cause of a restart's wait" {
  var rig = Layout.usual().after_days(100)
  expect rig.screen("2").contains("1850-02-01 1970-01-01 00:12:01 3m 30s ice saving")
}

test "saves in turns add up even before a restart has been timed in full" {
  var rig = Layout.usual().seen_at(730)
  expect rig.screen().contains("No restart has been timed in full yet")
  rig.expect_stop("1853-06-01", 29_521)
}

test "a late turn puts the predictions back only as the exchange that it leads to is late" {
  // Nothing is logged after 211 s, and the next exchange is due at 221 s.
  var rig = Layout.usual().seen_at(211)
  (now, overdue) = each((221, 0s), (230, 9s))
  expect rig.run().forecast?.due().overdue(at(now)) == overdue
}

test "a restart is passed over if a lost line hides a turn in its steps" {
  var rig = Layout.usual().after_days(100)
  name = each("atmosphere", "ice")
  log = io.read_text("run/{name}.log")
  lost = log.lines().first_where(line => line.ends_with("wait 1850-03-30")) else panic("it's there")
  Fs.write_file("run/{name}.log", log.replace(lost, each("torn", "", lost + "\ntorn")))
  expect Rig.open(rig.now).run().forecast?.cost == rig.run().forecast?.cost
}

test "a preview brings forward a save that waits for the quicker component's turn to end" {
  // Ice would gain 3 s on each of 20 days, and on the day after if the saves come then.
  (saves, finishes) = each((SaveTiming.before, 2881 - 60), (SaveTiming.after, 2896 - 63))
  for (booking_ends, final) in [(finishes, "1850-05-01"), (finishes - 1, "1850-04-01")] {
    var rig = Layout.usual(saves: saves).seen_at(2361, booking_ends)
    expect rig.screen("4").contains("If ice computed in 20% less time")
    expect rig.screen().contains("Final restart 1850-04-01 {final}")
  }
}
