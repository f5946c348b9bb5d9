// The warnings at the bottom of the screen. Those of an order and of `stop_every` are tested in
// turns.tests and stop_every.tests.
import system { FakeDisk }
import ../entry { Entry }
import ../pretend { Component, Model, SaveTiming }
import ../samples { RunJson, at, day, steady_logs }
import ../stop
import ../timeline { Times }
import ../view { Rig, clocks_warning, first_screen }
import ../wording { duration }
import ./runs { evenly_matched, from_1850, lines_until, saving_on, uneven, usual_run }

with Fs, Disk, FileInfo, FileControl = FakeDisk.new()

const seconds_warning = "Times are in whole seconds, but the logs need fractions of a second"

type Seconds = Int where 1 <= it <= 20
type Days = Int where 1 <= it <= 3
type Transfer = Int where 0 <= it <= 4
type Skew = Int where -20 <= it <= 20
type Hours = Int where 1 <= it <= 48

data Drawn {
  step: Seconds,
  save: Seconds,
  saves: SaveTiming,
  days_per_step: Days,
  transfer: Transfer,
}

fn Drawn.component(self) -> Component {
  Component {
    step: @step,
    save: @save,
    saves: @saves,
    days_per_step: @days_per_step,
    transfer: @transfer,
  }
}

// The first `count` lines, or all, are written by a clock that's this far ahead.
fn skewed(log: [Entry], ahead: Duration, count: Size? = none) -> List<Entry> {
  end = count else log.size
  log[..end].map(line => Entry { ..line, time: line.time + ahead }) + log[end..]
}

// When it arrived at each exchange and left it, by the date and how many came before on that date.
fn visits(log: [Entry]) -> Map<(Int, Int), (Moment, Moment)> {
  var found = Map<(Int, Int), (Moment, Moment)>()
  for index, line in log[..log.size - 1] {
    if line.event is not :wait { continue }
    before = log[..index].count(earlier => earlier.event is :wait and earlier.date == line.date)
    found[(line.date, before)] = (line.time, log[index + 1].time)
  }

  found
}

// The atmosphere computes for 1.3 s a day and the ocean for 0.7 s, and both save for 6 s.
fn fast_run() -> Model {
  components: List<Component> = [13, 7].map(step => Component { step, save: 60, saves: :after })
  from_1850(components, tick: 100ms).played(81)
}

test "warnings take turns, for 3 s each, and then the first comes again" {
  model = usual_run()
  var rig = Rig.watching(model, 2180)
  (air_wait, ocean_wait) = ("{at(20)} wait 1850-01-02\n", "{at(10)} wait 1850-01-02\n")
  Fs.write_file(
    "run/atmosphere.log",
    model.log_at(0, rig.now).replace(air_wait, "oops\n" + air_wait),
  )
  Fs.write_file(
    "run/ocean.log",
    model.log_at(1, rig.now).replace(ocean_wait, "").replace("{at(1980)} saved 1850-04-01\n", ""),
  )
  rig.refresh()

  turns = [
    "[1/3] atmosphere.log:3: expected a time",
    "[2/3] ocean.log:3: a line is missing before this one",
    "[3/3] The restart at 1850-04-01 wasn't saved by ocean",
  ]
  for turn in 0..4 {
    for shown_for in [2999ms, 1ms] {
      expect rig.screen().lines()[22].starts_with(turns[turn % 3])
      rig.session.advance(shown_for)
    }
  }
}

test "a wait whose line is missing isn't charged as computing, and the board says where" {
  model = uneven()
  var logs = lines_until(model, 10)
  _ = logs[1].remove(10)
  var rig = Rig.reading(model, logs)
  ocean = rig.run().timelines[1].totals
  expect ocean == Times { computing: 90s, waiting: 80s, other: 21s }
  screens = rig.all_turns()
  expect screens.contains("47% 42% 0%") and screens.contains("Pace 12.00")
  expect screens.contains("ocean.log:11: a line is missing") and not screens.contains("skipped")
}

test "no line is said to be missing from a whole log, even if it repeats a compute" {
  model = uneven()
  var logs = lines_until(model, 10)
  if each(false, true) {
    logs[1].insert(10, Entry { ..logs[1][9], time: logs[1][9].time + 3s })
  }

  var rig = Rig.reading(model, logs)
  screens = rig.all_turns()
  expect screens.contains("52% 47% 0%") and not screens.contains("missing")
}

test "a line with a far-future date is skipped with a warning, and doesn't stop a healthy run" {
  model = usual_run()
  var rig = Rig.watching(model, 2180)
  log = model.log_at(1, at(2180))
  Fs.write_file(
    "run/ocean.log",
    log + "{at(2180)} {each("saved 999999-01-01", "wait 2850-04-12")}\n",
  )
  rig.refresh()
  expect rig.stop_row() == "Stop at 1853-10-01 (margin 5m 00s)"
  screens = rig.all_turns()
  expect screens.contains("ocean.log:{log.lines().size + 1}: the date jumped by over 100 years")
  expect not screens.contains("wasn't saved")
}

test "the board warns when one component left an exchange before another arrived" {
  (ahead, gap, blamed) = each(
    (15s, "atmosphere left 4.0s before ocean", "ocean"),
    (-15s, "ocean left 14s before atmosphere", "atmosphere"),
  )
  model = uneven(transfer: 1)
  logs = lines_until(model, 10)
  var rig = Rig.reading(model, [logs[0], skewed(logs[1], ahead)])
  screens = rig.all_turns()
  expect screens.contains("{gap} {clocks_warning}")
  expect screens.contains("Pace 11.43") and screens.contains("Bottleneck {blamed} kept")
}

test "a gap of exactly a second isn't warned of" {
  (ahead, warns) = each((-2s, false), (-2001ms, true))
  model = uneven(transfer: 1)
  logs = lines_until(model, 10)
  var rig = Rig.reading(model, [logs[0], skewed(logs[1], ahead)])
  expect rig.all_turns().contains(clocks_warning) == warns
}

test "the warning about clocks goes once the bottleneck no longer goes by those exchanges" {
  (days, warns) = each((10, true), (70, false))
  model = uneven(transfer: 1)
  logs = lines_until(model, days)

  // The eighth line leaves the exchange for 1850-01-04.
  var rig = Rig.reading(model, [logs[0], skewed(logs[1], -15s, count: 8)])
  expect rig.all_turns().contains(clocks_warning) == warns
}

test "whatever the run and its clocks, the board warns of just the gap that the logs show" (
  drawn: (Drawn, Drawn),
  meets_twice: Bool,
  skew: Skew,
) {
  components = [drawn.0, drawn.1].map(own => own.component())
  model = from_1850(components, :days(6), if meets_twice { :on_every_date } else { :on_no_date })
    .played(3)
  whole = lines_until(model, 18)
  logs = [whole[0], skewed(whole[1], 1s * skew)]

  // Only the one whose clock is behind can seem to leave early.
  (behind, ahead) = if skew > 0 { (0, 1) } else { (1, 0) }
  arrivals = visits(logs[ahead])
  gaps = visits(logs[behind]).filter_map((key, visit) => (try arrivals.get(key)).0 - visit.1)
  gap = gaps.max() else panic("they met")
  names = ["atmosphere", "ocean"]
  var rig = Rig.reading(model, logs)
  screens = rig.all_turns()
  expect screens.contains(clocks_warning) == (gap > 1s)
  expect gap <= 1s
    or screens.contains("{names[behind]} left {duration(gap)} before {names[ahead]} arrived")
}

test "a scheduled restart that a component skipped doesn't count, and is reported" {
  logs = steady_logs(7)
  screen = first_screen([logs[0], logs[1].replace("80 saved 5, ", "")], 100)
  expect screen.contains("no date has been saved by every component")
  expect screen.contains("The restart at 0000-01-06 wasn't saved by ice")
  expect not first_screen(logs, 100).contains("wasn't saved")
}

test "the board says when it hasn't yet seen how long a save takes" {
  expect first_screen(steady_logs(3), 30).contains("No save has been timed yet")
  expect not first_screen(steady_logs(7), 100).contains("No save has been timed yet")
}

test "the board warns until it has timed a restart in full" {
  // The ocean has yet to save at 670 s. At 725 s, the next exchange is still to come.
  (now, warns) = each((670, true), (725, true), (740, false))
  var rig = Rig.watching(evenly_matched(:before), now, RunJson { booking_ends: 31_160 })
  expect rig.screen().contains("No restart has been timed in full yet") == warns
}

test "the board warns when whole seconds are too coarse for a fast run" {
  var rig = Rig.watching(fast_run().in_whole_seconds(), each(3612, 3614, 3615), RunJson {
    booking_ends: 86_400,
  })

  expect rig.all_turns().contains(seconds_warning)
}

test "there's no warning of whole seconds if the logs have fractions, or the run is slow enough" {
  (model, now, booking_ends, date, finishes) = each(
    (fast_run(), 3612, 86_400, "2009-06-01", 86_085),
    (usual_run(), 2180, 30_500, "1853-10-01", 29_700),
  )
  var rig = Rig.watching(model, now, RunJson { booking_ends })
  expect not rig.all_turns().contains("whole seconds")
  rig.expect_stop(date, finishes)
}

test "with whole seconds, my stop date is complete within the margin of its time, or I'm warned" (
  drawn: (Drawn, Drawn),
  extra_save: Seconds?,
  look: u8,
  hours: Hours,
) {
  var components: List<Component> = [drawn.0, drawn.1].map(own => own.component())
  if extra_save is some(ticks) { components[0] = saving_on(components[0], [7, 19], ticks) }
  model = from_1850(components, tick: 130ms).played(12)
  (first, second) = (model.complete[0], model.complete[1])
  month = second.finished - first.finished
  now = (second.finished + month * Int(look) / 64 - at(0)).seconds() + 5

  var rig =
    Rig.watching(model.in_whole_seconds(), now, RunJson { booking_ends: now + 3600 * hours })
  told = stop.recommend(rig.run(), rig.now) else panic("there's no date")
  real = first.finished + month * ((told.date - first.date) / day(30))
  expect -5m <= real - told.finished <= 5m or rig.all_turns().contains(seconds_warning)
}
