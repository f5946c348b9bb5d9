// Rounding the stop date down to `stop_every`.
import system { FakeDisk }
import ../pretend { Model }
import ../samples { RunJson, at, day }
import ../schedule { Schedule }
import ../view { Rig, write_config, write_stop }
import ./runs { uneven }

with Fs, Disk, FileInfo, FileControl = FakeDisk.new()

// `uneven` for four years, from this many months into 1850.
fn four_years(months_in: Int = 0) -> Model {
  plan = Schedule { ..uneven().plan, start: day(1850 * 360 + 30 * months_in) }
  var model = Model.new(uneven().components, plan)
  model.play(48)
  model
}

// Both have just logged `compute` for this date.
fn Rig.archiving(
  stop_every: Text? = "1 year",
  booking_ends: Int = 30_500,
  date: Str = "1850-04-11",
  model: Model = four_years(),
) -> Rig {
  reached = model.plan.calendar.parse(date)
  line = model.logs[0].last_where(line => line.event is :compute and line.date == reached)
  now = (line else panic("the run is too short")).time
  start = model.plan.calendar.format(model.plan.start)
  Rig.watching(model, now.seconds(), RunJson { start, stop_every, booking_ends })
}

// The warning that names stop_every, whichever turn it takes.
fn Rig.stop_warning(edit self) -> Text? {
  screens = @all_turns()
  line = try screens.lines().first_where(line => line.contains("stop_every"))
  copy try line.cut_text("stop_every: ").1
}

test "the stop date is rounded down to stop_every, and saved with its own finishing time" {
  (stop_every, date, finishes) = each(
    ("1 year", "1853-01-01", 23_761),
    ("6 months", "1853-07-01", 27_721),
    ("3 months", "1853-10-01", 29_701),
    ("720 days", "1852-01-01", 15_841),
  )
  var rig = Rig.archiving(stop_every)
  expect rig.screen().contains("Final restart 1853-11-01")

  // With no row of warnings, the page's border comes just above the keys.
  expect rig.screen("3").lines()[22].contains("─────")
  rig.expect_stop(date, finishes)
  expect Fs.files["run/stop.json"].contains(`"is_complete": false`)
}

test "a whole year that ends within the margin isn't recommended" {
  (booking_ends, date) = each((24_000, "1852-01-01"), (24_100, "1853-01-01"))
  var rig = Rig.archiving(booking_ends: booking_ends)
  expect rig.screen().contains("Final restart 1853-01-01")
  expect rig.stop_row() == "Stop at {date} (margin 5m 00s)"
}

test "whole years are counted from the run's start" {
  (stop_every, date) = each((some("1 year"), "1853-04-01"), (none, "1854-01-01"))
  var rig = Rig.archiving(stop_every, date: "1850-07-11", model: four_years(months_in: 3))
  expect rig.stop_row() == "Stop at {date} (margin 5m 00s)"
}

test "the date stays unrounded when there's no interval left to finish" {
  (booking_ends, reached, date) = each(
    (7000, "1850-04-11", "1850-11-01"),
    (30_500, "1853-01-01", "1853-10-01"),
    (30_500, "1853-03-11", "1853-10-01"),
  )
  var rig = Rig.archiving(booking_ends: booking_ends, date: reached)
  expect rig.stop_row() == "Stop at {date} (margin 5m 00s)"
  expect rig.stop_warning() == "{date} isn't at the end of an interval"
}

test "once the booking has ended, the last complete date is kept, with the warning" {
  var rig = Rig.archiving(date: "1851-03-11")
  rig.now = at(30_500)
  expect rig.stop_row() == "Stop at 1851-03-01 (complete)"
  expect rig.stop_warning() == "1851-03-01 isn't at the end of an interval"
}

test "with no date to recommend, there's none to round or to warn of" {
  (reached, silence) = each(("1850-01-01", 0s), ("1850-04-11", 1h))
  var rig = Rig.archiving(date: reached)
  rig.now += silence
  expect rig.stop_row() == "Stop at no date to recommend" and rig.stop_warning() is none
}

test "a job that stopped at the end of a year is complete there" {
  var model = uneven()
  model.play(32)
  model.stop()
  var rig = Rig.watching(model, 23_761, RunJson { stop_every: "1 year" })
  expect rig.stop_row() == "Stop at 1853-01-01 (complete)" and rig.stop_warning() is none
}

test "a job with fresh logs isn't told to stop at or before the date that it began from" {
  // No save has been timed, so nine months of 600 s fit.
  (months_in, reached, date) =
    each((0, "1853-01-11", "1853-10-01"), (1, "1853-02-11", "1853-11-01"))
  var model = Model.new(uneven().components, uneven().plan, from_day: 1853 * 360 + 30 * months_in)
  model.play(2)
  var rig = Rig.archiving(booking_ends: 6000, date: reached, model: model)
  expect rig.stop_row() == "Stop at {date} (margin 5m 00s)"
  expect rig.stop_warning() == "{date} isn't at the end of an interval"
}

test "the date stays unrounded if the interval ends where there's no restart" {
  var rig = Rig.archiving("100 days")
  rig.expect_stop("1853-10-01", 29_701)
  expect rig.stop_warning() == "1853-10-01 isn't at the end of an interval"
}

test "the date stays unrounded if a component passed the end of the year without saving it" {
  var rig = Rig.archiving(date: "1853-01-11")
  lines = Fs.files["run/ocean.log"].utf8_lossy().lines().map(line => "{line}\n")
  Fs.write_file("run/ocean.log", lines.filter(line => not line.contains("saved 1853-01")).join(""))
  rig = Rig.open(rig.now)
  expect rig.screen().contains("Last complete 1852-12-01")
  rig.expect_stop("1853-10-01", 29_701)
  expect rig.stop_warning() == "1853-10-01 isn't at the end of an interval"
}

test "stop_every takes effect while the board is open, and leaves the saved date on track" {
  var rig = Rig.archiving(stop_every: none)
  rig.expect_stop("1853-10-01", 29_701)
  expect rig.stop_warning() is none
  before = copy Fs.files["run/stop.json"]
  write_config(RunJson { stop_every: "1 year" })
  rig.poll()
  expect rig.stop_row() == "Stop at 1853-01-01 (margin 5m 00s) saved: 1853-10-01 on track"
  expect Fs.files["run/stop.json"] == before
}

test "page 3 marks the date to stop at, and no other, whether it's rounded or not" {
  (stop_every, date) = each(("1 year", "1853-01-01"), ("100 days", "1853-10-01"))
  var rig = Rig.archiving(stop_every)
  rig.session.resize((80, 70))
  expect rig.stop_row("3") == "Stop at {date} (margin 5m 00s)"
  marked = rig.screen().lines().filter(line => line.contains("← stop here")).map(line => "{line}")
  expect marked.size == 1 and marked[0].starts_with("│ {date} ")
}

test "nothing else on the screen depends on stop_every" {
  write_stop(each("1853-05-11", "1853-11-01"))
  page = each("1", "2", "3", "4")
  screens = [none, some("1 year")].map(stop_every => {
    var rig = Rig.archiving(stop_every, date: "1852-11-11")
    rig.session.resize((80, 40))
    rig.screen(page)
  })

  expect screens.all(screen => screen.contains("← stop here") == (page == "3"))
  unmarked = screens.map(screen => screen.replace(" ← stop here", ""))
  expect unmarked[1] == unmarked[0].replace("Stop at 1853-10-01", "Stop at 1853-01-01")
}
