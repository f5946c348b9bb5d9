// Saving the stop date, and the mark on one that has been saved.
import file_details
import io
import system { FakeDisk }
import ../entry { Entry }
import ../samples { RunJson, at, day, ocean_and_ice, steady_logs }
import ../stop
import ../view { Rig, first_screen, write_config, write_stop }
import ./runs { evenly_matched, lines_until, uneven }

with Fs, Disk, FileInfo, FileControl = FakeDisk.new()

// `uneven` after 100 days, with each of its dates later by `offset` seconds.
fn Rig.offset_by(offset: Int, margin: Str = "5m") -> Rig {
  model = uneven()
  logs =
    lines_until(model, 100).map(log => log.map(line => Entry { ..line, date: line.date + offset }))
  start = model.plan.calendar.format(model.plan.start + offset)
  Rig.reading(model, logs, RunJson { start, margin })
}

test "s saves the recommended date, and the board warns when a slowdown puts it at risk" {
  var rig = Rig.new(steady_logs(7), 100, 860)
  expect rig.screen("s").contains("Saved 0000-02-21 in stop.json")
  expect rig.screen().contains("Stop at 0000-02-21 (margin 1m 00s) saved: 0000-02-21 on track")
  rig.outlast_notice()
  expect rig.screen().contains("q quit")

  // Another board, opened a little later, finds the saved date.
  expect first_screen(steady_logs(7), 120, 860)
    .contains("0000-02-16 (margin 1m 00s) saved: 0000-02-21 AT RISK")
}

test "a date that can't be saved is reported, and the old one is kept" {
  _ = first_screen(steady_logs(7), 100, 860, "s")
  before = copy Fs.files["run/stop.json"]
  expect first_screen(steady_logs(7), 400, 860, "s")
    .contains("Not saved: there's no date to recommend")
  var rig = Rig.new(steady_logs(7), 120, 860)
  Fs.free_bytes = 0
  expect rig.screen("s").contains("Not saved: run/stop.json")
  expect Fs.files["run/stop.json"] == before
}

test "s refuses to replace a log that's a link to stop.json, but not one that leads elsewhere" {
  (name, notice) = each(
    ("stop.json", "Not saved: ocean.log is the same file as stop.json"),
    ("ocean.1.log", "Saved 1853-11-01 in stop.json"),
  )
  model = uneven()
  logs = lines_until(model, 100)
  var rig = Rig.reading(model, logs)
  io.rename("run/ocean.log", "run/{name}")
  file_details.make_symlink_below(io.Folder.open_to_edit("run"), "ocean.log", name)
  rig = Rig.open(rig.now)
  screen = rig.screen("s")
  expect io.read_text("run/ocean.log") == model.text(logs[1])
  expect screen.contains(notice)
}

test "a saved date is marked with what has become of it" {
  _ = first_screen(steady_logs(7), 100, 220, "s")
  logs = steady_logs(12)
  expect first_screen(logs, 180, 220).contains("saved: 0000-01-11 complete")
  expect first_screen([logs[0], logs[1].replace("160 saved 10, ", "")], 180, 220)
    .contains("saved: 0000-01-11 MISSED")
  expect first_screen(steady_logs(7), 400).contains("saved: 0000-01-11 unconfirmed")
  expect first_screen(steady_logs(7), 400, 220).contains("saved: 0000-01-11 AT RISK")
}

test "the date that a job with fresh logs carries on from isn't marked as missed" {
  expect first_screen(steady_logs(7), 100, 220, "s").contains("Saved 0000-01-11")
  fresh: Text =
    "500 start 10, 500 compute 10, 510 wait 11, 510 compute 11, 520 wait 12, 520 compute 12"
  expect first_screen([fresh, fresh], 520, each(5000, 530))
    .contains("saved: 0000-01-11 unconfirmed")
}

test "a saved date isn't on track once run.json no longer has a restart on it" {
  var rig = Rig.new(steady_logs(7), 100, 860)
  expect rig.screen("s").contains("saved: 0000-02-21 on track")
  write_config(RunJson { ..ocean_and_ice, booking_ends: 2000, restart_every: "1 month" })
  rig.poll()
  expect rig.screen().contains("saved: 0000-02-21 unconfirmed")
}

test "a saved date that allowed for only one of the saves is at risk" {
  var alike = Rig.watching(evenly_matched(:after), 2180, RunJson { booking_ends: 30_980 })
  _ = alike.screen("s")
  var rig = Rig.watching(evenly_matched(:before), 2360, RunJson { booking_ends: 31_160 })
  expect rig.screen().contains("saved: 1853-11-01 AT RISK")
  rig.expect_stop("1853-07-01", 30_240)
}

test "the mark on a saved date is whole at 80 columns, with dates that have a time" {
  write_stop("1860-01-01T12:00")
  var rig = Rig.offset_by(12 * 3600)
  expect rig.stop_row() == "Stop at 1853-11-01T12:00 saved: 1860-01-01T12:00 AT RISK"
  expect rig.stop_row("s") == "Stop at 1853-11-01T12:00 saved: 1853-11-01T12:00 on track"

  write_stop("1851-01-07T12:00")
  rig = Rig.offset_by(12 * 3600, margin: "1h 30m")
  expect rig.stop_row() == "Stop at 1853-03-01T12:00 saved: 1851-01-07T12:00 unconfirmed"
  rig.session.resize((100, 24))
  expect rig.stop_row().ends_with("(margin 1h 30m) saved: 1851-01-07T12:00 unconfirmed")
}

test "both dates and the whole mark fit in 80 columns, however long each is" {
  offset = day(360 * each(0, 1_000_000)) + each(0, 12 * 3600, 12 * 3600 + 1)
  var rig = Rig.offset_by(offset, margin: each("0s", "1h 30m"))
  plan = rig.run().config.plan

  (running, stalled, ended) = (rig.now, rig.now + 1h, rig.now + 9h)
  marks = [
    (running, 45, "MISSED"),
    (running, 90, "complete"),
    (running, 120, "on track"),
    (running, 366, "unconfirmed"),
    (running, 3600, "AT RISK"),
    (stalled, 120, "unconfirmed"),
    (ended, 0, "unconfirmed"),
    (ended, 120, "AT RISK"),
  ]
  for (now, days, mark) in marks {
    saved = plan.calendar.format(plan.start + day(days))
    write_stop(saved)
    rig.refresh()
    rig.now = now
    recommended = stop.recommend(rig.run(), now).map(point => plan.calendar.format(point.date))
    expect rig.stop_row().starts_with("Stop at {recommended else "no date to recommend"} ")
    expect rig.stop_row().ends_with(" {saved} {mark}")
  }
}
