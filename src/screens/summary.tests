// The rows at the top of every page. "Stop at" has stop_date.tests and stop_every.tests.
import system { FakeDisk }
import ../samples { at, coupled_run, day, log_text, steady_logs }
import ../view { Rig, first_screen, write_logs }

with Fs, Disk, FileInfo, FileControl = FakeDisk.new()

test "the summary gives the pace, the bottleneck and the restarts" {
  expect first_screen(steady_logs(7), 100).lines()[..6] == [
    "control 360_day calendar booking ends in 15m 00s",
    "Pace 24.00 simulated years per day (16.00 over the job, with saves)",
    "Bottleneck ocean kept others waiting at 7 of the last 7 exchanges",
    "Last complete 0000-01-06 was saved by every component",
    "Next restart 0000-01-11 IN TIME due in 1m 00s, 14m 00s to spare",
    "Final restart 0000-03-01 should be the last, with 40s to spare",
  ]
}

test "the verdict changes exactly at the margin and at the end of the booking" {
  expect first_screen(steady_logs(7), 100, 220).contains("0000-01-11 IN TIME")
  expect first_screen(steady_logs(7), 100, each(219, 160)).contains("0000-01-11 TIGHT")
  late = first_screen(steady_logs(7), 100, 159)
  expect late.contains("0000-01-11 TOO LATE due in 1m 00s, 1.0s over")
  expect late.contains("Final restart 0000-01-06 is the last of this booking")
  expect first_screen(steady_logs(3), 30, 40).contains("no save will be complete in this booking")
}

test "a stalled run isn't called in time, and the board says who is stuck" {
  logs = steady_logs(7)
  screen = first_screen([logs[0] + ", 109 wait 8", logs[1]], 300)
  expect screen.contains("STALLED progress is 3m 10s overdue") and not screen.contains("IN TIME")
  expect screen.contains("stuck waiting for ice") and screen.contains("Final restart not known")
}

test "a run that hangs at its first exchange isn't said to have no waiting" {
  screen = first_screen(["0 start 0, 1 compute 0", "0 start 0, 1 compute 0, 5 wait 1"], 900)
  expect screen.contains("Bottleneck not known until all have left an exchange")
}

test "wherever either log has got to, the board doesn't deny waiting that there's been" {
  lines = steady_logs(2).map(log => log.split(',').map(line => "{line}"))
  cut = lines.map(log => log[..each(0..=log.size)].join(","))
  expect not first_screen(cut, 900).contains("nobody")
}

test "components that arrive together have no bottleneck" {
  expect first_screen(coupled_run([[9, 9], [9, 9]]), 20)
    .contains("Bottleneck nobody was kept waiting at the last 2 exchanges")
}

test "the board follows the logs, and warns of a bad line" {
  var rig = Rig.new(["", ""], 100)
  expect rig.screen().contains("Pace not known")
  write_logs(steady_logs(7))
  Fs.write_file("run/ice.log", log_text(steady_logs(7)[1]) + "Segmentation fault\n")
  rig.poll()
  expect rig.screen().contains("Pace 24.00")
  expect rig.screen()
    .contains("ice.log:19: expected a time, an event and a model date (1 line skipped)")
}

test "the job's last restart is still expected when the first to save it has stopped" {
  logs = steady_logs(9)
  ending = [
    logs[0] + ", 129 wait 10, 130 save 10",
    logs[1] + ", 124 wait 10, 130 save 10, 133 saved 10",
  ]
  expect first_screen(ending, 133, 230, "s").contains("saved: 0000-01-11 on track")
  screen = first_screen([ending[0], ending[1] + ", 134 stop 10"], 140, 230)
  expect screen.contains("Final restart 0000-01-11 should be the last")
  expect screen.contains("Stop at 0000-01-11 (margin 1m 00s) saved: 0000-01-11 on track")
}
