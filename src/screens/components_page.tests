// Page 1, which shows where each component's time has gone.
import system { FakeDisk }
import ../samples { at, log_text, steady_logs }
import ../view { Rig, first_screen }
import ./runs { usual_run }

with Fs, Disk, FileInfo, FileControl = FakeDisk.new()

test "each component's time is split into computing, waiting and saving" {
  logs = steady_logs(7)
  screen = first_screen([logs[0], logs[1] + ", 104 wait 8"], 107)
  expect screen.contains("63% 7% 30% 35s") and screen.contains("31% 40% 29% 0s")
  expect screen.contains("ocean 0000-01-08 computing for 7.0s")
  expect screen.contains("ice 0000-01-09 waiting for 3.0s")
}

test "a wait whose line is damaged isn't shown as computing while it goes on" {
  logs = steady_logs(7)
  var rig = Rig.new(logs, 107)
  Fs.write_file("run/ice.log", log_text(logs[1]) + "1970-01-01T00:01:44Z wa\n")
  _ = rig.screen()
  rig.poll()
  expect rig.screen().contains("ice 0000-01-08 not known, since a line was skipped")
  expect rig.screen().contains("ocean 0000-01-08 computing for 7.0s")
}

test "with empty logs, each component has nothing logged yet" {
  screen = first_screen(["", ""], 100)
  expect screen.contains("ocean - nothing logged yet")
  expect screen.contains("ice - nothing logged yet")
}

test "a line that's ahead of the board's clock is shown with no length of time" {
  var rig = Rig.watching(usual_run(), 2180)
  Fs.write_file("run/ocean.log", usual_run().log_at(1, at(2190)))
  rig.refresh()
  expect rig.screen().contains("ocean 1850-04-12 waiting │")
}
