// Page 2, which lists the exchanges.
import system { FakeDisk }
import ../pretend { Component }
import ../samples { RunJson, coupled_run }
import ../view { Rig, down, write_logs }
import ./runs { from_1850 }

with Fs, Disk, FileInfo, FileControl = FakeDisk.new()

test "exchanges are listed by their waiting or by date, with the selected one in detail" {
  var rig = Rig.new(coupled_run([[9, 4], [9, 40], [9, 7]]), 61)
  screen = rig.screen("2")
  expect screen.contains("0000-01-03 1970-01-01 00:00:50 33s ice computing")
  expect screen.contains("On the way to 0000-01-03")
  expect screen.contains("9.0s 32s 0s 31s early") and screen.contains("40s 1.0s 0s last")
  expect rig.screen(down).contains("On the way to 0000-01-02")
  expect rig.screen("o").contains("On the way to 0000-01-04")
}

test "the selected exchange stays selected as others arrive, until its log is replaced" {
  var rig = Rig.new(coupled_run([[9, 4], [9, 40]]), 51)
  expect rig.screen(each("2", "2o") + down).contains("On the way to 0000-01-02")
  write_logs(coupled_run([[9, 4], [9, 40], [99, 1]]))
  rig.poll()
  expect rig.screen().contains("of 3 exchanges")
    and rig.screen().contains("On the way to 0000-01-02")
  write_logs(["", ""])
  rig.poll()
  expect rig.screen().contains("No exchange has been logged yet.")
}

test "a slow atmosphere that couples more often than the ocean isn't said to be saving" {
  model = from_1850([
    Component { step: 5, save: 30, saves: :after },
    Component { step: 12, save: 30, saves: :after, days_per_step: 5 },
  ]).played(4)
  var rig = Rig.watching(model, 60, RunJson { booking_ends: 10_000 })
  expect rig.screen("2").contains("1850-01-06 1970-01-01 00:00:25 13s atmosphere computing")
}
