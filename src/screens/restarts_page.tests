// Page 3, which lists the restarts.
import system { FakeDisk }
import ../samples { steady_logs }
import ../view { first_screen }

with Fs, Disk, FileInfo, FileControl = FakeDisk.new()

test "restarts are listed up to the first that's too late, with who has yet to save" {
  logs = steady_logs(9)
  half_saved = [
    logs[0] + ", 129 wait 10, 130 save 10",
    logs[1] + ", 124 wait 10, 130 save 10, 133 saved 10",
  ]
  expect first_screen(half_saved, 140, 330, "3").lines()[11..17] == [
    "│ 0000-01-06 1970-01-01 00:01:20 complete │",
    "│ 0000-01-11 1970-01-01 00:02:40 IN TIME lacks ocean │",
    "│ 0000-01-16 1970-01-01 00:04:00 IN TIME ← stop here │",
    "│ 0000-01-21 1970-01-01 00:05:20 TIGHT │",
    "│ 0000-01-26 1970-01-01 00:06:40 TOO LATE │",
    "│ │",
  ]
  expect first_screen(half_saved, 150, 145, "3").lines()[11..14] == [
    "│ 0000-01-06 1970-01-01 00:01:20 complete ← stop here │",
    "│ 0000-01-11 - incomplete lacks ocean │",
    "│ │",
  ]
}

test "with empty logs, there are no restarts to list" {
  expect first_screen(["", ""], 100, keys: "3")
    .contains("No save has been logged, and none can be predicted.")
}
