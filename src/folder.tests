import file_details
import system { FakeDisk }
import ./samples { at, config_text, log_text, run_of, steady_logs }

with Fs, Disk, FileInfo, FileControl = FakeDisk.new()

fn write_run(days: Size) {
  Fs.write_file("run/run.json", config_text())
  Fs.write_file("run/ocean.log", log_text(steady_logs(days)[0]))
  Fs.write_file("run/ice.log", log_text(steady_logs(days)[1]))
}

test "logs are picked up when they appear, and followed as they grow" {
  Fs.write_file("run/run.json", config_text())
  var opened = Folder.open("run")
  expect opened.problems
    == ["run/ocean.log: no such file or folder", "run/ice.log: no such file or folder"]
  for days in [3, 12] {
    write_run(days)
    opened.refresh()
    expect opened.problems.is_empty() and opened.run == run_of(steady_logs(days))
  }
}

test "a new booking is taken up, and a broken run.json is reported" {
  write_run(7)
  var opened = Folder.open("run")
  Fs.write_file("run/run.json", "\{")
  opened.refresh()
  expect opened.problems.size == 1 and opened.run == run_of(steady_logs(7))
  Fs.write_file("run/run.json", config_text(at(5000)))
  opened.refresh()
  expect opened.problems.is_empty() and opened.run == run_of(steady_logs(7), at(5000))
}

test "no line is lost or read twice when the disk fails for a while" {
  write_run(1)
  var opened = Folder.open("run")
  simulate(() => {
    for days in 2..=7 {
      write_run(days)
      opened.refresh()
    }
  })

  opened.refresh()
  expect opened.run == run_of(steady_logs(7))
}

test "a stop.json that can't be understood is reported" {
  write_run(7)
  Fs.write_file("run/stop.json", "next Tuesday")
  opened = Folder.open("run")
  expect opened.problems == ["stop.json doesn't hold a stopping date in this calendar"]
  expect opened.saved_stop is none
}

test "a stop.json that's a link isn't followed to a log" {
  write_run(7)
  file_details.make_symlink("ocean.log", "run/stop.json")
  var opened = Folder.open("run")
  expect opened.save_stop(at(100)) fails Problem { .. }
  expect Fs.files["run/ocean.log"] == log_text(steady_logs(7)[0])
}
