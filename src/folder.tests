import file_details
import system { FakeDisk }
import ./samples { at, config_text, day, log_text, run_of, steady_logs }

with Fs, Disk, FileInfo, FileControl = FakeDisk.new()

fn write_run(days: Size) {
  Fs.write_file("run/run.json", config_text())
  Fs.write_file("run/ocean.log", log_text(steady_logs(days)[0]))
  Fs.write_file("run/ice.log", log_text(steady_logs(days)[1]))
}

test "logs are picked up when they appear, and followed as they grow" {
  Fs.write_file("run/run.json", config_text())
  var opened = Folder.open("run")
  expect opened.problems
    == ["run/ocean.log: no such file or folder", "run/ice.log: no such file or folder"]
  for days in [3, 12] {
    write_run(days)
    opened.refresh()
    expect opened.problems.is_empty() and opened.run == run_of(steady_logs(days))
  }
}

test "a new booking is taken up, and a broken run.json is reported" {
  write_run(7)
  var opened = Folder.open("run")
  Fs.write_file("run/run.json", "\{")
  opened.refresh()
  expect opened.problems.size == 1 and opened.run == run_of(steady_logs(7))
  Fs.write_file("run/run.json", config_text(5000))
  opened.refresh()
  expect opened.problems.is_empty() and opened.run == run_of(steady_logs(7), at(5000))
}

test "no line is lost or read twice when the disk fails for a while" {
  write_run(1)
  var opened = Folder.open("run")
  simulate(() => {
    for days in 2..=7 {
      write_run(days)
      opened.refresh()
    }
  })

  opened.refresh()
  expect opened.run == run_of(steady_logs(7))
}

test "a stop.json that can't be understood is reported" {
  write_run(7)
  Fs.write_file("run/stop.json", "next Tuesday")
  opened = Folder.open("run")
  expect opened.problems == ["stop.json doesn't hold a stopping date in this calendar"]
  expect opened.saved_stop is none
}

test "a stop.json that's a link isn't followed to a log" {
  write_run(7)
  file_details.make_symlink("ocean.log", "run/stop.json")
  var opened = Folder.open("run")
  expect opened.save_stop(at(100)) fails Problem { .. }
  expect Fs.files["run/ocean.log"] == log_text(steady_logs(7)[0])
}

type Link = direct | chained | roundabout | hard | dangling

// Moves one of the run's files to `home`, and leaves a link to it.
fn move_and_link(name: Str, home: Str, link: Link) {
  folder = io.Folder.open_to_edit("run")
  io.rename("run/{name}", "run/{home}")
  match link {
    :direct | :dangling => file_details.make_symlink_below(folder, name, home)
    :hard => file_details.make_hard_link("run/{home}", "run/{name}")
    :chained => {
      file_details.make_symlink_below(folder, "latest", home)
      file_details.make_symlink("latest", "run/{name}")
    }
    :roundabout => {
      io.make_folders("run/logs")
      file_details.make_symlink_below(folder, "logs/latest", "../{home}")
      file_details.make_symlink("logs/latest", "run/{name}")
    }
  }

  if link is :dangling { io.remove("run/{home}") }
}

const inputs: List<Text> = ["run.json", "ocean.log", "ice.log"]

fn read_inputs() -> List<List<u8>?> {
  inputs.map(name => if io.stat("run/{name}") is none { none } else { io.read("run/{name}") })
}

test "however the run's files are linked, saving changes none of them" {
  (name, home, link) = (each(inputs), each("stop.json", "other"), each(Link.all))
  write_run(7)
  var opened = Folder.open("run")
  move_and_link(name, home, link)
  before = read_inputs()
  is_saved = (opened.save_stop(at(100)) == day(55)) catch _ { false }
  expect read_inputs() == before
  expect is_saved == (home == "other" and link != :dangling)
}
