// These tests run the real main on a fake terminal. Time is simulated, so waiting takes no time.
import json
import sockets { FakeSignals }
import system { FakeDisk, FakeEnv, FakeLog, FakeStdin, FakeStdout }
import unix { FakeTerminal }
import ./samples { config_text, log_text }

fn disk_with_run() -> FakeDisk {
  var disk = FakeDisk.new()
  disk.write_file("run/run.json", config_text())
  disk
}

with Env = FakeEnv { vars: Map(), arguments: ["run"] },
  Fs, Disk, FileInfo = disk_with_run(),
  Log = FakeLog.new(),
  Signals = FakeSignals.new(),
  Stdin = FakeStdin { input: [], stays_open: true },
  Stdout, Console = FakeStdout.new(),
  Terminal = FakeTerminal.new()

test "q quits, and the terminal is put back" {
  // If the q were lost, the program would rightly keep running.
  run_as_written()
  Stdin.after(2s, "q")
  expect main() == 0 and Terminal.mode is :normal
  expect Stdout.out.contains("360_day")
}

test "Ctrl-C isn't a success" {
  run_as_written()
  Stdin.after(1s, "\x03")
  expect main() == 130
}

test "the terminal is put back after SIGTERM" {
  run_as_written()  // If the signal were lost, the program would rightly keep running.
  Signals.after(1s, :term)
  _ = main()
  expect Terminal.mode is :normal and Signals.exit_signal == :term
}

test "it says so if there's no terminal" {
  Terminal.attached = false
  expect main() == 1 and Log.lines.any(line => line.contains("can't use the terminal"))
}

test "it says what's wrong with run.json" {
  Fs.write_file("run/run.json", config_text().replace("5 days", "weekly"))
  Stdin.after(1s, "q")
  expect main() == 2
  expect Log.lines
    == [`paceboard: run.json: restart_every: must be like 5 days, 3 months or 1 year`]
}

test "it exits with 2 for an order that can't be followed" {
  lists = each(
    `{"atmosphere": ["snow"]}`,
    `{"snow": ["ice"]}`,
    `{"ice": ["ice"]}`,
    `{"atmosphere": ["ice", "ice"]}`,
    `{"atmosphere": ["ice"], "ice": ["ocean"], "ocean": ["atmosphere"]}`,
  )
  described = config_text().replace(`"ice"]`, `"ice", "atmosphere"], "runs_after": ` + lists)
  Fs.write_file("run/run.json", described)
  Stdin.after(1s, "q")
  expect main() == 2
  expect Log.lines is [line] and line.starts_with("paceboard: run.json: runs_after: ")
}

test "it exits with 2 for a stop_every that can't be read" {
  written = each(`"yearly"`, `"0 years"`, `12`, `""`, `null`)
  Fs.write_file("run/run.json", config_text().replace(`"ice"]`, `"ice"], "stop_every": ` + written))
  Stdin.after(1s, "q")
  expect main() == 2
  expect Log.lines is [line] and line.starts_with("paceboard: run.json: stop_every: ")
}

test "s writes stop.json, and nothing else is changed" {
  run_as_written()
  for name in ["ocean", "ice"] {
    Fs.write_file("run/{name}.log", log_text("80 saved 5, 81 stop 5"))
  }

  before = copy Fs.files
  Stdin.after(1s, "sq")
  expect main() == 0
  var after = copy Fs.files
  saved = json.parse(after.swap_remove("run/stop.json") else panic("nothing was saved"))
  expect saved.at("stop_date").text() == "0000-01-06" and saved.at("is_complete").bool()
  expect saved.at("save_finishes").text() == "1970-01-01T00:01:20.000Z"
  expect after == before
}
