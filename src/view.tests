// The rig through which tests look at the board, with no terminal. Each subject's tests are in
// src/screens/. Only those that any key and any log can be drawn are here.
import system { FakeDisk }
import ./entry { Entry, Event }
import ./pretend { Model }
import ./samples { RunJson, at, log_text, ocean_and_ice, steady_logs }

with Fs, Disk, FileInfo, FileControl = FakeDisk.new()

pub const down = "\x1b[B"
pub const clocks_warning = "arrived\nClocks may differ, or coupling may lag"

pub type Rig { board: Board, pub session: ui.Session, pub now: Moment }

pub fn write_config(described: RunJson) { Fs.write_file("run/run.json", described.text()) }

// Writes the scripts as the logs of `ocean_and_ice`.
pub fn write_logs(logs: [Text]) {
  Fs.write_file("run/ocean.log", log_text(logs[0]))
  Fs.write_file("run/ice.log", log_text(logs[1]))
}

pub fn write_stop(date: Str) {
  Fs.write_file(
    "run/stop.json",
    """
      \{"stop_date": "{date}", "calendar": "360_day", "is_complete": false,
      "save_finishes": "{at(0)}", "booking_ends": "{at(0)}", "recommended_at": "{at(0)}"}
      """,
  )
}

// Opens the folder as it stands.
pub fn Rig.open(now: Moment) -> Rig {
  Rig { board: Board.new(Folder.open("run")), session: ui.Session.new((80, 24)), now }
}

// Watches scripts for `ocean_and_ice`. The times are in seconds.
pub fn Rig.new(logs: [Text], now: Int, booking_ends: Int = 1000) -> Rig {
  write_config(RunJson { ..ocean_and_ice, booking_ends })
  write_logs(logs)
  Rig.open(at(now))
}

// The logs hold what the model has written by this second.
pub fn Rig.watching(model: Model, now: Int, described: RunJson = RunJson {}) -> Rig {
  write_config(described)
  for index, name in described.components {
    Fs.write_file("run/{name}.log", model.log_at(index, at(now)))
  }

  Rig.open(at(now))
}

// The first component has just written its last line, and the booking has 8 hours left.
pub fn Rig.reading(model: Model, logs: [List<Entry>], described: RunJson = RunJson {}) -> Rig {
  now = logs[0][logs[0].size - 1].time
  write_config(RunJson { ..described, booking_ends: (now + 8h).seconds() })
  for index, name in described.components {
    Fs.write_file("run/{name}.log", model.text(logs[index]))
  }

  Rig.open(now)
}

pub fn Rig.run(self) -> read Run { @board.folder.run }

// Reads the folder again at once.
pub fn Rig.refresh(edit self) { @board.folder.refresh() }

// Waits until the next screen will read the folder again.
pub fn Rig.poll(edit self) { @session.advance(poll_interval) }

pub fn Rig.outlast_notice(edit self) { @session.advance(notice_time) }

pub fn Rig.choose_trial(edit self, component: Size, percent: Percent) {
  @board.trial = Trial { component, percent }
}

// Types the keys and returns the screen, with each run of spaces as one.
pub fn Rig.screen(edit self, keys: Str = "") -> Text {
  @session.send_keys(keys)
  frame =
    @session.render((edit provider) => with ui.View = edit provider { show(edit @board, @now) })
  frame.text().lines().map(line => line.words().list().join(" ")).join("\n")
}

pub fn first_screen(logs: [Text], now: Int, booking_ends: Int = 1000, keys: Str = "") -> Text {
  var rig = Rig.new(logs, now, booking_ends)
  rig.screen(keys)
}

// Enough screens for each warning to have had its turn.
pub fn Rig.all_turns(edit self) -> Text {
  var screens = ""
  for _ in 0..4 {
    screens += @screen() + "\n"
    @session.advance(3s)
  }

  screens
}

// The "Stop at" row.
pub fn Rig.stop_row(edit self, keys: Str = "") -> Text { @screen(keys).lines()[6] }

// Checks the summary, and what `s` then saves.
pub fn Rig.expect_stop(edit self, date: Str, finishes: Int) {
  expect @screen("s").contains("Stop at {date} (margin 5m 00s) saved: {date} on track")
  saved = Fs.files["run/stop.json"]
  expect saved.contains(`"stop_date": "` + date)
  expect saved.contains(`"save_finishes": "` + "{at(finishes)}")
}

// The waiting that each component has caused in this job.
pub fn Rig.waiting_caused(self) -> List<Duration> { @run().history.blame.map(one => one.waiting) }

type Choices = List<u8> where it.size <= 30

test "any keys work on a screen of any size, at any stage of a run" (
  choices: Choices,
  columns: u8,
  rows: u8,
  now: u8,
) {
  var rig = Rig.new(steady_logs(1 + now % 7), now, 250)
  rig.session.resize((columns % 100, rows % 40))
  _ = rig.screen()
  for choice in choices {
    events = rig.session.active_events()
    rig.session.send_event(events[choice % events.size])
    _ = rig.screen()
    expect 5 <= rig.board.trial.percent <= 95
  }
}

// Who writes it (none is both), the seconds and the days since their last line, and the event, or
// none for a line that can't be read.
data OddLine { is_ice: Bool?, seconds: Jump, days: Jump, event: Event? }

type Jump = Int where -1 <= it <= 3
type OddLines = List<OddLine> where it.size <= 40

test "every page can be drawn, whatever the logs go on to say" (days: Jump, lines: OddLines) {
  begun = 5 + 2 * days
  var logs = steady_logs(begun).map(script => log_text(script))
  var latest = List.filled(2, (10 * begun + 30 * (begun / 5), begun))
  for line in lines {
    for component in 0..2 {
      if line.is_ice == (component == 0) { continue }
      (second, date) = latest[component]
      latest[component] = (second + line.seconds, max(date + line.days, 0))
      logs[component] += match line.event {
        some(event) => log_text("{latest[component].0} {event.name} {latest[component].1}")
        none => "oops\n"
      }
    }
  }

  var rig = Rig.new(["", ""], latest[0].0)
  if each(false, true) {
    write_config(RunJson { ..ocean_and_ice, runs_after: `{"ocean": ["ice"]}` })
  }

  Fs.write_file("run/ocean.log", logs[0])
  Fs.write_file("run/ice.log", logs[1])
  rig.refresh()
  for keys in ["s", "2", "o", "3", "4", down] { expect rig.screen(keys).contains("Stop at") }
}
