// Types into the built program, PROGRAM, on a terminal of its own, and checks what it draws.
import exec
import io
import net
import settings
import tasks
import extra/tui

// Plays the program's output on `screen`, which is a terminal emulator, until that shows `text`.
fn wait_for(terminal: net.Conn, edit screen: tui.Pane, text: Str) {
  while not screen.frame(0).text().contains(text) {
    output = tasks.limit_waits(10s, () => terminal.next()) catch _ { none }
    _ = screen.push(output else panic("it didn't show {text}, but {screen.frame(0).text()}"))
  }
}

// A model day takes 24 s, and the log ends as the second day's save begins.
fn log_until(now: Moment, computing: Duration) -> Text {
  """
    {now - 48s} compute 1850-02-28
    {now - 48s + computing} wait 1850-02-29
    {now - 24s} compute 1850-02-29
    {now - 24s + computing} wait 1850-02-30
    {now} save 1850-02-30

    """
}

fn write_run(now: Moment) {
  io.make_folders("run")
  io.save(
    "run/run.json",
    """
      \{"name": "control", "components": ["ocean", "ice"], "calendar": "360_day",
      "start": "1849-02-30", "restart_every": "1 year", "booking_ends": "{now + 6h}"}
      """,
  )
  io.save("run/ocean.log", log_until(now, 24s))
  io.save("run/ice.log", log_until(now, 9s))
}

fn main() {
  now = Clock.now()
  write_run(now)
  program = settings.program("PROGRAM") else panic("PROGRAM isn't set")
  options = exec.Start {
    input: :terminal,
    output: :terminal,
    rows: 24,
    columns: 80,
    input_permit: exec.any_input(),
  }

  :started(child) = exec.start("{program} run", options) else panic("it didn't start")
  terminal = Exec.stream(child, :input) else panic("it has no terminal")
  var screen = tui.Pane.new(80, 24, 0)
  wait_for(terminal, edit screen, "10.00 simulated years per day")
  for name in ["ocean", "ice"] {
    io.append_lines("run/{name}.log", "{now} saved 1850-02-30\n")
  }

  wait_for(terminal, edit screen, "1850-02-30 was saved by every component")
  terminal.add("q".bytes)

  // Read to the end, since it can't end while the terminal's buffer is full.
  while tasks.limit_waits(10s, () => terminal.next()) is not none {}
  if not exec.wait_for_end(child) is :exited(0) { panic("it didn't end cleanly") }
}
