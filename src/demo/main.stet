// demo FOLDER
//
// Writes a pretend run for the board to follow.
import cli
import io
import tasks
import ./toy

// Makes a pretend climate run in FOLDER, and adds to its logs until its booking ends in ten
// minutes.
data Options { folder: cli.File }

Options is cli.Cli { folder as "FOLDER" }

fn description(booking_ends: Moment) -> Text {
  """
    \{
      "name": "demo",
      "components": ["atmosphere", "ocean", "ice"],
      "calendar": "360_day",
      "start": "1850-01-01",
      "restart_every": "1 month",
      "booking_ends": "{booking_ends}",
      "margin": "1m"
    }

    """
}

fn play(folder: Path) {
  now = Clock.now()
  io.make_folders(folder)

  // These fail if the files exist, so that a real run is never written over.
  io.save_new("{folder}/run.json", description(now + 10m))
  for component in toy.Component.all { io.save_new("{folder}/{component.name}.log", "") }

  for line in toy.job(now - 20m, now + 10m) {
    if line.time > Clock.now() and tasks.sleep(line.time - Clock.now()) is not :woke { return }
    io.append_lines("{folder}/{line.component.name}.log", line.text())
  }
}

fn main() -> u8 {
  options = cli.read<Options>("demo") catch e { return cli.report(e) }
  play(options.folder.path()) catch e { return io.report(1, "demo: {e}") }
  0
}
