// Runs the real main on a simulated machine, which kills it, fails its disk and cuts the power.
import server/scenarios { read_file, start_command }
import ./main as program
import ./samples { config_text, day, log_text }
import ./stop

test "two boards saving at once leave a whole stop.json or none, whatever fails" with scenarios {
  log = log_text("80 saved 5, 81 stop 5")
  described = config_text()
  files = [
    ("run/run.json", described.bytes),
    ("run/ocean.log", log.bytes),
    ("run/ice.log", log.bytes),
  ]
  scenarios.run(program.main, autostart: false, files: files, () => {
    simulate(() => {
      boards = [start_command("run", has_terminal: true), start_command("run", has_terminal: true)]
      for board in boards { board.type_text("ssq") }
      for board in boards { _ = board.wait_for_exit(5s) }
    })

    if read_file("run/stop.json") is some(saved) {
      expect stop.decode(saved, :equal_months) == day(5)
    }

    expect read_file("run/ocean.log") == log
  })
}
