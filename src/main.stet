// paceboard FOLDER
//
// Follows the timing logs of a coupled climate model, until the user quits.
import cli
import io
import screen_io { ScreenIo }
import system
import terminal
import extra/term_ui as ui
import ./folder { Folder }
import ./view { Board }

// Saving a stopping date is the only thing that changes a file.
claim never uses files except [files.read, Folder.save_stop]

// Shows which component of a climate run keeps the others waiting, and which restart will be the
// last before its booking ends. FOLDER holds run.json and a timing log for each component.
data Options { folder: cli.File }

Options is cli.Cli { folder as "FOLDER" }

// How long the program has to finish after a signal such as SIGTERM.
const time_to_stop = 5s

// Takes over the terminal, runs the view until it ends, and then puts the terminal back.
fn run_on_screen(edit board: Board) -> ui.Ending {
  (ending, received) = terminal.full_screen(time_to_stop, screen => with ScreenIo = screen.io() {
    // `ui.run` would copy the whole history of the job at each key.
    ui.run_without_undo((edit provider) => with ui.View = edit provider {
      view.show(edit board, Clock.now())
    })
  })

  // If a signal stopped the program, it exits by that signal once main has returned.
  if received is some(signal) { Signals.exit_with_signal(signal) }
  ending
}

pub fn main() -> u8 {
  options = cli.read<Options>("paceboard") catch e { return cli.report(e) }
  opened = Folder.open(options.folder.path()) catch problem {
    return io.report(2, "paceboard: {system.unquoted_line(problem.message)}")
  }

  var board = Board.new(opened)
  ending = run_on_screen(edit board) catch e {
    return io.report(1, "paceboard: can't use the terminal: {e}")
  }

  match ending {
    :quit => 0
    :interrupted => 130  // as a shell reports Ctrl-C
  }
}
