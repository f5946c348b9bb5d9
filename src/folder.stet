// The run's folder: run.json, and a log for each component.
import io
import json
import ./config { Config }
import ./run { Run }
import ./tail { Tail }

pub data FileProblem { message: Text }

// `problems` has a message for each file that the last refresh couldn't read.
pub type Folder {
  pub readonly run: Run,
  pub readonly problems: List<Text> = [],
  path: Path,
  tails: List<Tail>,
}

pub fn Folder.open(take path: Path) -> Folder {
  var opened = Folder.unread(path, read_config(path))
  opened.refresh()
  opened
}

fn Folder.unread(take path: Path, take described: Config) -> Folder {
  tails = List.filled(described.components.size, Tail.new())
  Folder { run: Run.new(described), path, tails }
}

// Takes in whatever has changed. A file that can't be read is tried again next time.
pub fn Folder.refresh(edit self) {
  @problems.clear()
  @follow_config() catch problem { @problems.push(problem.message) }
  for component in 0..@tails.size {
    name = "{@run.names()[component]}.log"
    news = @tails[component].read("{@path}/{name}") catch e {
      @problems.push("{e.unquoted()}")
      continue
    }

    @run.take_in(component, news)
  }
}

// A booking may be extended, or the job submitted again, while the board is open.
fn Folder.follow_config(edit self) {
  described = read_config(@path)
  if described != @run.config { self = Folder.unread(@path, described) }
}

fn read_config(folder: Path) -> Config {
  Config.parse(io.read("{folder}/run.json")) catch e {
    match e {
      io.Error(problem) => fail FileProblem { message: "{problem.unquoted()}" }
      json.Error(problem) => {
        place: Text = if problem.path.is_empty() { "run.json" } else { "run.json: {problem.path}" }
        fail FileProblem { message: "{place}: {problem.reason}" }
      }
    }
  }
}
