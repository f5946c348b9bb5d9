// The run's folder: run.json, a log for each component, and stop.json once a date has been saved.
import file_details
import io
import json
import ./calendar { ModelTime }
import ./config { Config }
import ./run { Run }
import ./stop
import ./tail { Tail }

pub data Problem { message: Text }

// `problems` has a message for each file that the last refresh couldn't read.
pub type Folder {
  pub readonly run: Run,
  pub readonly saved_stop: ModelTime? = none,
  pub readonly problems: List<Text> = [],
  path: Path,
  tails: List<Tail>,
}

pub fn Folder.open(take path: Path) -> Folder {
  var opened = Folder.unread(path, read_config(path))
  opened.refresh()
  opened
}

fn Folder.unread(take path: Path, take described: Config) -> Folder {
  tails = List.filled(described.components.size, Tail.new())
  Folder { run: Run.new(described), path, tails }
}

// Takes in whatever has changed. A file that can't be read is tried again next time.
pub fn Folder.refresh(edit self) {
  @problems.clear()
  @follow_config() catch problem { @problems.push(problem.message) }
  @follow_stop_file() catch problem { @problems.push(problem.message) }
  for component in 0..@tails.size {
    name = "{@run.names()[component]}.log"
    news = @tails[component].read("{@path}/{name}") catch e {
      @problems.push("{e.unquoted()}")
      continue
    }

    @run.take_in(component, news)
  }
}

// Saves the date that's recommended now, and returns it.
pub fn Folder.save_stop(edit self, now: Moment) -> ModelTime {
  // It goes by the run alone, so no preview can change it, and the file is replaced in one step.
  claim before io.save(_, contents, is_durable) {
    is_durable
      and stop.recommend(old @run, now) is some(point)
      and contents == stop.encode(old @run, point, now).bytes
  }

  claim never uses files except [files.read, io.save]
  claim if succeeds {
    io.save returned _ and stop.recommend(old @run, now)?.date == result
  }

  point = stop.recommend(@run, now) else fail Problem { message: "there's no date to recommend" }

  // `inside` refuses a link, which could lead to a log.
  file = @path.inside("stop.json") else panic("a folder that was opened has a path")
  {
    check_apart(@path, "run.json", file)
    for name in @run.names() { check_apart(@path, "{name}.log", file) }
    io.save(file, stop.encode(@run, point, now))
  } catch io.Error(e) {
    fail Problem { message: "{e.unquoted()}" }
  }

  @saved_stop = point.date
  point.date
}

// Fails if saving could change the file of this name, as it would through a link to stop.json.
fn check_apart(folder: Path, name: Str, stop_file: Path) {
  input: Path = "{folder}/{name}"
  if io.is_same_file(input, stop_file) {
    fail Problem { message: "{name} is the same file as stop.json" }
  }

  is_broken_link =
    io.stat(input) is none and file_details.metadata(input, follow: false) is not none
  if is_broken_link and io.stat(stop_file) is none {
    fail Problem { message: "{name} links to a missing file, which may be stop.json" }
  }
}

// Someone else may be watching the same run, and save a date too.
fn Folder.follow_stop_file(edit self) {
  @saved_stop = none
  source = read_whole("{@path}/stop.json") catch e {
    if e.reason is :missing { return }
    fail Problem { message: "{e.unquoted()}" }
  }

  date = stop.decode(source, @run.config.plan.calendar)
    else fail Problem { message: "stop.json doesn't hold a stopping date in this calendar" }
  @saved_stop = date
}

// A booking may be extended, or the job submitted again, while the board is open.
fn Folder.follow_config(edit self) {
  described = read_config(@path)
  if described != @run.config { self = Folder.unread(@path, described) }
}

fn read_config(folder: Path) -> Config {
  Config.parse(read_whole("{folder}/run.json")) catch e {
    match e {
      io.Error(problem) => fail Problem { message: "{problem.unquoted()}" }
      json.Error(problem) => {
        place: Text = if problem.path.is_empty() { "run.json" } else { "run.json: {problem.path}" }
        fail Problem { message: "{place}: {problem.reason}" }
      }
    }
  }
}

// `io.read` would wait for a named pipe's writer, and the board would hang.
fn read_whole(path: Path) -> List<u8> { file_details.open_regular_file(path).read_all() }
