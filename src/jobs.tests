import ./run { Run }
import ./samples { log_text, news, run_of, steady_logs }
import ./tail { News }

// A job from day 5 that's launched at this second, and saves day 10 after its exchange. It ends
// with that save, unless it `goes_on` to the next exchange.
fn job_at(launch: Int, save_seconds: Int, goes_on: Bool) -> Text {
  saved = launch + 10 + save_seconds
  log = ", {launch} start 5, {launch} compute 5, {launch + 10} wait 10, {launch + 10} save 10, "
    + "{saved} saved 10"
  if not goes_on { return log }
  log + ", {saved} compute 10, {saved + 10} wait 11, {saved + 10} compute 11"
}

// The first job's saves take 30 s.
fn followed_by(ocean: Text, ice: Text) -> Run {
  first = steady_logs(7)
  run_of([first[0] + ocean, first[1] + ice])
}

fn hold_up(current: Run) -> Duration? { current.sample?.cost().after }

test "a job goes by the latest before it that showed a restart in full, until it has its own" {
  (cut_short, whole) = (job_at(200, 50, goes_on: false), job_at(400, 70, goes_on: true))
  expect hold_up(followed_by(cut_short, cut_short)) == 30s
  expect hold_up(followed_by(cut_short + whole, cut_short + whole)) == 70s

  // Going back to the beginning forgets the old saves, but not what they cost.
  again = cut_short + each(whole, "") + ", 600 start 0"
  expect hold_up(followed_by(again, again)) == if again.contains(whole) { 70s } else { 30s }
}

test "logs of different jobs aren't measured together" {
  (second, third) = (job_at(200, 50, goes_on: true), job_at(400, 70, goes_on: true))
  expect hold_up(followed_by(second, third)) == 30s
  expect hold_up(followed_by(second + third + ", 600 start 10", second + ", 600 start 10")) == 50s
}

test "the old job is found even if a torn line hides a start" {
  var control = followed_by(", 500 start 5", "")
  resumed = each("500 start 5, 501 compute 5", "500 start 7, 501 compute 7")
  control.take_in(1, News { lines: concat(["1970-01-01T00:01:44Z wa", log_text(resumed)]) })
  expect control.logs[1].bad_lines == 1 and hold_up(control) == 30s
}

test "logs that are replaced take their old jobs with them" {
  var control = followed_by(", 500 start 5", ", 500 start 5")
  for component, log in steady_logs(3) {
    control.take_in(component, News { ..news(log), is_replaced: true })
  }

  expect control == run_of(steady_logs(3))
}

test "the order in which several jobs' logs are read makes no difference" (turns: List<Bool>) {
  later = job_at(200, 50, goes_on: true) + job_at(400, 70, goes_on: false) + ", 600 start 5"
  var control = run_of([])
  var unread = steady_logs(7).map(log => (log + later).split(',').map(line => "{line}").reversed())
  for is_ice in turns {
    component = if is_ice { 1 } else { 0 }
    if unread[component].pop() is some(line) { control.take_in(component, news(line)) }
  }

  for component, rest in unread { control.take_in(component, news(rest.reversed().join(","))) }
  expect hold_up(control) == 50s and control.sample == followed_by(later, later).sample
}
