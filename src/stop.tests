import ./config { Config }
import ./samples { at, day, news, run_of, steady_logs }

// In a steady run, the save of day 5n is finished at 80n seconds. The margin is 60.
fn recommended_day(days_run: Size, now: Int, booking_ends: Int) -> Int? {
  (try recommend(run_of(steady_logs(days_run), at(booking_ends)), at(now))).date / day(1)
}

test recommended_day {
  7, 100, 860 => 50
  7, 100, 859 => 45
  7, 111, 860 => 45
  7, 100, 219 => 5
  7, 900, 860 => 5
  7, 400, 860 => none
  3, 30, 90   => none
  1, 10, 860  => none
}

test "a run that stopped partway through a save falls back to the one before" {
  var control = run_of(steady_logs(9))
  control.take_in(0, news("129 wait 10, 130 save 10, 140 saved 10, 141 stop 10"))
  control.take_in(1, news("124 wait 10, 130 save 10, 141 stop 10"))
  expect recommend(control, at(150)) == RestartPoint { date: day(5), finished: at(80) }
  expect standing(control, day(10), at(150)) == :missed
}

fn standing_of(saved_day: Int, now: Int) -> Standing {
  standing(run_of(steady_logs(7), at(860)), day(saved_day), at(now))
}

test standing_of {
  5, 100  => :complete
  50, 100 => :on_track
  50, 111 => :at_risk
  50, 400 => :unknown
  50, 900 => :at_risk
  6, 100  => :missed
  10, 100 => :on_track
  12, 100 => :unknown  // It was saved before restart_every was edited, and is no longer a restart.
  52, 100 => :at_risk
}

test "a saved date reads back, but only in its own calendar" (date: ModelTime) {
  text = encode(run_of([]), RestartPoint { date, finished: at(800) }, at(100))
  expect decode(text, :equal_months) == date and decode(text, :all_leap) is none
}

test "a date that a component has passed without saving isn't rounded to, even if others lag" {
  var control = Run.new(Config { ..run_of([], at(700)).config, stop_every: :days(25) })
  (days_run, stop_day) = each((17, 25), (27, 40))
  logs = steady_logs(days_run)
  control.take_in(0, news(logs[0].replace("400 saved 25, ", "")))
  control.take_in(1, news(steady_logs(17)[1]))
  expect recommend(control, at(260))?.date == day(stop_day)
}
