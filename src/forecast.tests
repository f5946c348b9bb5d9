import ./order { Order }
import ./samples { at, coupled_run, day, history_of, job_of, steady_logs, timeline_of }

fn forecast_from(logs: [Text]) -> Forecast {
  history = history_of(logs)
  window = pace.recent_window(history.exchanges, logs.size)
  job = job_of(logs.map(log => timeline_of(log)))
  plan = Schedule { calendar: :equal_months, start: 0, interval: :days(5) }
  Forecast.new(
    job,
    plan,
    window[window.size - 1],
    pace.between_saves(window, logs.size) else panic("the run is too short"),
    sampling.latest_in(job, plan, Order.side_by_side()),
  )
}

fn steady(days: Size) -> Forecast { forecast_from(steady_logs(days)) }

test "a steady run finishes each save exactly when that was predicted" (
  ocean: u8,
  ice: u8,
  save_seconds: u8,
  extra_days: u8,
) {
  days = List<List<Int>>.filled(60, [ocean, ice])
  early = forecast_from(coupled_run(days[..5 + extra_days % 50], 5, save_seconds))
  finished = job_of(coupled_run(days, 5, save_seconds).map(log => timeline_of(log)))
  expect early.next == 2 + extra_days % 50 / 5
  for number in early.next..=12 {
    expect early.predict(number) == restarts.complete(finished, day(5 * number))
  }
}

test "a save has to finish by the deadline, and not just begin" {
  expect steady(7).predict(2) == RestartPoint { date: day(10), finished: at(160) }
  expect steady(7).last_by(at(159)) is none
  expect steady(7).last_by(at(160)) == 2
  expect steady(7).last_by(at(799)) == 9
  expect steady(7).last_by(at(800)) == 10
}

test "silence puts the predictions back, and then counts as a stall" {
  // Seven days and a save took 100 s, so the next exchange is due at 110 s.
  expect steady(7).as_of(at(110)).predict(2)?.finished == at(160)
  expect steady(7).as_of(at(130)).predict(2)?.finished == at(180)
  expect steady(7).due().stalled_for(at(170)) is none
  expect steady(7).due().stalled_for(at(171)) == 61s
}

test "a save that overruns is never predicted to have finished already" {
  log: Text = "0 start 3, 10 wait 4, 10 compute 4, 20 wait 5, 20 save 5"
  saving = forecast_from([log + ", 50 saved 5", log])
  expect saving.as_of(at(90)).predict(saving.next)
    == RestartPoint { date: day(5), finished: at(90) }
}

test "a model may save before its exchange" {
  log: Text = "0 start 2, 10 wait 3, 10 compute 3, 20 wait 4, 20 compute 4, 30 save 5, 60 saved 5"
  expect forecast_from([log]).predict(2)?.finished == at(140)
  expect forecast_from([log + ", 60 wait 5, 60 compute 5"]).predict(2)?.finished == at(140)
}

test "a booking that outlasts the calendar gives the calendar's last restart" {
  expect steady(7).last_by(at(500_000_000_000)) == 366_000_000 / 5 - 1
}

// A day takes 20 s, and its logs end as the save of day 5 does.
const slow_saver: Text = "0 compute 3, 5 wait 4, 20 compute 4, 25 wait 5, 40 save 5, 85 saved 5"
const quick_saver: Text = "0 compute 3, 20 wait 4, 20 compute 4, 40 wait 5, 40 save 5, 70 saved 5"

test "until a restart is shown in full, each adds the slowest of the latest saves" {
  early = forecast_from([slow_saver, quick_saver])
  expect early.predict(2)?.finished == at(85 + 145) and early.predict(3)?.finished == at(85 + 290)
}

// These go on to the saves of day 10, which begin at 170 s. Then the run is held up for 30 s, and
// the restart is complete after 45 s, if it's like the first.
fn third_restart_after_saves_of(slow_seconds: Int, quick_seconds: Int) -> Int? {
  var slow = slow_saver + ", 85 compute 5, 90 wait 6"
  var quick = quick_saver + ", 70 compute 5, 90 wait 6"
  for date in 6..10 {
    left = 90 + 20 * (date - 6)
    slow += ", {left} compute {date}, {left + 5} wait {date + 1}"
    quick += ", {left} compute {date}, {left + 20} wait {date + 1}"
  }

  saved = forecast_from([
    slow + ", 170 save 10, {170 + slow_seconds} saved 10",
    quick + ", 170 save 10, {170 + quick_seconds} saved 10",
  ])
  saved.predict(3)?.finished.seconds()
}

// A restart that isn't yet shown in full changes where the run is, but not what the next will cost.
test third_restart_after_saves_of {
  45, 30  => 345
  145, 30 => 445
  10, 30  => 345
  10, 10  => 325
}
