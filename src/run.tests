import ./calendar { Calendar }
import ./samples { at, day, log_text, news, run_of, steady_logs }

test "the outlook follows the logs and the clock" {
  expect run_of([]).outlook(at(0)) is :measuring
  var control = run_of(steady_logs(7))
  expect control.outlook(at(100)) is :running(_)
  expect control.outlook(at(999)) is :stalled(_)
  expect control.outlook(at(1000)) is :out_of_time
  control.take_in(0, News { lines: [], has_more: true })
  expect control.outlook(at(100)) is :reading
  control.take_in(0, news("101 stop 7"))
  expect control.outlook(at(101)) is :stopped
}

test "a bad line is reported, and the wait that it hides isn't computing" {
  var control = run_of(["0 compute 0"])
  control.take_in(0, News {
    lines: concat(["\n# a note\n1970-01-01T00:00:02Z wa\n", log_text("9 compute 1")]),
  })

  expect control.logs[0].bad_lines == 1
  expect control.logs[0].latest_bad_line == BadLine { number: 4, problem: :wrong_shape }
  expect control.timelines[0].totals == timeline.Times { other: 9s }
}

test "a missing wait is like one that can't be read, except in how it's reported" {
  logs = steady_logs(7)
  (ice, line) = (log_text(logs[1]), log_text("24 wait 3"))
  var missing = run_of(logs[..1]), torn = run_of(logs[..1])
  missing.take_in(1, News { lines: ice.replace(line, "# a note\n").into_bytes() })
  torn.take_in(1, News { lines: ice.replace(line, "torn\n").into_bytes() })
  expect missing.timelines == torn.timelines and missing.forecast == torn.forecast
  expect missing.logs[1] == LogState { lines_read: 18, latest_after_missing: 8 }
  expect torn.logs[1].bad_lines == 1 and torn.logs[1].latest_after_missing is none
}

test "a second compute that goes backward is skipped, and no line is said to be missing" {
  log = run_of(["10 compute 5, " + each("20 compute 4", "5 compute 6")]).logs[0]
  expect log.bad_lines == 1 and log.latest_after_missing is none
}

test "a skipped line during a wait neither makes a mismatch nor hides one" {
  (left, gap) = each<(Int, Duration?)>((10, none), (6, 3s))
  var control = run_of(["0 compute 0, 9 wait 1, 10 compute 1", "0 compute 0, 4 wait 1"])
  control.take_in(1, News { lines: concat(["torn\n", log_text("{left} compute 1")]) })
  expect control.recent().size == 1 and control.recent_mismatch()?.gap == gap
}

test "there's no mismatch while one log has been read into a later job than another" {
  logs = steady_logs(3)
  var control = run_of([logs[0] + ", 500 start 0, 500 compute 0, 509 wait 1, 510 compute 1"])
  control.take_in(1, News { ..news(logs[1]), has_more: true })
  expect control.recent_mismatch() is none
}

test "a new job in the same logs is measured afresh, from the restart that it began at" {
  var control = run_of(steady_logs(12))
  for component in 0..2 {
    control.take_in(
      component,
      news("500 start 5, 510 wait 6, 510 compute 6, 517 wait 7, 517 compute 7"),
    )
  }

  expect control.last_complete?.date == day(5)
  expect control.forecast?.pace == pace.Pace { model_seconds: day(1), steps: 1, elapsed: 7s }
}

test "an old job's save isn't mixed with a new one's, even if a torn line hides the start" {
  var control = run_of(steady_logs(12))
  control.take_in(0, news("500 start 5, 501 compute 5, 550 wait 10, 550 save 10, 560 saved 10"))
  ice = log_text("500 start 5, 501 compute 5, 540 wait 10, 550 save 10")
  control.take_in(1, News { lines: concat(["1970-01-01T00:03:04Z wa", ice]) })
  expect control.last_complete?.date == day(5)
  expect control.logs[1].bad_lines == 1 and control.history.exchanges.size == 1
}

test "logs that are replaced leave nothing behind" {
  var control = run_of(steady_logs(12))
  for component, log in steady_logs(3) {
    control.take_in(component, News { ..news(log), is_replaced: true })
  }

  expect control == run_of(steady_logs(3))
}

test "the order in which the logs are flushed makes no difference" (turns: List<Bool>) {
  var control = run_of([])
  var unread = steady_logs(12).map(log => log.split(',').map(line => "{line}").reversed())
  for is_ice in turns {
    component = if is_ice { 1 } else { 0 }
    if unread[component].pop() is some(line) { control.take_in(component, news(line)) }
  }

  for component, rest in unread { control.take_in(component, news(rest.reversed().join(","))) }
  expect control == run_of(steady_logs(12))
}

type Step = Int where -1 <= it <= 2

test "whatever the logs say, no restart is predicted for the past or behind a complete one" (
  lines: List<(Bool?, entry.Event, Step)>,
) {
  var control = run_of(steady_logs(4)), dates = [4, 4]
  for index, (only_ice, event, step) in lines {
    for component in 0..2 {
      if only_ice == (component == 0) { continue }
      dates[component] = max(dates[component] + step, 0)
      control.take_in(component, news("{40 + index} {event.name} {dates[component]}"))
    }

    if control.outlook(at(40 + index)) is :running(current) {
      next = current.predict(current.next) else panic("the calendar has years left")
      expect next.finished >= at(40 + index) and next.date > (control.last_complete?.date else 0)
    }
  }
}

type Beyond = Int where 1 <= it <= 30_000_000_000_000

test "a line that's over 100 years ahead is just like one that can't be read, unless it's a start" (
  event: entry.Event,
  beyond: Beyond,
  place: u8,
) {
  logs = steady_logs(12)
  ice = samples.entries(logs[1])
  cut = 1 + place % ice.size
  lines = logs[1].split(',').map(line => "{line}")
  (before, after) = (log_text(lines[..cut].join(",")), log_text(lines[cut..].join(",")))
  date = Calendar.equal_months.format(ice[cut - 1].date + day(100 * 360) + beyond)

  var stray = run_of(logs[..1]), torn = run_of(logs[..1])
  stray.take_in(1, News { lines: concat([before, "{ice[cut - 1].time} {event.name} {date}\n"]) })
  if event is :start {
    expect stray.logs[1].bad_lines == 0
    return
  }

  stray.take_in(1, News { lines: after.into_bytes() })
  torn.take_in(1, News { lines: concat([before, "torn\n", after]) })
  expect stray.timelines == torn.timelines and stray.forecast == torn.forecast
  expect stray.logs[1].bad_lines == 1 and stray.logs[1].latest_bad_line?.number == cut + 1
}

test "the 100 years are the calendar's own, to the second" {
  plan = Schedule { ..run_of([]).config.plan, calendar: each(Calendar.all) }
  (date, skipped) = each(("1950-03-01", 0), ("1950-03-01T00:00:01", 1))
  var control = Run.new(Config { ..run_of([]).config, plan })
  control.take_in(0, News {
    lines: "{at(0)} compute 1850-03-01\n{at(9)} wait {date}\n".into_bytes(),
  })

  expect control.logs[0].bad_lines == skipped
}
