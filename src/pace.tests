import ./samples { coupled_run, day, history_of }

fn recent_pace(scripts: [Text]) -> Pace? {
  between_saves(recent_window(history_of(scripts).exchanges, scripts.size), scripts.size)
}

fn years_at_a_day_in_24s(calendar: Calendar) -> Text {
  Pace { model_seconds: day(1), steps: 1, elapsed: 24s }.years_per_day(calendar).to_fixed(4)
}

test years_at_a_day_in_24s {
  :equal_months => "10.0000"
  :no_leap      => "9.8630"
  :all_leap     => "9.8361"
  :julian       => "9.8563"
  :gregorian    => "9.8565"
}

test "the pace leaves saves out, and the job's average has them in" {
  logs = coupled_run(List<List<Int>>.filled(11, [11, 4]), 5, 60)
  expect recent_pace(logs) == Pace { model_seconds: day(10), steps: 10, elapsed: 120s }
  expect job_average(history_of(logs).exchanges, 2, :equal_months) == 10.0
}

test "the pace follows a slowdown within a model month" {
  days = List<List<Int>>.filled(100, [9, 4]) + List<List<Int>>.filled(31, [9, 19])
  expect recent_pace(coupled_run(days)) == Pace { model_seconds: day(31), steps: 31, elapsed: 620s }
}

test "only exchanges that everyone attends mark a step" {
  often: Text =
    "1 wait 1, 1 compute 1, 2 wait 2, 5 compute 2, 6 wait 3, 6 compute 3, 7 wait 4, 12 compute 4"
  expect recent_pace([often, "5 wait 2, 5 compute 2, 12 wait 4, 12 compute 4"])
    == Pace { model_seconds: day(2), steps: 1, elapsed: 7s }
}

test "a job that begins between a date's two exchanges isn't measured from there" {
  // The two parts of a day take 16 s and 4 s.
  log: Text = "0 start 5, 0 wait 5, 0 compute 5, 4 wait 6, 4 compute 6, 20 wait 6, 20 compute 6, "
    + "24 wait 7, 24 compute 7"
  expect recent_pace([log + each("", ", 40 wait 7, 40 compute 7")])
    == Pace { model_seconds: day(1), steps: 1, elapsed: 20s }
}

expect recent_pace([""]) is none
expect recent_pace(["1 wait 1, 2 compute 1"]) is none
expect recent_pace(["1 wait 1, 1 compute 1, 1 wait 2, 1 compute 2"]) is none
