import ./samples { at, day, job_of, timeline_of }

const every_five_days = Schedule { calendar: :equal_months, start: 0, interval: :days(5) }

fn last_day(ocean: Str, ice: Str) -> Int? {
  (try last_complete(job_of([timeline_of(ocean), timeline_of(ice)]))).date / day(1)
}

test last_day {
  "1 saved 5, 2 saved 10", "1 saved 5, 3 saved 10" => 10
  "1 saved 5, 2 saved 10", "1 saved 5, 3 save 10"  => 5
  "1 saved 5, 2 saved 10", "1 saved 5, 3 saved 11" => 5
  "1 saved 5", ""                                  => none
  "1 saved 5", "1 saved 5, 2 save 5"               => none
  "1 saved 5, 2 saved 10, 9 start 5", "1 saved 5, 9 start 5, 12 saved 10" => 5
}

test "a restart is finished when its slowest component is" {
  both = job_of([timeline_of("1 save 5, 9 saved 5"), timeline_of("2 save 5, 4 saved 5")])
  expect last_complete(both) == RestartPoint { date: day(5), finished: at(9) }
  expect save_time(both) == 8s
}

fn next_day(ocean: Str, ice: Str) -> Int {
  5 * next_due(job_of([timeline_of(ocean), timeline_of(ice)]), every_five_days)
}

test next_day {
  "", ""                                         => 5
  "0 start 10", "0 start 10"                     => 15
  "0 start 0, 1 wait 5", "0 start 0, 1 compute 4" => 5
  "0 start 0, 1 save 5", "0 start 0, 1 saved 5, 2 wait 6" => 5
  "0 start 0, 1 saved 5", "0 start 0, 1 saved 5" => 10
  "0 start 0, 1 save 5", "0 start 0, 2 wait 6"   => 10
}
