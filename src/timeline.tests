import ./samples { at, day, entries, timeline_of }

test "each stretch is charged to the line that began it" {
  ocean = timeline_of("0 start 0, 5 compute 0, 12 wait 1, 15 save 1, 26 saved 1, 27 compute 1")
  expect ocean.totals == Times { computing: 7s, waiting: 3s, saving: 11s, other: 6s }
  expect ocean.legs == [
    Leg { date: day(1), arrived: at(12), times: Times { computing: 7s, waiting: 3s, other: 5s } },
  ]
}

test "a wait whose line was damaged isn't charged as computing" {
  var ice = timeline_of("0 compute 0")
  ice.mark_lost_line()
  for line in entries("60 compute 1, 62 wait 2") { ice.add(line, :equal_months) }
  expect ice.totals == Times { computing: 2s, other: 60s }
}

test "a repeated line continues the same wait" {
  ice = timeline_of("0 compute 0, 2 wait 1, 5 wait 1, 9 compute 1")
  expect ice.legs.map(leg => (leg.arrived, leg.times.waiting)) == [(at(2), 7s)]
}

test "a line that goes backward is refused, unless it starts a new job" {
  var ice = timeline_of("10 compute 5, 12 wait 6, 13 compute 6")
  expect ice.add(entries("11 wait 7")[0], :equal_months) fails :time_went_back
  expect ice.add(entries("14 wait 5")[0], :equal_months) fails :date_went_back
  ice.add(entries("900 start 3")[0], :equal_months)
  expect ice == timeline_of("900 start 3")
}

test "every second is charged exactly once" (steps: List<(u8, Event?)>) {
  var ice = timeline_of("0 start 0"), second = 0
  for index, (seconds, event) in steps {
    second += seconds
    if event is some(known) {
      ice.add(Entry { time: at(second), event: known, date: day(index / 3) }, :equal_months)
    } else {
      ice.mark_lost_line()
    }

    expect ice.first is some(first)
      and ice.last is some(last)
      and ice.totals.total() == last.time - first.time
  }
}

test "computing that a damaged line may hide counts as done" {
  var ice = timeline_of("0 compute 0, 5 wait 1, 9 compute 1, 15 wait 2, 20 compute 2")
  expect ice.computing_since(day(1), at(23)) == 9s
  ice.mark_lost_line()
  ice.add(entries("26 wait 3")[0], :equal_months)
  expect ice.computing_since(day(1), at(28)) == 12s and ice.computing_since(day(2), at(28)) == 6s
  ice.mark_lost_line()
  expect ice.computing_since(day(2), at(28)) == 8s
}
