import ./entry { Entry }
import ./pretend { Component, Model }
import ./samples { at, coupled_run, day, history_of, order_of, timeline_of }
import ./schedule { Schedule }

test "the last to arrive is blamed for the others' waiting, but not for the transfer" {
  history = history_of([
    "0 compute 0, 6 wait 1, 11 compute 1",
    "0 compute 0, 10 wait 1, 11 compute 1",
    "0 compute 0, 3 wait 1, 11 compute 1",
  ])
  expect history.blame == [Blame {}, Blame { exchanges: 1, waiting: 11s }, Blame {}]
  expect bottleneck(history.blame) == 1
  expect history.exchanges[0].total_waiting() == 14s
}

test "a tie shares the blame, and nobody is blamed if all arrive together" {
  slow = "0 compute 0, 10 wait 1, 11 compute 1"
  history = history_of([slow, slow, "0 compute 0, 4 wait 1, 11 compute 1"])
  expect history.blame.map(item => item.waiting) == [3s, 3s, 0s]
  expect bottleneck(history_of([slow, slow]).blame) is none
}

test "a component that sends and carries on wasn't held up for longer than it waited" {
  history = history_of(["2 wait 1, 3 compute 1", "10 wait 1, 11 compute 1"])
  expect history.blame[1].waiting == 1s
}

test "a component that couples less often has no part in the exchanges between" {
  history = history_of([
    "4 wait 1, 4 compute 1, 8 wait 2, 9 compute 2",
    "9 wait 2, 9 compute 2",
    "1 wait 1, 4 compute 1, 5 wait 2, 9 compute 2",
  ])
  expect history.exchanges.map(exchange => (exchange.date, exchange.parts.size))
    == [(day(1), 2), (day(2), 3)]
  expect history.blame.map(item => item.waiting) == [3s, 5s, 0s]
}

test "a log that lags behind doesn't shift the blame" {
  ice = "1 wait 1, 5 compute 1, 6 wait 2, 10 compute 2"
  ocean = "5 wait 1, 5 compute 1, 10 wait 2, 10 compute 2"
  var history = History.new(2)
  history.catch_up([timeline_of(ice), timeline_of("")], Order.side_by_side())
  expect history.exchanges.is_empty()
  history.catch_up([timeline_of(ice), timeline_of(ocean)], Order.side_by_side())
  expect history == history_of([ice, ocean])
}

fn first_cause(ocean: Text, ice: Text) -> Cause { cause_of(history_of([ocean, ice]).exchanges, 0) }

test "the cause is what made the difference, and not what took longest" {
  ocean: Text = "0 save 0, 30 saved 0, 30 compute 0, 34 wait 1, 40 compute 1"
  expect first_cause(ocean, "0 save 0, 30 saved 0, 30 compute 0, 39 wait 1, 40 compute 1")
    == :late(1, :computing)
  expect first_cause(ocean, "0 save 0, 35 saved 0, 35 compute 0, 39 wait 1, 40 compute 1")
    == :late(1, :saving)
  expect first_cause(ocean, "0 compute 0, 35 wait 1, 40 compute 1") == :transfer
}

type Days = Int where 1 <= it <= 3
type Seconds = Int where 1 <= it <= 100
type Slowness = computing | saving | starting | launched_late | transfer

test "whatever makes one of two equal components late is given as the cause, at any rates" (
  days_per_step: (Days, Days),
  day_seconds: Seconds,
  extra: Seconds,
  slowness: Slowness,
) {
  var components = [days_per_step.0, days_per_step.1].map(days => Component {
    step: days * day_seconds,
    save: 0,
    saves: :after,
    days_per_step: days,
  })

  edit slow = components[1]
  match slowness {
    :computing => slow.step += extra
    :saving => slow.save = extra
    :starting | :launched_late => slow.startup = extra
    :transfer => slow.transfer = extra
  }

  var model =
    Model.new(components, Schedule { calendar: :equal_months, start: 0, interval: :days(6) })
  model.play(3)
  var timelines = List.filled(2, Timeline.new())
  for component, log in model.logs {
    for line in log {
      is_late = slowness is :launched_late and component == 1 and line.event is :start
      timelines[component].add(if is_late { Entry { ..line, time: at(extra) } } else { line })
    }
  }

  var history = History.new(2)
  history.catch_up(timelines, Order.side_by_side())
  causes = List
    .filled_by(history.exchanges.size, position => cause_of(history.exchanges, position))
    .filter(cause => cause != :transfer)
  activity: Activity = match slowness {
    :computing => :computing
    :saving => :saving
    :starting | :launched_late => :other
    :transfer => :waiting
  }

  expect causes.all(cause => cause == :late(1, activity))
  expect not causes.is_empty() or slowness is :transfer
}

test "the slowest exchanges are those that a sort puts first" {
  history = history_of(coupled_run(List<List<Int>>.filled_by(250, index => [index * 37 % 101, 20])))
  sorted = List
    .filled_by(250, index => index)
    .sorted_by(index => -history.exchanges[index].total_waiting())
  expect history.slowest == sorted[..100]
}

test "the latest exchange is corrected if the follower turns out not to have taken its turn" {
  follower = timeline_of("0 start 0, 16 compute 0, 21 wait 1, 30 compute 1")
  ice = "0 start 0, 1 compute 0, 16 wait 1, 21 compute 1"
  var history = History.new(2)
  for (more, waiting) in [("", 5s), (", 36 wait 2", 14s)] {
    history.catch_up([follower, timeline_of(ice + more)], order_of([[1], []]))
    expect history.exchanges.map(exchange => exchange.total_waiting()) == [waiting]
    expect history.slowest == [0]
  }
}

// The first exchange of components that begin, arrive and leave at these seconds.
fn first_in_turns(lists: [List<Size>], seconds: [(Int, Int, Int)]) -> History {
  var history = History.new(seconds.size)
  logs = seconds.map(((began, arrived, left)) => {
    timeline_of("0 start 0, {began} compute 0, {arrived} wait 1, {left} stop 1")
  })

  history.catch_up(logs, order_of(lists))
  history
}

test "a chain whose members took no time shares the blame equally" {
  history = first_in_turns([[], [0], []], [(8, 8, 10), (10, 10, 10), (0, 4, 10)])
  expect history.blame.map(item => item.waiting) == [4s, 4s, 0s]
}

test "a chain's cause is its longest work, and the transfer only if that took longer still" {
  (second, transfer, cause) = each<(Int, Int, Cause)>(
    (5, 5, :late(1, :computing)),
    (6, 0, :late(0, :computing)),
    (5, 6, :transfer),
  )
  left = 5 + second + transfer
  history = first_in_turns([[1], []], [(5, 5 + second, left), (0, 5, left)])
  expect cause_of(history.exchanges, 0) == cause
}

test "the blame for a turn stays with the other, though a line hides when it began" {
  var ice = timeline_of("0 start 0, 1 compute 0, 16 wait 1")
  ice.mark_lost_line()
  for line in samples.entries("36 wait 2, 41 compute 2") { ice.add(line) }
  air = timeline_of("0 start 0, 16 compute 0, 21 wait 1, 36 compute 1, 41 wait 2, 56 compute 2")
  var history = History.new(2)
  history.catch_up([air, ice], order_of([[1], []]))
  expect blame_over(history.exchanges[1..], 2).map(item => item.waiting) == [5s, 15s]
}

test "an exchange has ended once only followers are still at it, whichever log lags" {
  air = timeline_of("0 start 0, 16 compute 0, 21 wait 1, 36 compute 1, 41 wait 2")
  (more, ended) = each<(Str, Moment?)>(
    (", 30 save 2", none),
    (", 36 wait 2", none),
    (", 36 wait 2, 43 compute 2", at(43)),
  )
  job = [air, timeline_of("0 start 0, 1 compute 0, 16 wait 1, 21 compute 1" + more)]
  expect just_ended(job.map(own => own), order_of([[1], []]))?.ended() == ended
  expect just_ended(job.map(own => own), Order.side_by_side()) is none
}
