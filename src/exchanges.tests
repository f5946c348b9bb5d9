import ./samples { at, coupled_run, day, history_of, order_of, timeline_of }

test "a component that couples less often has no part in the exchanges between" {
  history = history_of([
    "4 wait 1, 4 compute 1, 8 wait 2, 9 compute 2",
    "9 wait 2, 9 compute 2",
    "1 wait 1, 4 compute 1, 5 wait 2, 9 compute 2",
  ])
  expect history.exchanges.map(exchange => (exchange.date, exchange.parts.size))
    == [(day(1), 2), (day(2), 3)]
  expect history.blame.map(item => item.waiting) == [3s, 5s, 0s]
}

test "a log that lags behind doesn't shift the blame" {
  ice = "1 wait 1, 5 compute 1, 6 wait 2, 10 compute 2"
  ocean = "5 wait 1, 5 compute 1, 10 wait 2, 10 compute 2"
  var history = History.new(2)
  history.catch_up([timeline_of(ice), timeline_of("")], Order.side_by_side())
  expect history.exchanges.is_empty()
  history.catch_up([timeline_of(ice), timeline_of(ocean)], Order.side_by_side())
  expect history == history_of([ice, ocean])
}

test "the slowest exchanges are those that a sort puts first" {
  history = history_of(coupled_run(List<List<Int>>.filled_by(250, index => [index * 37 % 101, 20])))
  sorted = List
    .filled_by(250, index => index)
    .sorted_by(index => -history.exchanges[index].total_waiting())
  expect history.slowest == sorted[..100]
}

test "the latest exchange is corrected if the follower turns out not to have taken its turn" {
  follower = timeline_of("0 start 0, 16 compute 0, 21 wait 1, 30 compute 1")
  ice = "0 start 0, 1 compute 0, 16 wait 1, 21 compute 1"
  var history = History.new(2)
  for (more, waiting) in [("", 5s), (", 36 wait 2", 14s)] {
    history.catch_up([follower, timeline_of(ice + more)], order_of([[1], []]))
    expect history.exchanges.map(exchange => exchange.total_waiting()) == [waiting]
    expect history.slowest == [0]
  }
}

test "an exchange has ended once only followers are still at it, whichever log lags" {
  air = timeline_of("0 start 0, 16 compute 0, 21 wait 1, 36 compute 1, 41 wait 2")
  (more, ended) = each<(Str, Moment?)>(
    (", 30 save 2", none),
    (", 36 wait 2", none),
    (", 36 wait 2, 43 compute 2", at(43)),
  )
  job = [air, timeline_of("0 start 0, 1 compute 0, 16 wait 1, 21 compute 1" + more)]
  expect just_ended(job.map(own => own), order_of([[1], []]))?.ended() == ended
  expect just_ended(job.map(own => own), Order.side_by_side()) is none
}
