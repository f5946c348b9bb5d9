import ./samples { coupled_run, history_of, job_of, order_of, timeline_of }

test "a log that lags behind doesn't shift the blame" {
  ice = "1 wait 1, 5 compute 1, 6 wait 2, 10 compute 2"
  ocean = "5 wait 1, 5 compute 1, 10 wait 2, 10 compute 2"
  var history = History.new(2)
  history.catch_up(job_of([timeline_of(ice), timeline_of("")]), Order.side_by_side())
  expect history.exchanges.is_empty()
  history.catch_up(job_of([timeline_of(ice), timeline_of(ocean)]), Order.side_by_side())
  expect history == history_of([ice, ocean])
}

test "the slowest exchanges are those that a sort puts first" {
  history = history_of(coupled_run(List<List<Int>>.filled_by(250, index => [index * 37 % 101, 20])))
  sorted = List
    .filled_by(250, index => index)
    .sorted_by(index => -history.exchanges[index].total_waiting())
  expect history.slowest == sorted[..100]
}

test "the latest exchange is corrected if the follower turns out not to have taken its turn" {
  follower = timeline_of("0 start 0, 16 compute 0, 21 wait 1, 30 compute 1")
  ice = "0 start 0, 1 compute 0, 16 wait 1, 21 compute 1"
  var history = History.new(2)
  for (more, waiting) in [("", 5s), (", 36 wait 2", 14s)] {
    history.catch_up(job_of([follower, timeline_of(ice + more)]), order_of([[1], []]))
    expect history.exchanges.map(exchange => exchange.total_waiting()) == [waiting]
    expect history.slowest == [0]
  }
}
