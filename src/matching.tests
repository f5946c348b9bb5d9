import ./samples { at, day, history_of, job_of, order_of, timeline_of }

test "a component that couples less often has no part in the exchanges between" {
  history = history_of([
    "4 wait 1, 4 compute 1, 8 wait 2, 9 compute 2",
    "9 wait 2, 9 compute 2",
    "1 wait 1, 4 compute 1, 5 wait 2, 9 compute 2",
  ])
  expect history.exchanges.map(exchange => (exchange.date, exchange.parts.size))
    == [(day(1), 2), (day(2), 3)]
  expect history.blame.map(item => item.waiting) == [3s, 5s, 0s]
}

test "an exchange has ended once only followers are still at it, whichever log lags" {
  air = timeline_of("0 start 0, 16 compute 0, 21 wait 1, 36 compute 1, 41 wait 2")
  (more, ended) = each<(Str, Moment?)>(
    (", 30 save 2", none),
    (", 36 wait 2", none),
    (", 36 wait 2, 43 compute 2", at(43)),
  )
  job = job_of([air, timeline_of("0 start 0, 1 compute 0, 16 wait 1, 21 compute 1" + more)])
  expect just_ended(job, order_of([[1], []]))?.ended() == ended
  expect just_ended(job, Order.side_by_side()) is none
}
