import ./samples { history_of }

test "the worst mismatch is the largest, and of equals the latest" {
  (third, worst) = each(
    (32, Mismatch { leaver: 0, arriver: 1, gap: 5s }),
    (35, Mismatch { leaver: 1, arriver: 2, gap: 5s }),
  )
  history = history_of([
    "2 wait 1, 5 compute 1, 28 wait 2, 36 compute 2",
    "10 wait 1, 11 compute 1, 29 wait 2, 30 compute 2",
    "1 wait 1, 7 compute 1, {third} wait 2, 36 compute 2",
  ])
  expect worst_mismatch(history.exchanges) == worst
}
