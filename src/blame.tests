// src/blame_model.tests compares the blame with a slow model too.
import ./history { History }
import ./samples { first_in_turns, history_of, job_of, order_of, timeline_of }

test "the last to arrive is blamed for the others' waiting, but not for the transfer" {
  history = history_of([
    "0 compute 0, 6 wait 1, 11 compute 1",
    "0 compute 0, 10 wait 1, 11 compute 1",
    "0 compute 0, 3 wait 1, 11 compute 1",
  ])
  expect history.blame == [Blame {}, Blame { exchanges: 1, waiting: 11s }, Blame {}]
  expect bottleneck(history.blame) == 1
  expect history.exchanges[0].total_waiting() == 14s
}

test "a tie shares the blame, and nobody is blamed if all arrive together" {
  slow = "0 compute 0, 10 wait 1, 11 compute 1"
  history = history_of([slow, slow, "0 compute 0, 4 wait 1, 11 compute 1"])
  expect history.blame.map(item => item.waiting) == [3s, 3s, 0s]
  expect bottleneck(history_of([slow, slow]).blame) is none
}

test "a component that sends and carries on wasn't held up for longer than it waited" {
  history = history_of(["2 wait 1, 3 compute 1", "10 wait 1, 11 compute 1"])
  expect history.blame[1].waiting == 1s
}

test "a chain whose members took no time shares the blame equally" {
  history = first_in_turns([[], [0], []], [(8, 8, 10), (10, 10, 10), (0, 4, 10)])
  expect history.blame.map(item => item.waiting) == [4s, 4s, 0s]
}

test "the blame for a turn stays with the other, though a line hides when it began" {
  var ice = timeline_of("0 start 0, 1 compute 0, 16 wait 1")
  ice.mark_lost_line()
  for line in samples.entries("36 wait 2, 41 compute 2") { ice.add(line, :equal_months) }
  air = timeline_of("0 start 0, 16 compute 0, 21 wait 1, 36 compute 1, 41 wait 2, 56 compute 2")
  var history = History.new(2)
  history.catch_up(job_of([air, ice]), order_of([[1], []]))
  expect over(history.exchanges[1..], 2).map(item => item.waiting) == [5s, 15s]
}
