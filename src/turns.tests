import ./samples { entries, job_of, order_of }

// The word "torn" stands for a line that can't be read.
fn damaged(script: Str) -> Timeline {
  var built = Timeline.new()
  for line in script.split(',') {
    if line.trim() == "torn" {
      built.mark_lost_line()
      continue
    }

    for entry in entries(line) {
      built.add(entry, :equal_months) catch _ { panic("the script is out of order") }
    }
  }

  built
}

// The second component runs after the first. Returns its wait, if the order counts at the step.
fn waited(scripts: [Str], step: Size) -> Duration? {
  job = job_of(scripts.map(script => damaged(script)))
  turn = turn_for(job, order_of([[], [0]]), 1, step)
  if turn.after == [0] { turn.waited } else { none }
}

// The transfer takes 2 s.
const ice = "0 start 0, 1 compute 0, 16 wait 1, 23 compute 1, 38 wait 2, 45 compute 2"
const air = "0 start 0, 16 compute 0, 21 wait 1, 38 compute 1, 43 wait 2"
const ocean = "0 start 0, 1 compute 0, 11 wait 1, 22 compute 1, 32 wait 2, 44 compute 2"

test "a follower waits for its turn from when the first of any component left" {
  expect waited([ice, air], 0) == 0s and waited([ice, air], 1) == 15s
  expect waited([ice, air, ocean], 1) == 16s

  // It can't have waited before it arrived.
  expect waited([ice, air, ocean.replace("22 compute", "12 compute")], 1) == 17s
}

test "an order counts only if the follower began no sooner than the other arrived" {
  expect waited([ice, air.replace("16 compute", "15 compute")], 0) is none
  expect waited([ice, air.replace("38 compute", "37 compute")], 1) is none
}

test "an order counts only if both attend the step's exchanges" {
  expect waited([ice.replace("16 wait 1, 23 compute 1, ", ""), air], each(0, 1)) is none
  expect waited([ice.replace("38 wait 2, 45 compute 2", "38 wait 3"), air], 1) is none

  // This ice meets once on a date, where the atmosphere meets twice.
  twice = air.replace("43 wait 2", "43 wait 1")
  expect waited([ice, twice], 1) is none
  expect waited([ice.replace("38 wait 2", "38 wait 1"), twice], 1) == 15s
}

test "they're side by side if a lost line hides when the follower began" {
  expect waited([ice, air.replace("16 compute", "torn, 16 compute")], 0) is none
  expect waited([ice, air.replace("0 start 0, ", "")], 0) is none
  expect waited([ice, air.replace("38 compute 1", "torn")], 1) is none
}

test "a line that hides when the other left doesn't hide the turn" {
  torn = ice.replace("23 compute 1", "torn")
  expect waited([torn, air, ocean], 1) == 16s
  expect waited([torn, air], 1) == 17s
}

test "a step that's under way goes by the other's next arrival, or else by the step before" {
  (begun, lagging) = (air.replace(", 43 wait 2", ""), ice.replace(", 38 wait 2, 45 compute 2", ""))
  expect waited([ice, begun], 1) == 15s and waited([lagging, begun], 1) == 15s
  expect waited([lagging + ", 39 wait 2", begun], 1) is none
  expect waited([lagging, begun.replace("16 compute", "1 compute")], 1) is none
}
