import ./order { Order }
import ./pretend { Component, Model }
import ./samples { day, job_of, timeline_of }
import ./sampling
import ./schedule { Schedule }
import ./timeline { Timeline }

const every_5_days = Schedule { calendar: :equal_months, start: 0, interval: :days(5) }

fn cost_of(timelines: [Timeline]) -> Cost? {
  sampling.latest_in(job_of(timelines), every_5_days, Order.side_by_side())?.cost()
}

fn cost_in(logs: [Text]) -> Cost? { cost_of(logs.map(log => timeline_of(log))) }

// A day takes 10 s. The ocean saves for 30 s before the exchange, and the ice for 20 s after it.
const ocean: Text = "0 compute 3, 10 wait 4, 10 compute 4, 20 save 5, 50 saved 5, 50 wait 5, "
  + "50 compute 5, 60 wait 6"

const ice: Text = "0 compute 3, 4 wait 4, 10 compute 4, 14 wait 5, 50 save 5, 70 saved 5, "
  + "70 compute 5, 74 wait 6"

const leaves: Text = ", 74 compute 6"

test "a restart is shown in full once all have left the next exchange" {
  expect cost_in([ocean + leaves, ice]) is none
  expect cost_in([ocean + leaves, ice + leaves]) == Cost { before: 30s, after: 14s, finish: 20s }
}

test "a restart isn't measured unless all saved it, and all attended its exchange" {
  left_out = each("70 saved 5, ", "50 save 5, ", "14 wait 5, ")
  expect cost_in([ocean + leaves, ice.replace(left_out, "") + leaves]) is none
}

test "a restart isn't measured if another save shares its steps" {
  crowded = ice.replace("10 compute 4", "10 save 4, 10 saved 4, 10 compute 4")
  expect cost_in([ocean + leaves, crowded + leaves]) is none
}

test "a restart with a line lost in a save is passed over for the one before" {
  var model = Model.new([Component { step: 10, save: 30, saves: :after }], every_5_days)
  model.play(1)
  model.components[0].save = 99
  model.play(2)
  var damaged = Timeline.new()
  for line in model.logs[0] {
    damaged.add(line, :equal_months)
    if line.event is :save and line.date == day(10) { damaged.mark_lost_line() }
  }

  expect cost_of([damaged]) == Cost { before: 0s, after: 30s, finish: 30s }
}

test "one slow transfer doesn't make later restarts seem to finish early" {
  log: Text = "0 compute 3, 9 wait 4, 10 compute 4, 19 save 5, 49 saved 5, 49 wait 5, "
    + "900 compute 5, 909 wait 6, 910 compute 6"
  expect cost_in([log]) == Cost { before: 30s, after: 0s, finish: -1s }
}
