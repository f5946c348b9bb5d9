import ./entry { Entry }
import ./history { History }
import ./order { Order }
import ./pretend { Component, Model }
import ./samples { at, first_in_turns, history_of, job_of }
import ./schedule { Schedule }
import ./timeline { Timeline }

fn first_cause(ocean: Text, ice: Text) -> Cause { cause_of(history_of([ocean, ice]).exchanges, 0) }

test "the cause is what made the difference, and not what took longest" {
  ocean: Text = "0 save 0, 30 saved 0, 30 compute 0, 34 wait 1, 40 compute 1"
  expect first_cause(ocean, "0 save 0, 30 saved 0, 30 compute 0, 39 wait 1, 40 compute 1")
    == :late(1, :computing)
  expect first_cause(ocean, "0 save 0, 35 saved 0, 35 compute 0, 39 wait 1, 40 compute 1")
    == :late(1, :saving)
  expect first_cause(ocean, "0 compute 0, 35 wait 1, 40 compute 1") == :transfer
}

type Days = Int where 1 <= it <= 3
type Seconds = Int where 1 <= it <= 100
type Slowness = computing | saving | starting | launched_late | transfer

test "whatever makes one of two equal components late is given as the cause, at any rates" (
  days_per_step: (Days, Days),
  day_seconds: Seconds,
  extra: Seconds,
  slowness: Slowness,
) {
  var components = [days_per_step.0, days_per_step.1].map(days => Component {
    step: days * day_seconds,
    save: 0,
    saves: :after,
    days_per_step: days,
  })

  edit slow = components[1]
  match slowness {
    :computing => slow.step += extra
    :saving => slow.save = extra
    :starting | :launched_late => slow.startup = extra
    :transfer => slow.transfer = extra
  }

  var model =
    Model.new(components, Schedule { calendar: :equal_months, start: 0, interval: :days(6) })
  model.play(3)
  var timelines = List.filled(2, Timeline.new())
  for component, log in model.logs {
    for line in log {
      is_late = slowness is :launched_late and component == 1 and line.event is :start
      timelines[component].add(
        if is_late { Entry { ..line, time: at(extra) } } else { line },
        :equal_months,
      )
    }
  }

  var history = History.new(2)
  history.catch_up(job_of(timelines), Order.side_by_side())
  causes = List
    .filled_by(history.exchanges.size, position => cause_of(history.exchanges, position))
    .filter(cause => cause != :transfer)
  activity: Activity = match slowness {
    :computing => :computing
    :saving => :saving
    :starting | :launched_late => :other
    :transfer => :waiting
  }

  expect causes.all(cause => cause == :late(1, activity))
  expect not causes.is_empty() or slowness is :transfer
}

test "a chain's cause is its longest work, and the transfer only if that took longer still" {
  (second, transfer, cause) = each<(Int, Int, Cause)>(
    (5, 5, :late(1, :computing)),
    (6, 0, :late(0, :computing)),
    (5, 6, :transfer),
  )
  left = 5 + second + transfer
  history = first_in_turns([[1], []], [(5, 5 + second, left), (0, 5, left)])
  expect cause_of(history.exchanges, 0) == cause
}
