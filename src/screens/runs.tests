// The pretend runs that several of this folder's subjects watch.
import ../entry { Entry }
import ../pretend { Component, Model, SaveTiming, SecondExchange }
import ../samples { day }
import ../schedule { Interval, Schedule }

pub const usual_air = Component { step: 20, save: 60, saves: :after }
pub const usual_ocean = Component { step: 10, save: 60, saves: :after }

// A run from 1850-01-01, which has yet to be played.
pub fn from_1850(
  take components: List<Component>,
  interval: Interval = :months(1),
  second_exchange: SecondExchange = :on_no_date,
  tick: Duration = 1s,
) -> Model {
  plan = Schedule { calendar: :equal_months, start: day(1850 * 360), interval }
  var model = Model.new(components, plan, tick: tick)
  model.second_exchange = second_exchange
  model
}

// Both log `compute 1850-04-11` at 2,180 s.
pub fn usual_run() -> Model { from_1850([usual_air, usual_ocean]).played(4) }

pub fn saving_on(component: Component, take days: List<Int>, seconds: Int = 60) -> Component {
  Component { ..component, extras: :days_of_month(days), extra_save: seconds }
}

// The ocean always has as much to do as the atmosphere, and saves after the exchange.
pub fn evenly_matched(atmosphere: SaveTiming) -> Model {
  from_1850([
    Component { step: 20, save: 60, saves: atmosphere },
    Component { step: 20, save: 60, saves: :after },
  ]).played(4)
}

// The ocean is quick to compute and slow to save.
pub fn quick_ocean(saves: SaveTiming) -> Model {
  from_1850([Component { step: 20, save: 30, saves }, Component { step: 5, save: 45, saves }])
    .played(4)
}

// The atmosphere computes for twice as long as the ocean, and each takes a second to start.
pub fn uneven(transfer: Int = 0) -> Model {
  from_1850([
    Component { step: 20, save: 60, saves: :after, startup: 1, transfer },
    Component { step: 10, save: 60, saves: :after, startup: 1, transfer },
  ]).played(4)
}

// Each log as far as its `wait` for the exchange that ends this many days.
pub fn lines_until(model: Model, days: Int) -> List<List<Entry>> {
  model.logs.map(log => {
    end = log.find_where(line => line.event is :wait and line.date == model.plan.start + day(days))
    copy log[..(end else panic("the run is too short")) + 1]
  })
}
