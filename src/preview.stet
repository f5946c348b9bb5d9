// What the rest of the job would be like if one component were faster from now on.
import ./exchanges
import ./forecast { Forecast }
import ./pace
import ./replay { Speedup }
import ./run { Run }

pub data Preview { forecast: Forecast, bottleneck: Size? }

// `actual` is the run's own forecast. Returns none if the exchanges would take no time at all.
pub fn Preview.of(current: Run, actual: Forecast, speedup: Speedup) -> Preview? {
  components = current.names().size
  window = replay.replay(current.recent(), components, :faster(speedup))
  Preview {
    forecast: Forecast { ..actual, pace: try pace.between_saves(window, components) },
    bottleneck: exchanges.bottleneck(exchanges.blame_over(window, components)),
  }
}
