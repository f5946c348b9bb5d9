// What the rest of the job would be like if one component were faster from now on.
import ./exchanges
import ./forecast { Forecast }
import ./pace { Pace }
import ./replay { Speedup }
import ./restarts { RestartPoint }
import ./run { Run }
import ./schedule { RestartNumber }

// `faster` starts late, by all that the speed-up would have taken off the computing that's been
// done since the last exchange. So until it has caught up, `actual` is the better prediction.
pub type Preview { actual: Forecast, faster: Forecast, pub readonly bottleneck: Size? }

// `actual` is the run's own forecast.
pub fn Preview.as_is(current: Run, actual: Forecast) -> Preview {
  Preview { actual, faster: actual, bottleneck: exchanges.bottleneck(current.recent_blame()) }
}

// Returns none if the exchanges would take no time at all.
pub fn Preview.of(current: Run, actual: Forecast, speedup: Speedup, now: Moment) -> Preview? {
  proved require current.forecast?.pace == actual.pace

  // The recent steps are shortened by no more than the percentage of the computing in them.
  claim if result is some(previewed) {
    previewed.pace().model_seconds == actual.pace.model_seconds
      and 100 * (actual.pace.elapsed - previewed.pace().elapsed).micros()
        <= speedup.percent * replay.micros_computed(current.recent()[1..], speedup.component)
  }

  components = current.names().size
  window = replay.replay(current.recent(), components, :faster(speedup))
  spec plain = replay.replay(current.recent(), components, :no_saves)
  done = current.timelines[speedup.component].computing_since(actual.from_date, now)
  faster = Forecast {
    ..actual,
    from_time: actual.from_time + speedup.time_cut(done),
    pace: try pace.between_saves(window, components),
    // There may be less waiting for a save to hide in, or more.
    cost: current.sample?.sped_up(speedup).cost() else actual.cost,
  }

  spec both = replay.replay(window, components, :no_saves)
  proof replay.gain_is_limited(current.recent(), speedup, plain, window, both, window.size)
  proof replay.cut_is_a_share(current.recent()[1..], speedup)

  bottleneck = exchanges.bottleneck(exchanges.blame_over(window, components))
  Preview { actual, faster, bottleneck }
}

pub fn Preview.pace(self) -> Pace { @faster.pace }

// How long each restart would hold the run up.
pub fn Preview.hold_up(self) -> Duration { @faster.cost.before + @faster.cost.after }

pub fn Preview.next_restart(self) -> RestartPoint? { @predict(@actual.next) }

pub fn Preview.predict(self, number: RestartNumber) -> RestartPoint? {
  [@actual, @faster].filter_map(way => way.predict(number)).min_by(point => point.finished)
}

pub fn Preview.last_point_by(self, deadline: Moment) -> RestartPoint? {
  @predict(try [@actual, @faster].filter_map(way => way.last_by(deadline)).max())
}
