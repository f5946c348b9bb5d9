// Whether the logs' times are fine enough to settle the recommended date.
import ./exchanges { Exchange, Part }
import ./forecast { Forecast }
import ./restarts { RestartPoint }
import ./run { Run }
import ./stop

// The recent times are all whole seconds, and their rounding could move the recommended save by
// more than the margin.
pub fn is_too_coarse(current: Run, now: Moment) -> Bool {
  :running(expected) = current.outlook(now) else return false
  point = stop.recommend(current, now) else return false
  point != current.last_complete
    and current.recent().all(exchange => exchange.parts.all(part => is_in_whole_seconds(part)))
    and most_seconds_out(current, expected, point) > current.config.margin.float_seconds()
}

fn is_in_whole_seconds(part: Part) -> Bool {
  spans = [
    part.arrived - Moment.epoch(),
    part.times.computing,
    part.times.waiting,
    part.times.saving,
  ]
  spans.all(span => span.micros() % 1_000_000 == 0)
}

// Each span that's measured may be a second out, and that's repeated as often as the span is. The
// recent steps are repeated without their saves, and the sample's saves once for each restart. So
// the errors of a save that's in both mostly cancel.
fn most_seconds_out(current: Run, expected: Forecast, point: RestartPoint) -> F64 {
  window = current.recent()
  paces = F64(point.date - expected.from_date) / F64(expected.pace.model_seconds)
  intervals = F64(expected.plan.first_from(point.date) - expected.next + 1)

  sampled: [Exchange] = if current.sample is some(sample) { sample.restart.around[1..] } else { [] }
  older = sampled.partition_point(one => one.date <= window[0].date or one.met() < window[0].met())
  in_both = saves_in(sampled[older..])
  in_window = saves_in(window[1..]) - in_both
  in_sample = max(saves_in(sampled), current.names().size) - in_both

  // The forecast's own start and the restart's end add a second each.
  paces * F64(1 + in_window)
    + intervals * F64(in_sample)
    + (paces - intervals).abs() * F64(in_both)
    + 2.0
}

fn saves_in(steps: [Exchange]) -> Int {
  steps.sum(exchange => exchange.parts.count(part => part.lost_to_saves > 0s))
}
