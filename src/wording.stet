// Numbers and times, as the screen words them.
import time

// The two largest units, rounded down.
pub fn duration(span: Duration) -> Text {
  if span < 0s { return "-{duration(-span)}" }
  seconds = span.seconds()
  match seconds {
    _ if span == 0s => "0s"
    0 => "{span.ms()}ms"
    1..=9 => "{seconds}.{span.ms() / 100 % 10}s"
    10..=59 => "{seconds}s"
    60..=3599 => "{seconds / 60}m {(seconds % 60).zero_pad(2)}s"
    3600..=86_399 => "{seconds / 3600}h {(seconds / 60 % 60).zero_pad(2)}m"
    else => "{seconds / 86_400}d {(seconds / 3600 % 24).zero_pad(2)}h"
  }
}

pub fn utc(moment: Moment) -> Text {
  "{time.date(moment)} {time.time_of_day(moment.round_down(1s))}"
}

pub fn percent(part: Duration, whole: Duration) -> Text {
  if whole == 0s { return "-" }
  "{(100.0 * part.float_seconds() / whole.float_seconds()).to_fixed(0)}%"
}

// Models run at anything from a few days to centuries a day.
pub fn years(count: F64) -> Text {
  count.to_fixed(if count < 1.0 { 3 } else if count < 100.0 { 2 } else { 0 })
}

test duration {
  0s     => "0s"
  40ms   => "40ms"
  9990ms => "9.9s"
  59s    => "59s"
  -61s   => "-1m 01s"
  1h     => "1h 00m"
  49h    => "2d 01h"
}

expect percent(1s, 3s) == "33%" and percent(0s, 0s) == "-"
expect years(0.0421) == "0.042" and years(14.2) == "14.20" and years(240.4) == "240"
expect utc(Moment.epoch() + 60_500ms) == "1970-01-01 00:01:00"
