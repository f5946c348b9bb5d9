// run.json, which describes the run and its booking.
import json { Json }
import time
import ./calendar { Calendar }
import ./order { Order }
import ./schedule { Interval, Schedule }
import ./timeline { Span }

// A component's log is NAME.log.
pub type Name = Text where is_plain_name(it), "must be letters, digits, - and _"

pub type Names = List<Name>
  where it.size > 0 and has_no_repeats(it), "must name each component once"

pub data Config {
  name: Text,
  components: Names,
  plan: Schedule,
  booking_ends: Moment,
  margin: Span,
  order: Order = Order.side_by_side(),
  stop_every: Interval? = none,
}

data Written {
  name: Text,
  components: Names,
  calendar: Text,
  start: Text,
  restart_every: Text,
  booking_ends: Moment,
  margin: Text = "5m",
  runs_after: Map<Text, List<Text>> = Map(),
  stop_every: Text? = none,
}

Written is Json { null_is_none = false }

pub fn Config.parse(source: [u8]) -> Config {
  written = json.decode_strict<Written>(source)
  chosen = Calendar.from_cf_name(written.calendar) else fail invalid(
    "calendar",
    "must be 360_day, noleap, all_leap, julian or proleptic_gregorian",
  )
  Config {
    name: written.name,
    components: written.components,
    plan: Schedule {
      calendar: chosen,
      start: chosen.parse(written.start)
        else fail invalid("start", "must be a date in the run's calendar, such as 1850-01-01"),
      interval: parse_interval("restart_every", written.restart_every),
    },
    booking_ends: written.booking_ends,
    margin: parse_span(written.margin) else fail invalid("margin", "must be like 90s, 5m or 1h"),
    order: parse_order(written),
    stop_every: written.stop_every.map(text => parse_interval("stop_every", text)),
  }
}

// A recommended save has to be predicted to finish by this time.
pub fn Config.deadline(self) -> Moment { @booking_ends - @margin }

// The dates that are a whole number of `stop_every` from the start. They needn't be restarts.
pub fn Config.stop_plan(self) -> Schedule? {
  claim result?.interval == @stop_every
  claim if result is some(stops) {
    stops.start == @plan.start and stops.calendar == @plan.calendar
  }

  Schedule { ..@plan, interval: try @stop_every }
}

fn parse_interval(field: Str, text: Str) -> Interval {
  Interval.parse(text) else fail invalid(field, "must be like 5 days, 3 months or 1 year")
}

fn parse_span(text: Str) -> Span? { Span.of(try time.parse_duration(text)) }

fn parse_order(written: Written) -> Order {
  Order.of(written.components.map(name => name[..]), written.runs_after) catch problem {
    fail invalid("runs_after", match problem {
      :unknown(name) => "{name} isn't one of the components"
      :repeated(name) => "{name} is in the same list twice"
      :circle => "goes round in a circle"
    })
  }
}

fn invalid(field: Str, take reason: LogLine) -> json.Error { json.Error { path: field, reason } }

fn is_plain_name(name: Str) -> Bool {
  name.size > 0 and name.bytes.all(byte => byte.is_letter() or byte.is_digit() or byte is '-' | '_')
}

fn has_no_repeats(names: [Name]) -> Bool { Set.of(names).size == names.size }
