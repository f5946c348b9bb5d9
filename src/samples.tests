// Builds logs for other modules' tests.
import ./calendar { Calendar, seconds_per_day }
import ./entry { Entry, Event }
import ./history { History }
import ./config { Config }
import ./order { Order }
import ./run { Run }
import ./schedule { Schedule }
import ./tail { News }
import ./timeline { Timeline }

pub fn at(second: Int) -> Moment { Moment.epoch() + 1s * second }

pub fn day(number: Int) -> Int { number * seconds_per_day }

// Reads a short form of a log, such as "0 compute 0, 8 wait 1": the second, the event and the day.
pub fn entries(script: Str) -> List<Entry> {
  script.split(',').filter(line => not line.is_blank()).map(line => {
    [second, event, date] = line.words().list() else panic("a line has three words")
    Entry {
      time: at(second.to_int() else panic("a second is a number")),
      event: Event.from_name(event) else panic("there's no such event"),
      date: day(date.to_int() else panic("a day is a number")),
    }
  })
}

pub fn timeline_of(script: Str) -> Timeline {
  var built = Timeline.new()
  for line in entries(script) {
    built.add(line, :equal_months) catch _ { panic("the script is out of order") }
  }

  built
}

pub fn job_of(timelines: [Timeline]) -> List<Frozen<Timeline>> {
  timelines.map(own => Frozen.of(own))
}

// `lists` has the components that each one runs after, by their positions.
pub fn order_of(lists: [List<Size>]) -> Order {
  names = List.filled_by(lists.size, index => "{index}")
  var named = Map<Text, List<Text>>()
  for index, list in lists { named[names[index]] = list.map(leader => names[leader]) }
  Order.of(names.map(name => name[..]), named) catch _ { panic("the order is invalid") }
}

pub fn history_of(scripts: [Text]) -> History {
  var history = History.new(scripts.size)
  history.catch_up(job_of(scripts.map(script => timeline_of(script))), Order.side_by_side())
  history
}

// The first exchange of components that begin, arrive and leave at these seconds.
pub fn first_in_turns(lists: [List<Size>], seconds: [(Int, Int, Int)]) -> History {
  var history = History.new(seconds.size)
  logs = seconds.map(((began, arrived, left)) => {
    timeline_of("0 start 0, {began} compute 0, {arrived} wait 1, {left} stop 1")
  })

  history.catch_up(job_of(logs), order_of(lists))
  history
}

// The logs of a run with an exchange each day, whose transfer takes a second. `days` has the
// seconds that each component computes for on each day. After every `save_every` days, all of them
// save.
pub fn coupled_run(days: [List<Int>], save_every: Int = 5, save_seconds: Int = 0) -> List<Text> {
  var logs = List<Text>.filled(days[0].size, "0 start 0, 0 compute 0"), second = 0
  for index, computing in days {
    date = index + 1
    left = second + (computing.max() else 0) + 1
    saves = date % save_every == 0
    resumed = if saves { left + save_seconds } else { left }
    for component, seconds in computing {
      logs[component] += ", {second + seconds} wait {date}"
      if saves {
        logs[component] += ", {left} save {date}, {resumed} saved {date}"
      }

      logs[component] += ", {resumed} compute {date}"
    }

    second = resumed
  }

  logs
}

pub fn log_text(script: Str) -> Text {
  entries(script)
    .map(line => "{line.time} {line.event.name} {Calendar.equal_months.format(line.date)}\n")
    .join("")
}

pub fn news(script: Str) -> News { News { lines: log_text(script).into_bytes() } }

// A run of ocean and ice that saves every five days, with a margin of a minute.
pub fn run_of(scripts: [Text], booking_ends: Moment = at(1000)) -> Run {
  plan = Schedule { calendar: :equal_months, start: 0, interval: :days(5) }
  var built = Run.new(Config {
    name: "control",
    components: ["ocean", "ice"],
    plan,
    booking_ends,
    margin: 1m,
  })

  for component, script in scripts { built.take_in(component, news(script)) }
  built
}

// A day takes 10 s, and every fifth is followed by a save of 30 s. The first component is the slow
// one.
pub fn steady_logs(days: Size) -> List<Text> {
  coupled_run(List<List<Int>>.filled(days, [9, 4]), 5, 30)
}

// What a run.json says, in the 360_day calendar. A field that's none is left out.
pub data RunJson {
  components: List<Text> = ["atmosphere", "ocean"],
  start: Text = "1850-01-01",
  restart_every: Text = "1 month",
  booking_ends: Int = 30_500,  // In seconds.
  margin: Text? = none,
  stop_every: Text? = none,
  runs_after: Text? = none,  // As JSON.
}

pub fn RunJson.text(self) -> Text {
  names = @components.map(name => "\"{name}\"").join(", ")
  var fields = "\"name\": \"control\", \"components\": [{names}], \"calendar\": \"360_day\", "
    + "\"start\": \"{@start}\", \"restart_every\": \"{@restart_every}\", "
    + "\"booking_ends\": \"{at(@booking_ends)}\""
  if @margin is some(margin) { fields += ", \"margin\": \"{margin}\"" }
  if @stop_every is some(interval) { fields += ", \"stop_every\": \"{interval}\"" }
  if @runs_after is some(lists) { fields += ", \"runs_after\": {lists}" }
  "\{{fields}}"
}

// The run.json for `run_of`.
pub const ocean_and_ice = RunJson {
  components: ["ocean", "ice"],
  start: "0000-01-01",
  restart_every: "5 days",
  booking_ends: 1000,
  margin: "1m",
}

pub fn config_text(booking_ends: Int = 1000) -> Text {
  RunJson { ..ocean_and_ice, booking_ends }.text()
}
