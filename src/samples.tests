// Builds logs for other modules' tests.
import ./calendar { seconds_per_day }
import ./entry { Entry, Event }
import ./exchanges { History }
import ./timeline { Timeline }

pub fn at(second: Int) -> Moment { Moment.epoch() + 1s * second }

pub fn day(number: Int) -> Int { number * seconds_per_day }

// Reads a short form of a log, such as "0 compute 0, 8 wait 1": the second, the event and the day.
pub fn entries(script: Str) -> List<Entry> {
  script.split(',').filter(line => not line.is_blank()).map(line => {
    [second, event, date] = line.words().list() else panic("a line has three words")
    Entry {
      time: at(second.to_int() else panic("a second is a number")),
      event: Event.from_name(event) else panic("there's no such event"),
      date: day(date.to_int() else panic("a day is a number")),
    }
  })
}

pub fn timeline_of(script: Str) -> Timeline {
  var built = Timeline.new()
  for line in entries(script) {
    built.add(line) catch _ { panic("the script is out of order") }
  }

  built
}

pub fn history_of(scripts: [Text]) -> History {
  var history = History.new(scripts.size)
  history.catch_up(scripts.map(script => timeline_of(script)))
  history
}

// The logs of a run with an exchange each day, whose transfer takes a second. `days` has the
// seconds that each component computes for on each day. After every `save_every` days, all of them
// save.
pub fn coupled_run(days: [List<Int>], save_every: Int = 5, save_seconds: Int = 0) -> List<Text> {
  var logs = List<Text>.filled(days[0].size, "0 start 0, 0 compute 0"), second = 0
  for index, computing in days {
    date = index + 1
    left = second + (computing.max() else 0) + 1
    saves = date % save_every == 0
    resumed = if saves { left + save_seconds } else { left }
    for component, seconds in computing {
      logs[component] += ", {second + seconds} wait {date}"
      if saves {
        logs[component] += ", {left} save {date}, {resumed} saved {date}"
      }

      logs[component] += ", {resumed} compute {date}"
    }

    second = resumed
  }

  logs
}
