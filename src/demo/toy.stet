// A pretend climate model, which only makes timing logs. It has twelve months of 30 days, couples
// once a day and saves once a month.
import random

pub table Component | compute_time: Duration | save_time: Duration {
  atmosphere        | 1800ms                 | 4s
  ocean             | 2600ms                 | 9s
  ice               | 700ms                  | 1500ms
}

const transfer_time = 80ms

pub data Line { component: Component, time: Moment, event: Text, day: Int }

pub fn Line.text(self) -> Text {
  date = "{1850 + @day / 360}-{(@day / 30 % 12 + 1).zero_pad(2)}-{(@day % 30 + 1).zero_pad(2)}"
  "{@time} {@event} {date}\n"
}

// All the lines of a job that's killed at `end`, in the order that they're written.
pub fn job(start: Moment, end: Moment) -> List<Line> {
  var rng = random.new(1850), day = 0
  var lines = Component.all.map(component => Line { component, time: start, event: "start", day })
  var ready = Component.all.map(_ => start + 2s)
  while ready[0] < end {
    var met = start
    for index, component in Component.all {
      arrived = ready[index] + day_time(component, day, edit rng)
      lines.push(Line { component, time: ready[index], event: "compute", day })
      lines.push(Line { component, time: arrived, event: "wait", day: day + 1 })
      met = max(met, arrived)
    }

    day += 1
    for index, component in Component.all {
      ready[index] = met + transfer_time
      if day % 30 == 0 {
        lines.push(Line { component, time: ready[index], event: "save", day })
        ready[index] += component.save_time
        lines.push(Line { component, time: ready[index], event: "saved", day })
      }
    }
  }

  lines.filter(line => line.time < end).sorted_by(line => line.time)
}

fn day_time(component: Component, day: Int, edit rng: random.Rng) -> Duration {
  extra = match component {
    :atmosphere if day % 30 == 29 => 2500ms  // It writes its monthly means.
    :ice if rng.below(60) == 0 => 8s         // Its solver is slow to converge.
    else => 0s
  }

  component.compute_time * (90 + rng.below(21)) / 100 + extra
}

test "each component's log is in order, and ends with the job" {
  lines = job(Moment.epoch(), Moment.epoch() + 5m)
  expect lines.all(line => line.time < Moment.epoch() + 5m)
  component = each(Component.all)
  at_first_save = lines.filter(line => line.component == component and line.day == 30)
  expect at_first_save.map(line => line.event) == ["wait", "save", "saved", "compute"]
  expect at_first_save[0].text().ends_with(" wait 1850-02-01\n")
}
