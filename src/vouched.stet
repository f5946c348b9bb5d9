// The most computing that a log's bytes vouch for, for claims. Time is vouched for only from a line
// that reads as `compute` to the very next line, and only if that can be read too, and is one that
// a component could have written next.
import ./calendar { Calendar }
import ./entry { Entry }
import ./timeline { Timeline }

// `since` is the latest line, if that read as `compute`.
pub spec data Vouched { micros: Int, since: Entry? }

pub spec fn Vouched.by(timeline: Timeline) -> Vouched {
  Vouched { micros: timeline.totals.computing.micros(), since: timeline.computing_from() }
}

// Goes on from what a timeline has been charged already.
pub spec fn Vouched.after(timeline: Timeline, bytes: [u8], calendar: Calendar) -> Vouched {
  if bytes.last() != '\n' { return Vouched.by(timeline) }
  Vouched.by(timeline).over(bytes[..bytes.size - 1].parts('\n'), calendar)
}

pub spec fn Vouched.over(self, lines: [[u8]], calendar: Calendar) -> Vouched {
  last = lines.last() else return self
  @over(lines[..lines.size - 1], calendar).then(last, calendar)
}

spec fn Vouched.then(self, line: [u8], calendar: Calendar) -> Vouched {
  parsed = Entry.parse(line, calendar) catch _ { return Vouched { ..self, since: none } }
  entry = parsed else return self
  if entry.event is :start { return Vouched { micros: 0, since: none } }
  computed = if @since is some(since) and can_follow(since, entry) {
    max(entry.time.micros() - since.time.micros(), 0)
  } else {
    0
  }

  Vouched { micros: @micros + computed, since: if entry.event is :compute { entry } else { none } }
}

// A component that's computing goes on to wait, to save or to stop, or else repeats its line.
spec fn can_follow(compute: Entry, next: Entry) -> Bool {
  next.event is :wait | :save | :stop or (next.event is :compute and next.date == compute.date)
}

// The timeline has been charged no more than this, even counting what its next line will add.
pub spec fn Vouched.covers(self, timeline: Timeline) -> Bool {
  charged = timeline.totals.computing.micros()
  from = timeline.computing_from() else return charged <= @micros
  @since is some(since)
    and since.date == from.date
    and since.time >= from.time
    and charged + since.time.micros() - from.time.micros() <= @micros
}
