// The most computing that a log's bytes vouch for, for claims. Time is vouched for only from a line
// that reads as `compute` to the very next line, and only if that can be read too.
import ./calendar { Calendar }
import ./entry { Entry }
import ./timeline { Timeline }

// `since` is the time of the latest line, if that read as `compute`.
pub spec data Vouched { micros: Int, since: Moment? }

pub spec fn Vouched.by(timeline: Timeline) -> Vouched {
  Vouched { micros: timeline.totals.computing.micros(), since: timeline.computing_from() }
}

// Goes on from what a timeline has been charged already.
pub spec fn Vouched.after(timeline: Timeline, bytes: [u8], calendar: Calendar) -> Vouched {
  if bytes.last() != '\n' { return Vouched.by(timeline) }
  Vouched.by(timeline).over(bytes[..bytes.size - 1].parts('\n'), calendar)
}

pub spec fn Vouched.over(self, lines: [[u8]], calendar: Calendar) -> Vouched {
  last = lines.last() else return self
  @over(lines[..lines.size - 1], calendar).then(last, calendar)
}

spec fn Vouched.then(self, line: [u8], calendar: Calendar) -> Vouched {
  parsed = Entry.parse(line, calendar) catch _ { return Vouched { ..self, since: none } }
  entry = parsed else return self
  if entry.event is :start { return Vouched { micros: 0, since: none } }
  computed = if @since is some(since) { max(entry.time.micros() - since.micros(), 0) } else { 0 }
  Vouched {
    micros: @micros + computed,
    since: if entry.event is :compute { entry.time } else { none },
  }
}

// The timeline has been charged no more than this, even counting what its next line will add.
pub spec fn Vouched.covers(self, timeline: Timeline) -> Bool {
  charged = timeline.totals.computing.micros()
  from = timeline.computing_from() else return charged <= @micros
  @since is some(since) and since >= from and charged + since.micros() - from.micros() <= @micros
}
