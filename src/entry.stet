// One line of a timing log, such as "2027-01-08T06:00:42.5Z wait 1850-02-30".
import time
import ./calendar { Calendar, ModelTime }

// What a component does from this line until its next.
pub type Event =
  | start  // It was launched, to carry on from the date.
  | compute
  | wait  // It has reached the exchange for the date.
  | save
  | saved  // Its restart files for the date are complete.
  | stop

pub data Entry { time: Moment, event: Event, date: ModelTime }

pub table Problem | message: Str {
  wrong_shape     | "expected a time, an event and a model date"
  bad_time        | "the time isn't like 2027-01-08T06:00:00Z"
  bad_event       | "the event is unknown"
  bad_date        | "the date isn't in this calendar"
  time_went_back  | "the time went backward"
  date_went_back  | "the date went backward"
}

// Returns none for a blank line or a comment.
pub fn Entry.parse(line: [u8], calendar: Calendar) -> Entry? {
  words = line.cut('#').0.words().list()
  if words.is_empty() { return none }
  [time_word, event_word, date_word] = words else fail Problem.wrong_shape
  Entry {
    time: time.parse(time_word) else fail Problem.bad_time,
    event: Event.from_name(event_word.utf8_lossy()) else fail Problem.bad_event,
    date: calendar.parse(date_word) else fail Problem.bad_date,
  }
}
