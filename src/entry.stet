// One line of a timing log, such as "2027-01-08T06:00:42.5Z wait 1850-02-30".
import time
import ./calendar { Calendar, ModelTime }

// What a component does from this line until its next.
pub type Event =
  | start  // It was launched, to carry on from the date.
  | compute
  | wait  // It has reached the exchange for the date.
  | save
  | saved  // Its restart files for the date are complete.
  | stop

pub data Entry { time: Moment, event: Event, date: ModelTime }

pub table Problem | message: Str {
  wrong_shape     | "expected a time, an event and a model date"
  bad_time        | "the time isn't like 2027-01-08T06:00:00Z"
  bad_event       | "the event is unknown"
  bad_date        | "the date isn't in this calendar"
  bad_comment     | "a comment has swallowed another line"
  time_went_back  | "the time went backward"
  date_went_back  | "the date went backward"
  date_jumped     | "the date jumped by over 100 years"
}

// Returns none for a blank line or a comment.
pub fn Entry.parse(line: [u8], calendar: Calendar) -> Entry? {
  // Only a line with no words outside its comment is passed over. Any other is read word for word.
  spec written = line.cut('#').0.word_list()
  claim if succeeds {
    match result {
      none => written.is_empty()
      some(entry) => written.size == 3
        and time.parse(written[0]) == entry.time
        and written[1] == entry.event.name.bytes
        and calendar.parse(written[2]) == entry.date
    }
  }

  (fields, comment) = line.cut('#')
  if comment is some(text) and hides_a_line(text, calendar) { fail Problem.bad_comment }
  words = fields.words().list()
  if words.is_empty() { return none }
  [time_word, event_word, date_word] = words else fail Problem.wrong_shape
  Entry {
    time: time.parse(time_word) else fail Problem.bad_time,
    event: event_named(event_word) else fail Problem.bad_event,
    date: calendar.parse(date_word) else fail Problem.bad_date,
  }
}

fn event_named(word: [u8]) -> Event? { Event.all.first_where(event => event.name.bytes == word) }

// A comment that loses its newline takes in the next line, which may have begun a wait. That shows
// as the end of a time, an event and a date, or as the zeros that a crash leaves in a file.
fn hides_a_line(comment: [u8], calendar: Calendar) -> Bool {
  if comment.has(0) { return true }
  words = comment.words().list()
  for index in 2..words.size {
    if words[index - 2].count(byte => byte == ':') >= 2
        and event_named(words[index - 1]) is not none
        and calendar.parse(words[index].cut('#').0) is not none {
      return true
    }
  }

  false
}
