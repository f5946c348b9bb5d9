// Damages a log's bytes in every place, and checks that none of its waiting becomes computing.
//
// Two kinds of damage are left out, since the result is a log that a component could really have
// written: a time whose digits are changed, and lines whose loss leaves no trace.
import ./entry { Entry }
import ./run { Run }
import ./samples { entries, log_text, run_of }
import ./tail { News }

// Each of the three steps computes for a second. Every wait and save is longer than all of them
// together, so it shows if any one is charged as computing.
const script: Text = "0 start 3, 0 compute 3, 1 wait 4, 100 compute 4, 101 save 5, 200 saved 5, "
  + "200 wait 5, 300 compute 5, 301 wait 6, 400 compute 6"

const computed = 3s

// What follows each line's date.
table Ending    | text: Str {
  plain         | "\n"
  windows       | "\r\n"
  comment       | "  # step\n"
  comment_below | "\n# step\n\n"
}

fn log_with(ending: Ending) -> List<u8> { log_text(script).replace("\n", ending.text).into_bytes() }

fn after_reading(log: [u8]) -> Run {
  var control = run_of([])
  control.take_in(0, News { lines: copy log[..(log.find_last('\n') else -1) + 1] })
  control
}

fn computing_in(log: [u8]) -> Duration { after_reading(log).timelines[0].totals.computing }

fn line_start(log: [u8], place: Size) -> Size { (log[..place].find_last('\n') else -1) + 1 }

fn is_in_time(log: [u8], place: Size) -> Bool { not log[line_start(log, place)..place].has(' ') }

test "an undamaged log is charged in full, with no warning" {
  control = after_reading(log_with(each(Ending.all)))
  expect control.timelines[0].totals.computing == computed
  expect control.timelines[0].totals.waiting == 298s and control.logs[0].bad_lines == 0
}

test "no waiting is charged as computing, whichever byte is changed" {
  log = log_with(each(Ending.all))
  byte = each<u8>(0, '\n', '\r', ' ', '#', '-', '.', ':', '0', '9', 'T', 'Z', 'd', 255)
  for place in 0..log.size {
    if byte.is_digit() and log[place].is_digit() and is_in_time(log, place) { continue }
    var damaged = copy log
    damaged[place] = byte
    expect computing_in(damaged) <= computed
  }
}

test "no waiting is charged as computing, wherever a line is torn, with or without its newline" {
  log = log_with(each(Ending.all))
  keeps_newline = each(false, true)
  for place in 0..log.size {
    if place == line_start(log, place) { continue }
    newline = place + log[place..].find_or_end('\n')
    resumes = if keeps_newline { newline } else { newline + 1 }
    expect computing_in(concat([log[..place], log[resumes..]])) <= computed
  }
}

test "no waiting is charged as computing, wherever a crash leaves a run of zero bytes" {
  log = log_with(each(Ending.all))
  length = each(5, 40, 60, 130)
  for place in 0..log.size - length {
    expect computing_in(concat([log[..place], List.filled(length, u8(0)), log[place + length..]]))
      <= computed
  }
}

test "no waiting is charged as computing, wherever other output lands in the log" (
  output: List<u8>,
  place: u16,
  ending: Ending,
) {
  log = log_with(ending)
  at = place % log.size
  if is_in_time(log, at) and output.all(byte => byte.is_digit()) { return }
  expect computing_in(concat([log[..at], output, log[at..]])) <= computed
}

// The log shows nothing missing between these two lines.
fn is_seamless(first: Entry, second: Entry) -> Bool {
  first.event is :compute and second.event is :wait | :save | :stop
}

test "no waiting is charged as computing, whichever lines vanish, so long as that shows" {
  lines = script.split(',').map(line => "{line}")
  whole = entries(script)
  for choice in 0..1 << lines.size {
    kept = List.filled_by(lines.size, index => index).filter(index => (choice >> index) % 2 == 1)
    var seamless = 0s
    for place in 1..kept.size {
      (first, second) = (whole[kept[place - 1]], whole[kept[place]])
      if is_seamless(first, second) { seamless += second.time - first.time }
    }

    expect computing_in(log_text(kept.map(index => lines[index]).join(","))) == seamless
  }
}
