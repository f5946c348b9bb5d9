// Finds all that the user should be warned of. src/view_warnings.stet words it and draws it.
import ./calendar { ModelTime }
import ./clocks { Mismatch }
import ./folder { Folder }
import ./precision
import ./restarts
import ./run { BadLine, Run }
import ./stop
import ./tallies { Tally }

pub type Warning =
  | unreadable_file(message: Text)
  | skipped_lines(component: Size, latest: BadLine, count: Size)
  | missing_line(component: Size, next_number: Size)
  | clocks_differ(Mismatch)
  | doubtful_order(Tally)
  | missed_restart(ModelTime)
  | no_save_timed
  | no_restart_timed
  | whole_seconds
  | odd_stop_date(ModelTime)

// Returns them in the order that they're shown.
pub fn find(source: Folder, now: Moment) -> List<Warning> {
  source.problems.map(message => Warning.unreadable_file(message))
    + about_logs(source.run)
    + about_predictions(source.run, now)
}

fn about_logs(current: Run) -> List<Warning> {
  var found = List<Warning>()
  for component, log in current.logs {
    if log.latest_bad_line is some(line) {
      found.push(:skipped_lines(component, line, log.bad_lines))
    }

    if log.latest_after_missing is some(number) { found.push(:missing_line(component, number)) }
  }

  if current.recent_mismatch() is some(mismatch) { found.push(:clocks_differ(mismatch)) }
  for tally in current.doubtful_orders() { found.push(:doubtful_order(tally)) }
  if current.last_missed is some(date) { found.push(:missed_restart(date)) }
  found
}

fn about_predictions(current: Run, now: Moment) -> List<Warning> {
  var found = List<Warning>()
  if current.forecast is not none {
    if restarts.save_time(current.timelines) is none {
      found.push(:no_save_timed)
    } else if current.sample is none {
      found.push(:no_restart_timed)
    }
  }

  if precision.is_too_coarse(current, now) { found.push(:whole_seconds) }
  if stop.odd_date(current, now) is some(date) { found.push(:odd_stop_date(date)) }
  found
}
