// The warnings below every page.
part of view

const warning_time = 3s

// They take turns, in room for the tallest, so that the page above keeps still.
fn warning_line(current: Run, found: [Warning]) {
  texts = found.map(warning => warning_text(current, warning))
  rows = texts.map(text => text.lines().size).max() else return
  ui.column(height: :fixed(rows), () => {
    for line in text_in_turn(texts, ui.elapsed()).lines() { ui.label(line, style: doubtful) }
  })
}

// The one whose turn it is, with its number if there are several.
fn text_in_turn(texts: [Text], elapsed: Duration) -> Text {
  turn = elapsed / warning_time % texts.size
  if texts.size > 1 { "[{turn + 1}/{texts.size}] {texts[turn]}" } else { texts[turn] }
}

fn warning_text(current: Run, warning: Warning) -> Text {
  names = current.names()
  match warning {
    :unreadable_file(message) => message
    :skipped_lines(component, latest, count) => {
      skipped = count.with_noun("line", "lines")
      "{names[component]}.log:{latest.number}: {latest.problem.message} ({skipped} skipped)"
    }
    :missing_line(component, number) =>
      "{names[component]}.log:{number}: a line is missing before this one"
    :clocks_differ(found) =>
      "{names[found.leaver]} left {duration(found.gap)} before {names[found.arriver]} arrived\n"
        + "Clocks may differ, or coupling may lag"
    :doubtful_order(tally) => "runs_after: {names[tally.follower]} ran after {names[tally.leader]} "
      + "at only {tally.counted} of its last {tally.steps.with_noun("step", "steps")}"
    :missed_restart(date) => {
      lacking = current.names_where(component => not component.saves.has(date)).join(", ")
      "The restart at {date_text(current, date)} wasn't saved by {lacking}"
    }
    :no_save_timed => "No save has been timed yet, so the predictions allow no time for saving"
    :no_restart_timed =>
      "No restart has been timed in full yet, so the predictions may be too early"
    :whole_seconds => "Times are in whole seconds, but the logs need fractions of a second"
    :odd_stop_date(date) => "stop_every: {date_text(current, date)} isn't at the end of an interval"
  }
}
