// The rows at the top of every page, which answer the main questions at a glance.
part of view

const heading_width = 15

fn summary(source: Folder, now: Moment) {
  current = source.run
  title_row(current, now)
  fact("Pace", pace_words(current))
  fact("Bottleneck", bottleneck_words(current, now))
  fact("Last complete", last_complete_words(current))
  fact("Next restart", next_restart_words(current, now))
  fact("Final restart", final_restart_words(current, now))
  ui.with_size(height: :fixed(1), (columns, _) => {
    fact("Stop at", stop_words(source, now, columns - heading_width))
  })
}

fn fact(heading: Str, take words: List<tui.Run>) {
  ui.styled_text([styled(heading.pad_end(heading_width), muted)] + words, wraps: false)
}

fn title_row(current: Run, now: Moment) {
  left = current.config.booking_ends - now
  ui.row(gap: 2, () => {
    ui.styled_text(
      [
        styled(current.config.name, strong),
        styled("  {current.config.plan.calendar.cf_name} calendar", muted),
      ],
      wraps: false,
      width: :fill,
    )
    ui.label(
      if left > 0s { "booking ends in {duration(left)}" } else { "booking has ended" },
      style: strong,
    )
  })
}

fn pace_words(current: Run) -> List<tui.Run> {
  chosen = current.config.plan.calendar
  measured = current.forecast?.pace else return [styled("not known until the second exchange")]
  var words: List<tui.Run> = [
    styled("{wording.years(measured.years_per_day(chosen))} simulated years per day", strong),
  ]
  if pace.job_average(current.history.exchanges, current.names().size, chosen) is some(average) {
    words.push(styled(" ({wording.years(average)} over the job, with saves)"))
  }

  words
}

fn bottleneck_words(current: Run, now: Moment) -> List<tui.Run> {
  awaited = current.awaited(now)
  if current.outlook(now) is :stalled(_) and not awaited.is_empty() {
    return [styled("the others are stuck waiting for "), styled(awaited.join(", "), bad)]
  }

  window = current.recent()
  if window.is_empty() { return [styled("not known until all have left an exchange")] }
  blamed = current.recent_blame()
  worst = blame.bottleneck(blamed) else return [
    styled("nobody was kept waiting at the last {window.size.with_noun("exchange", "exchanges")}"),
  ]
  [
    styled(current.names()[worst], doubtful),
    styled(" kept others waiting at {blamed[worst].exchanges} of the last {window.size} exchanges"),
  ]
}

fn last_complete_words(current: Run) -> List<tui.Run> {
  point = current.last_complete else return [styled("no date has been saved by every component")]
  [styled(date_text(current, point.date), strong), styled(" was saved by every component")]
}

fn next_restart_words(current: Run, now: Moment) -> List<tui.Run> {
  match current.outlook(now) {
    :reading => [styled("reading the logs…")]
    :measuring => [styled("not known until the pace is")]
    :stopped => [styled("none, since a component has stopped")]
    :out_of_time => [styled("none, since the booking has ended")]
    :stalled(overdue) => [
      styled("STALLED", bad),
      styled(" progress is {duration(overdue)} overdue"),
    ]
    :running(expected) => {
      point = expected.predict(expected.next) else return [styled("OUT OF REACH", bad)]
      [
        styled(date_text(current, point.date) + " ", strong),
        verdict(current, point.finished),
        styled(" due in {duration(point.finished - now)}, {spare_text(current, point.finished)}"),
      ]
    }
  }
}

fn final_restart_words(current: Run, now: Moment) -> List<tui.Run> {
  if not current.outlook(now).is_known() { return [styled("not known")] }
  point = current.last_restart_by(current.config.booking_ends, now)
    else return [styled("no save will be complete in this booking", bad)]
  date = styled(date_text(current, point.date), strong)
  if point == current.last_complete { return [date, styled(" is the last of this booking")] }
  [date, styled(" should be the last, with {spare_text(current, point.finished)}")]
}

// The mark on the saved date is the user's alarm, so the words before it give way to it.
fn stop_words(source: Folder, now: Moment, columns: Int) -> List<tui.Run> {
  (date, reason) = recommendation_words(source.run, now)
  saved = saved_stop_words(source, now, "  saved: ")
  for words in [[date, styled(reason)] + saved, [date] + saved] {
    if tui.row_width(words) <= columns { return words }
  }

  [date] + saved_stop_words(source, now, " saved ")
}

// The date, and the reason for it.
fn recommendation_words(current: Run, now: Moment) -> (tui.Run, Text) {
  point = stop.recommend(current, now) else return (styled("no date to recommend"), "")
  reason: Text = if point == current.last_complete {
    "complete"
  } else {
    "margin {duration(current.config.margin)}"
  }

  (styled(date_text(current, point.date), strong), " ({reason})")
}

fn saved_stop_words(source: Folder, now: Moment, label: Str) -> List<tui.Run> {
  date = source.saved_stop else return []
  [
    styled("{label}{date_text(source.run, date)} "),
    match stop.standing(source.run, date, now) {
      :complete => styled("complete", good)
      :on_track => styled("on track", good)
      :at_risk => styled("AT RISK", bad)
      :missed => styled("MISSED", bad)
      :unknown => styled("unconfirmed", doubtful)
    },
  ]
}

fn verdict(current: Run, finished: Moment) -> tui.Run {
  if finished > current.config.booking_ends { return styled("TOO LATE", bad) }
  if finished > current.config.deadline() {
    styled("TIGHT", doubtful)
  } else {
    styled("IN TIME", good)
  }
}

fn spare_text(current: Run, finished: Moment) -> Text {
  spare = current.config.booking_ends - finished
  if spare >= 0s { "{duration(spare)} to spare" } else { "{duration(-spare)} over" }
}
