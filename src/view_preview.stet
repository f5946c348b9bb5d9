// The page that previews speeding up one component.
part of view

const percent_step = 5

// Until the user picks a component, the page shows the bottleneck.
type Trial { component: Size? = none, percent: Percent = 20 }

fn preview_page(current: Run, now: Moment, edit trial: Trial) {
  :running(actual) =
    current.outlook(now) else return empty_page("A preview needs a run that's making progress.")
  count = current.names().size
  as_is = Preview.as_is(current, actual)

  var chosen: Size = trial.component else as_is.bottleneck else 0
  ui.row(height: :fill, () => {
    ui.panel("Speed up", width: :fixed(18), padding: (1, 0), () => {
      moved_to = ui.list("component", count, chosen, index => ui.label(current.names()[index]))
      if moved_to != chosen { trial.component = moved_to }
      chosen = moved_to
    })

    title = "If {current.names()[chosen]} computed in {trial.percent}% less time"
    ui.panel(title, width: :fill, padding: (1, 0), () => {
      speedup = Speedup { component: chosen, percent: trial.percent }
      faster = Preview.of(current, speedup, now)
        else return ui.text("The exchanges would be too quick to measure.")
      comparison(current, as_is, faster)
    })
  })

  if ui.is_pressed(:char('-'), help: "less") or ui.is_pressed(:left) {
    trial.percent = max(trial.percent - percent_step, percent_step)
  }

  if ui.is_pressed(:char('+'), help: "more") or ui.is_pressed(:right) {
    trial.percent = min(trial.percent + percent_step, 100 - percent_step)
  }
}

fn comparison(current: Run, as_is: Preview, faster: Preview) {
  ui.row(gap: 3, () => {
    text_column("", ["Years per day", "Bottleneck", "Next restart", "Final restart"])
    text_column("Now", preview_cells(current, as_is))
    text_column("Preview", preview_cells(current, faster))
  })

  (before, after) = (as_is.pace().elapsed, faster.pace().elapsed)
  ui.label("")
  if after < before {
    ui.text(
      "The whole model would run {wording.percent(before - after, after)} faster.",
      style: good,
    )
  } else if faster.gain_per_restart() > 0s {
    gain = duration(faster.gain_per_restart())
    ui.text("No gain in pace, but each restart would cost {gain} less.", style: doubtful)
  } else {
    ui.text("No gain: it would only wait longer for the others.", style: doubtful)
  }

  ui.text(
    "This replays the last {current.recent().size} exchanges. It doesn't change the stop date.",
    style: muted,
  )
}

fn preview_cells(current: Run, shown: Preview) -> List<Text> {
  final = shown.last_point_by(current.config.booking_ends) else current.last_complete
  [
    wording.years(shown.pace().years_per_day(current.config.plan.calendar)),
    shown.bottleneck.map(index => "{current.names()[index]}") else "none",
    shown.next_restart().map(point => verdict(current, point.finished).text) else "-",
    final.map(point => date_text(current, point.date)) else "none",
  ]
}
