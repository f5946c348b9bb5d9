// The page that shows what each component is doing, and where its time has gone.
part of view

// Each activity has its own shade as well as a color, so that the bars can be read in monochrome.
table shade(activity: Activity) -> (Str, tui.Color) {
  :computing => ("█", :cyan)
  :waiting   => ("░", :yellow)
  :saving    => ("▓", :magenta)
  :other     => ("·", :usual)
}

fn components_page(current: Run, now: Moment) {
  ui.scroll("components", () => {
    ui.panel("Time in this job", padding: (1, 0), () => time_table(current))
    ui.panel("Now", padding: (1, 0), () => activity_table(current, now))
  })
}

fn time_table(current: Run) {
  totals = current.timelines.map(component => component.totals)
  ui.row(gap: 2, () => {
    text_column("", current.names())
    bar_column(totals)
    for activity in [Activity.computing, :waiting, :saving] {
      activity_column(
        activity,
        totals.map(times => wording.percent(times.spent(activity), times.total())),
      )
    }

    text_column("Wait caused", current.history.blame.map(one => duration(one.waiting)), :right)
  })
}

fn activity_table(current: Run, now: Moment) {
  lines = current.timelines.map(component => component.last)
  ui.row(gap: 2, () => {
    text_column("", current.names())
    text_column(
      "Model date",
      lines.map(line => line.map(last => date_text(current, last.date)) else "-"),
      width: :fixed(19),
    )
    text_column(
      "Doing",
      List.filled_by(lines.size, component => activity_text(current, component, now)),
    )
  })
}

fn activity_text(current: Run, component: Size, now: Moment) -> Text {
  own = current.timelines[component]
  last = own.last else return "nothing logged yet"
  if own.has_gap { return "not known, since a line was skipped" }
  if current.turn_awaited_since(component) is some(since) {
    return lasting("waiting for its turn", since, now)
  }

  activity = match last.event {
    :start => "starting"
    :compute => "computing"
    :wait => "waiting"
    :save => "saving"
    :saved => "idle"
    :stop => "stopped"
  }

  lasting(activity, last.time, now)
}

fn lasting(activity: Str, since: Moment, now: Moment) -> Text {
  // The component's clock may be ahead of this machine's.
  if now < since { activity } else { "{activity.pad_end(9)} for {duration(now - since)}" }
}

// The heading doubles as the key to the bars.
fn activity_column(activity: Activity, cells: [Text]) {
  (glyph, color) = shade(activity)
  ui.column(() => {
    ui.label("{glyph} {activity.name}", style: Style { color }, align: :right)
    for cell in cells { ui.label(cell, align: :right) }
  })
}

fn bar_column(rows: [Times]) {
  ui.column(width: :fill, () => {
    ui.label("")
    for times in rows {
      ui.canvas(height: :fixed(1), (edit frame) => draw_bar(edit frame, times))
    }
  })
}

fn draw_bar(edit frame: tui.Frame, times: Times) {
  if times.total() == 0s { return }
  var drawn = 0, so_far = 0s
  for activity in Activity.all {
    (glyph, color) = shade(activity)
    so_far += times.spent(activity)
    share = so_far.float_seconds() / times.total().float_seconds()
    end = (share * F64(frame.columns)).round().to_int_clamped(drawn, frame.columns)
    frame.put(drawn, 0, glyph.repeat(end - drawn), Style { color })
    drawn = end
  }
}
