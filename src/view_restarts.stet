// The page that lists restarts, from the last complete one to the first that's too late.
part of view

fn restarts_page(current: Run, now: Moment, edit selected: Size) {
  rows = RestartRows.new(current, now)
  if rows.count() == 0 {
    return empty_page("No save has been logged, and none can be predicted.")
  }

  recommended = stop.recommend(current, now)?.date
  columns = [
    ui.TableColumn { title: "Model date", width: :fit },
    ui.TableColumn { title: "Complete (UTC)", width: :fixed(19) },
    ui.TableColumn { title: "State" },
  ]
  ui.panel("Booking ends {wording.utc(current.config.booking_ends)} UTC", padding: (1, 0), () => {
    selected = ui.table_list("restarts", columns, rows.count(), selected, (index, column) => {
      row = rows.get(index)
      match column {
        0 => ui.label(date_text(current, row.date))
        1 => ui.label(row.finished.map(moment => wording.utc(moment)) else "-")
        else => ui.styled_text(restart_state(current, row, row.date == recommended), wraps: false)
      }
    })
  })
}

type RestartRow { date: ModelTime, finished: Moment?, is_predicted: Bool }

// A long booking may have very many restarts to come, so each is predicted only when it's drawn.
type RestartRows { logged: List<RestartRow>, expected: Forecast? = none, coming: Size = 0 }

fn RestartRows.new(current: Run, now: Moment) -> RestartRows {
  logged = restarts.dates_logged(current.timelines, current.last_complete?.date else 0)
    .map(date => {
      RestartRow {
        date,
        finished: restarts.complete(current.timelines, date)?.finished,
        is_predicted: false,
      }
    })

  :running(expected) = current.outlook(now) else return RestartRows { logged }
  next = expected.predict(expected.next) else return RestartRows { logged }
  first_late =
    expected.last_by(current.config.booking_ends).map(last => last + 1) else expected.next
  end = if expected.predict(first_late) is none { first_late } else { first_late + 1 }
  RestartRows {
    logged: logged.filter(row => row.date < next.date),
    expected,
    coming: end - expected.next,
  }
}

fn RestartRows.count(self) -> Size { @logged.size + @coming }

fn RestartRows.get(self, index: Size) -> RestartRow {
  if index < @logged.size { return @logged[index] }
  expected = @expected else panic("only a forecast adds rows")
  point = expected.predict(expected.next + index - @logged.size)
    else panic("the rows end with the predictions")
  RestartRow { date: point.date, finished: point.finished, is_predicted: true }
}

fn restart_state(current: Run, row: RestartRow, is_recommended: Bool) -> List<tui.Run> {
  var words: List<tui.Run> = [
    match row.finished {
      none => styled("incomplete", doubtful)
      some(finished) => if row.is_predicted {
        verdict(current, finished)
      } else {
        styled("complete", good)
      }
    },
  ]
  if is_recommended { words.push(styled("  ← stop here", strong)) }

  lacking = current.names_where(component => not component.saves.has(row.date))
  if not lacking.is_empty() and (not row.is_predicted or lacking.size < current.names().size) {
    words.push(styled("  lacks {lacking.join(", ")}"))
  }

  words
}
