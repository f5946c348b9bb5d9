// The page for inspecting exchanges.
part of view

// `selected` is a position in the history, so that it stays put as rows arrive. With none, the
// selection follows the top row.
type ExchangeList { is_by_date: Bool = false, selected: Size? = none }

const exchange_columns = [
  ui.TableColumn { title: "Model date", width: :fixed(19) },
  ui.TableColumn { title: "Met (UTC)", width: :fixed(19) },
  ui.TableColumn { title: "Waiting", width: :fixed(8), align: :right },
  ui.TableColumn { title: "Main cause" },
]

fn exchanges_page(current: Run, edit list: ExchangeList) {
  history = current.history
  if history.exchanges.is_empty() { return empty_page("No exchange has been logged yet.") }

  count = if list.is_by_date { history.exchanges.size } else { history.slowest.size }
  order = if list.is_by_date { "Latest" } else { "Slowest" }
  ui.panel(
    "{order} of {history.exchanges.size.with_noun("exchange", "exchanges")}",
    padding: (1, 0),
    () => {
      before = list.selected_row(history)
      after = ui.table_list("exchanges", exchange_columns, count, before, (row, column) => {
        text = exchange_cell(current, list.position(history, row), column)
        ui.label(text, align: exchange_columns[column].align)
      })

      if after != before {
        list.selected = if after == 0 { none } else { list.position(history, after) }
      }
    },
  )
  exchange_details(current, history.exchanges[list.position(history, list.selected_row(history))])

  if ui.is_pressed(
    :char('o'),
    help: if list.is_by_date { "slowest first" } else { "latest first" },
  ) {
    list = ExchangeList { is_by_date: not list.is_by_date }
  }
}

fn ExchangeList.position(self, history: History, row: Size) -> Size {
  if @is_by_date { history.exchanges.size - 1 - row } else { history.slowest[row] }
}

// The selection goes back to the top if its exchange is no longer listed.
fn ExchangeList.selected_row(self, history: History) -> Size {
  position = @selected else return 0
  row = if @is_by_date {
    Size.of(history.exchanges.size - 1 - position)
  } else {
    history.slowest.find(position)
  }

  row else 0
}

fn exchange_cell(current: Run, position: Size, column: Size) -> Text {
  exchange = current.history.exchanges[position]
  match column {
    0 => date_text(current, exchange.date)
    1 => wording.utc(exchange.met())
    2 => duration(exchange.total_waiting())
    else => match causes.cause_of(current.history.exchanges, position) {
      :transfer => "the transfer"
      :late(component, :other) => "{current.names()[component]} starting or idle"
      :late(component, activity) => "{current.names()[component]} {activity.name}"
    }
  }
}

fn exchange_details(current: Run, exchange: Exchange) {
  parts = exchange.parts.sorted_by(part => part.component)
  ui.panel(
    "On the way to {date_text(current, exchange.date)}",
    padding: (1, 0),
    () => ui.row(gap: 2, () => {
      text_column("", parts.map(part => "{current.names()[part.component]}"))
      bar_column(parts.map(part => part.times_in_step()))
      for activity in [Activity.computing, :waiting, :saving] {
        activity_column(activity, parts.map(part => duration(part.times_in_step().spent(activity))))
      }

      text_column("Arrived", parts.map(part => arrival_text(exchange.met() - part.arrived)), :right)
    }),
  )
}

fn arrival_text(early: Duration) -> Text {
  if early == 0s { "last" } else { "{duration(early)} early" }
}
