// What the screen shows, and what each key does.
part view_summary, view_components, view_exchanges, view_restarts, view_preview, view_warnings

import extra/term_ui as ui
import extra/tui { Style }
import ./blame
import ./calendar { ModelTime }
import ./causes
import ./exchanges { Exchange }
import ./folder { Folder }
import ./forecast { Forecast }
import ./history { History }
import ./pace
import ./preview { Preview }
import ./replay { Percent, Speedup }
import ./restarts
import ./run { Run }
import ./stop
import ./timeline { Activity, Times }
import ./warnings { Warning }
import ./wording { duration }

const poll_interval = 500ms
const notice_time = 5s

const plain = Style {}
const strong = Style { bold: true }
const muted = Style { dim: true }
const good = Style { color: :green, bold: true }
const doubtful = Style { color: :yellow, bold: true }
const bad = Style { color: :red, bold: true }

table Page   | key: Char | title: Str {
  components | '1'       | "Components"
  exchanges  | '2'       | "Exchanges"
  restarts   | '3'       | "Restarts"
  preview    | '4'       | "Speed-up"
}

pub type Board {
  folder: Folder,
  page: Page = :components,
  exchange_list: ExchangeList = ExchangeList {},
  selected_restart: Size = 0,
  trial: Trial = Trial {},
  notice: tui.Run? = none,
}

pub fn Board.new(take opened: Folder) -> Board { Board { folder: opened } }

pub fn show(edit board: Board, now: Moment) {
  // A long log is read a piece at a time, so that keys still work meanwhile.
  is_reading = board.folder.run.outlook(now) is :reading
  if ui.every("poll", if is_reading { 1ms } else { poll_interval }) { board.folder.refresh() }

  ui.column(padding: (1, 0), () => {
    summary(board.folder, now)
    ui.label("")
    page_tabs(edit board.page)
    match board.page {
      :components => components_page(board.folder.run, now)
      :exchanges => exchanges_page(board.folder.run, edit board.exchange_list)
      :restarts => restarts_page(board.folder.run, now, edit board.selected_restart)
      :preview => preview_page(board.folder.run, now, edit board.trial)
    }

    warning_line(board.folder.run, warnings.find(board.folder, now))
    notice_line(edit board.notice)
  })

  if ui.is_pressed(:char('s'), help: "save stop date") {
    board.notice = save_stop(edit board.folder, now)
  }

  if ui.is_pressed(:char('q'), help: "quit") { ui.quit() }
}

fn save_stop(edit source: Folder, now: Moment) -> tui.Run {
  date = source.save_stop(now) catch problem { return styled("Not saved: {problem.message}", bad) }
  styled("Saved {date_text(source.run, date)} in stop.json", good)
}

fn notice_line(edit notice: tui.Run?) {
  shown = notice else return ui.key_help()
  ui.label(shown.text, style: shown.style)
  if ui.after(shown.text, notice_time) { notice = none }
}

fn page_tabs(edit shown: Page) {
  ui.row(gap: 1, () => {
    for page in Page.all {
      ui.label(" {page.key} {page.title} ", style: Style { reverse: page == shown })
      if ui.is_pressed(:char(page.key)) { shown = page }
    }
  })
}

fn empty_page(reason: Str) {
  ui.panel("", height: :fill, padding: (1, 0), () => ui.text(reason))
}

fn text_column(heading: Str, cells: [Text], align: ui.Align = :left, width: ui.Length = :auto) {
  ui.column(width: width, () => {
    ui.label(heading, style: muted, align: align)
    for cell in cells { ui.label(cell, align: align) }
  })
}

fn styled(take text: Text, style: Style = plain) -> tui.Run { tui.Run { text, style } }

fn date_text(current: Run, date: ModelTime) -> Text { current.config.plan.calendar.format(date) }
