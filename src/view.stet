// What the screen shows, and what each key does.
part view_summary, view_components, view_exchanges, view_restarts, view_preview

import extra/term_ui as ui
import extra/tui { Style }
import ./blame
import ./calendar { ModelTime }
import ./causes
import ./exchanges { Exchange }
import ./folder { Folder }
import ./forecast { Forecast }
import ./history { History }
import ./pace
import ./precision
import ./preview { Preview }
import ./replay { Percent, Speedup }
import ./restarts
import ./run { Run }
import ./stop
import ./timeline { Activity, Timeline, Times }
import ./wording { duration }

const poll_interval = 500ms
const notice_time = 5s

const plain = Style {}
const strong = Style { bold: true }
const muted = Style { dim: true }
const good = Style { color: :green, bold: true }
const doubtful = Style { color: :yellow, bold: true }
const bad = Style { color: :red, bold: true }

table Page   | key: Char | title: Str {
  components | '1'       | "Components"
  exchanges  | '2'       | "Exchanges"
  restarts   | '3'       | "Restarts"
  preview    | '4'       | "Speed-up"
}

pub type Board {
  folder: Folder,
  page: Page = :components,
  exchange_list: ExchangeList = ExchangeList {},
  selected_restart: Size = 0,
  trial: Trial = Trial {},
  notice: tui.Run? = none,
}

pub fn Board.new(take opened: Folder) -> Board { Board { folder: opened } }

pub fn show(edit board: Board, now: Moment) {
  // A long log is read a piece at a time, so that keys still work meanwhile.
  is_reading = board.folder.run.outlook(now) is :reading
  if ui.every("poll", if is_reading { 1ms } else { poll_interval }) { board.folder.refresh() }

  ui.column(padding: (1, 0), () => {
    summary(board.folder, now)
    ui.label("")
    page_tabs(edit board.page)
    match board.page {
      :components => components_page(board.folder.run, now)
      :exchanges => exchanges_page(board.folder.run, edit board.exchange_list)
      :restarts => restarts_page(board.folder.run, now, edit board.selected_restart)
      :preview => preview_page(board.folder.run, now, edit board.trial)
    }

    warning_line(board.folder, now)
    notice_line(edit board.notice)
  })

  if ui.is_pressed(:char('s'), help: "save stop date") {
    board.notice = save_stop(edit board.folder, now)
  }

  if ui.is_pressed(:char('q'), help: "quit") { ui.quit() }
}

fn save_stop(edit source: Folder, now: Moment) -> tui.Run {
  date = source.save_stop(now) catch problem { return styled("Not saved: {problem.message}", bad) }
  styled("Saved {date_text(source.run, date)} in stop.json", good)
}

fn notice_line(edit notice: tui.Run?) {
  shown = notice else return ui.key_help()
  ui.label(shown.text, style: shown.style)
  if ui.after(shown.text, notice_time) { notice = none }
}

fn page_tabs(edit shown: Page) {
  ui.row(gap: 1, () => {
    for page in Page.all {
      ui.label(" {page.key} {page.title} ", style: Style { reverse: page == shown })
      if ui.is_pressed(:char(page.key)) { shown = page }
    }
  })
}

fn empty_page(reason: Str) {
  ui.panel("", height: :fill, padding: (1, 0), () => ui.text(reason))
}

fn warning_line(source: Folder, now: Moment) {
  var warnings = copy source.problems
  for component, log in source.run.logs {
    name = "{source.run.names()[component]}.log"
    if log.latest_bad_line is some(line) {
      skipped = log.bad_lines.with_noun("line", "lines")
      warnings.push("{name}:{line.number}: {line.problem.message} ({skipped} skipped)")
    }

    if log.latest_after_missing is some(number) {
      warnings.push("{name}:{number}: a line is missing before this one")
    }
  }

  if source.run.recent_mismatch() is some(found) {
    (leaver, arriver) = (source.run.names()[found.leaver], source.run.names()[found.arriver])
    warnings.push(
      "{leaver} left {duration(found.gap)} before {arriver} arrived\n"
        + "Clocks may differ, or coupling may lag"
    )
  }

  for tally in source.run.doubtful_orders() {
    (follower, leader) = (source.run.names()[tally.follower], source.run.names()[tally.leader])
    steps = tally.steps.with_noun("step", "steps")
    warnings.push(
      "runs_after: {follower} ran after {leader} at only {tally.counted} of its last {steps}"
    )
  }

  if source.run.last_missed is some(date) {
    lacking = source.run.names_where(component => not component.saves.has(date)).join(", ")
    warnings.push("The restart at {date_text(source.run, date)} wasn't saved by {lacking}")
  }

  if source.run.forecast is not none and restarts.save_time(source.run.timelines) is none {
    warnings.push("No save has been timed yet, so the predictions allow no time for saving")
  } else if source.run.forecast is not none and source.run.sample is none {
    warnings.push("No restart has been timed in full yet, so the predictions may be too early")
  }

  if precision.is_too_coarse(source.run, now) {
    warnings.push("Times are in whole seconds, but the logs need fractions of a second")
  }

  if stop.odd_date(source.run, now) is some(date) {
    warnings.push("stop_every: {date_text(source.run, date)} isn't at the end of an interval")
  }

  if warnings.is_empty() { return }

  // They take turns, in room for the tallest, so that the page above keeps still.
  rows = warnings.map(warning => warning.lines().size).max() else panic("there's a warning")
  turn = ui.elapsed() / 3s % warnings.size
  count = if warnings.size > 1 { "[{turn + 1}/{warnings.size}] " } else { "" }
  ui.column(height: :fixed(rows), () => {
    for line in (count + warnings[turn]).lines() { ui.label(line, style: doubtful) }
  })
}

fn text_column(heading: Str, cells: [Text], align: ui.Align = :left, width: ui.Length = :auto) {
  ui.column(width: width, () => {
    ui.label(heading, style: muted, align: align)
    for cell in cells { ui.label(cell, align: align) }
  })
}

fn styled(take text: Text, style: Style = plain) -> tui.Run { tui.Run { text, style } }

fn date_text(current: Run, date: ModelTime) -> Text { current.config.plan.calendar.format(date) }
