# Notes

## Open questions
There are none.

## Rules that must always hold
1. A restart point counts only when every component has finished saving the same model date.
2. Waiting for another component is never charged as computing, wherever the log shows that something's missing.
3. Dates follow the chosen calendar exactly, including the one with twelve equal months.
4. I'm never told to stop at a save that's predicted to finish after my booking ends, nor earlier than I need to, except as `stop_every` asks. Once exactly timed logs show a whole interval of a steady run, and its restart in full, the date that I'm told to stop at is really complete a margin before my booking ends, side by side or in turns, extra saves or not. No later one is, unless `stop_every` rounded it down.
5. A preview never promises more time than the speed-up takes off, and never changes the date that I save.
6. The board never changes my logs, and never leaves half a recommendation.
7. Whole logs from components whose clocks agree, and that wait for each other at every exchange, raise no warning of a missing line or of clocks.
8. No waiting is blamed twice, and none on a component outside the exchange's chains.
9. Rounding to `stop_every` never costs me a whole interval, or any work that's already been saved.
10. A component that couples rarely never hides a hang in the others, and never makes a healthy steady run look stalled once its pace is known.

## Other rules
These are the ones that neither SPEC.md nor README.md gives.

### The run's folder
- **run.json.** Edits take effect while the board is open. If it's invalid at the start, the board exits with 2. It's invalid if `runs_after` has an unknown name, a repeated one or a circle, or if `stop_every` can't be read, even as `null`. The CF calendar `standard`, also called `gregorian`, is refused, since it changes from Julian to Gregorian in 1582. Years run from 0 to about a million.
- **Links and pipes.** `s` is refused if stop.json is a symbolic link or a named pipe, or is the same file as a log or run.json by any kind of link. It's also refused if the board can't tell: one of them can't be looked up, or links to a missing file while stop.json is missing too. A log or a stop.json that's a pipe gets a warning, and a run.json that's a pipe is invalid.

### Logs
- **Lines.** A line counts only once its newline is written, and one that repeats the event and date of the line before is ignored. One whose time or date goes backward is skipped, like one that can't be read. So is one that's been commented out, or whose comment holds another line's time, event and date, or a zero byte, since a torn comment swallows the next line. Until the next good line, what that component is doing is shown as not known.
- **Dotted time.** The bars dot starting up, idling, a pause after a save, the time around a skipped or missing line, and the time from `compute` straight to `saved`, which has no warning. Where a line is missing between two `compute` lines, both count, and the warning names the log and the second line of the latest such pair.
- **Jobs.** A `start` line begins a new job, and so does an earlier date straight after a skipped line, which may have been the `start`. That resets the pace, the blame and the totals, and forgets the component's saves after its date. It's no proof that its date was saved, since the board never looks at the restart files, so a job with fresh logs has no last complete restart until it saves one. Logs belong to the same job if they overlap in time.
- **A replaced log** is read afresh, and its old saves are forgotten. That's noticed by the last 256 bytes read, so an earlier edit that keeps the length shows only when the board is opened again.

### Exchanges and blame
- **The list.** An exchange is listed, and its waiting blamed, once each component has left it or has a line for a later date. The slowest are the 100 with the most waiting, and the list by date has them all.
- **Recent steps.** The pace, the bottleneck, the preview and the warnings about clocks, orders and whole seconds go by the last 31 model days, or the last 30 coupling steps if that's longer. The pace needs two dates on which all the components met, and its year is the calendar's mean year. Steps and restarts are measured from each date's first exchange. If a job's first date has fewer exchanges than its next, the pace leaves that step out as soon as it has another.
- **When an order counts.** A component begins a step on leaving the previous exchange, or at its first line after `start`. An order in `runs_after` counts only at a step whose exchanges both attend, and never at the first step of a log with no `start`. While a step is under way, the follower is taken to be heading for the other's next exchange, and until that arrival is logged, the order counts if it did at the step before. The latest exchanges are corrected once the logs show more.
- **A wait for a turn** lasts from when the first component left the previous exchange, or from the follower's own arrival if that's later, until the follower left too. Page 1 times it while the follower is still at an exchange that one in its list has left. It's waiting in the bars. On page 2 it belongs to the exchange that the step leads to, and is never the transfer. If a skipped line hides when a chain's first member began, that's put at when the first other component left, or at `start` in its first step. If only followers are known to have left, the first leaving is put at the last arrival.
- **Blame.** An exchange's chain is its last arrival, the one that it waited for, and so on back. Of several whose order counts, it waited for the last to arrive, and of equals the first in its list. The chain is blamed for everyone's waiting up to the last arrival, and for its own waits for turns. Its members share that by how long each took from beginning to arriving, or equally if none took any time, and each with a share has kept others waiting there. Last arrivals that tie take equal parts for their own chains, with each wait for a turn counted once. Any other wait for a turn is blamed on nobody, and the rest of a wait is the transfer.
- **The main cause** is what the last arrival spent longer on than the first, since those two last met. That may be waiting at an earlier exchange. If any chain has two or more members, it's instead the most time that a member of such a chain spent computing, or saving, in that step. Of equals it's the earliest member's, and computing before saving. Either way, it's the transfer if that took longer still.

### Predictions
- **A restart's cost.** Each coming restart holds the run up for as long as the measured one's saves did, with any pause between `saved` and the next line for that date, and is complete as long after its exchange. The pace leaves those pauses out. A restart isn't measured if a line was lost during one of its saves, or may have hidden a turn in its steps. Nor is it if another date was saved in the step before or after it, unless every exchange that all attend has a restart, or it ends a whole interval that has extra saves, none of which lost a line. One that's complete but not yet shown in full moves the predictions once, by as much as it was early or late. Saves that come in turns add up, and until a restart is measured they go by the orders that counted in the latest step.
- **Extra saves** are those for dates that aren't scheduled restarts. If the latest whole interval has any, each coming interval is held up for as long as that one was, and its restart is the measured one even if a later one is shown in full. Those still to come in the current interval are the whole one's, less as many as have been made, and less those up to the job's first date.
- **A preview** speeds up only the computing that's still to do, and measures the restart's cost again with the quicker component. Dotted time since the last exchange counts as computing that's done, unless it's a pause after a save. Those that run after the component begin that much sooner, until another in their list is the last to arrive, and a save at the beginning of their turn comes forward too. A previewed restart is complete no sooner than the last arrival at its exchange, and may leave out the gain in the step that's under way and between a restart date's own exchanges.

### Lateness
- **A stall.** Time by which progress is overdue puts every prediction back. The run is stalled once that's over a minute, and over three steps and the slowest of the latest saves. Progress is the next exchange that all attend, or a watched component's next line, for which the steps are its own and a rare coupler's saves and any waiting for it are left out. That rare coupler isn't named as the one that the others are stuck waiting for. An exchange isn't overdue for the usual hold-up of an extra save that has begun, or once the only ones still at it are followers whose order counted on the way there.
- **Watching.** A component is watched, even before the pace is known, if another attended at most three quarters as many exchanges in its last 31 model days, or its last 30 exchanges if that's longer. Its line is due after its usual computing, or its longest save of that kind or pause in the restart and interval that the predictions go by. Except at a restart, it isn't due before its next exchange is.
- **A watched wait** isn't overdue while its turn has yet to come, or while one that hasn't arrived may attend. That's so on a restart date, and once the absent one's shortest recent step would get it there, allowing up to three days for short months. Before its first exchange it may attend any that nobody has left. After the last arrival, the watched one has as long as it took to leave when the rarest of those attending last did.
- **A delay** is how much later a watched component's latest exchange was met than the mean for that point in the recent steps, with saves of the usual length left out. The slack that the latest such step had is taken off, less the longest pause after a save. Being early brings nothing forward.

### The stop date and the warnings
- **The job's end** is the booking's, or a component's `stop`. But if the pace is known and those that stopped have saved the next scheduled restart, that one is still predicted, and no later one. If the others never finish saving it, the run shows as stalled.
- **`stop_every`.** `start` itself is a whole number of its intervals, and no earlier date is. If the components began this job from different dates, rounding goes by the latest.
- **The "Stop at" row.** A saved date that has no other mark is unconfirmed. The recommended date, the saved date and its whole mark always fit in 80 columns. Where there's no room for it, the note of the margin, or "(complete)", is left out.
- **The warning about clocks** names the two components and the gap, taking the largest, and of equals the latest. If a skipped line hides when a component left, its next good line counts as its leaving. This warning and the one about an order wait until the logs have been read.
- **The warning about whole seconds** allows a second for the recent steps and for each save that's measured, as often as the prediction repeats each. A date that's already complete doesn't raise it.
