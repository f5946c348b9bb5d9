# Notes

## Open questions
1. Should a long first save look stalled beside a rare coupler? Nothing tells it from a hang, so the two halves of rule 10 pull apart. I show STALLED, as the same run would without the rare coupler.

## Rules that must always hold
1. A restart point counts only when every component has finished saving the same model date.
2. Waiting for another component is never charged as computing, wherever the log shows that something's missing.
3. Dates follow the chosen calendar exactly, including the one with twelve equal months.
4. I'm never told to stop at a save that's predicted to finish after my booking ends, nor earlier than I need to, except as `stop_every` asks. Once exactly timed logs show a whole interval of a steady run, and its restart in full, the date that I'm told to stop at is really complete a margin before my booking ends, side by side or in turns, extra saves or not. No later one is, unless `stop_every` rounded it down.
5. A preview never promises more time than the speed-up takes off, and never changes the date that I save.
6. The board never changes my logs, and never leaves half a recommendation.
7. Whole logs from components whose clocks agree, and that wait for each other at every exchange, raise no warning of a missing line or of clocks.
8. No waiting is blamed twice, and none on a component outside the exchange's chains.
9. Rounding to `stop_every` never costs me a whole interval, or any work that's already been saved.
10. A component that couples rarely never hides a hang in the others, and never makes a healthy steady run look stalled once its pace is known.

## Other rules
- The CF calendar `standard`, also called `gregorian`, is refused, since it changes from Julian to Gregorian in 1582.
- An unknown name, a repeated one or a circle in `runs_after` makes run.json invalid.
- A `stop_every` that can't be read, even `null`, makes run.json invalid. It needn't be a multiple of `restart_every`.
- A component begins a step on leaving the previous exchange, or at its first line after `start`. An order in `runs_after` counts at a step if both attend its exchanges, and the follower began no sooner than the other arrived. Otherwise they're side by side for that step, as they are if a lost line hides that, or if it's the first step of a log with no `start`.
- While a step is under way, the follower is taken to be heading for the other's next exchange. Until the other's log shows that arrival, the order counts if it did at the step before. The latest exchanges are corrected once the logs show more.
- The board warns of each order that counts at fewer than half of the follower's steps, among the exchanges that the bottleneck goes by. The warning waits until the logs have been read.
- Where an order counts, the follower waited for its turn from when the first component left the previous exchange, or from its own arrival if that's later, until it left too. That's waiting in the bars. In the list of exchanges and their details, it belongs to the exchange that the step leads to, and is never the transfer.
- Page 1 says "waiting for its turn" while a follower is still at an exchange that one in its list has left, and gives the time since that wait for a turn began.
- If a skipped line hides when a chain's first member began, it's taken to have begun when the first other component left, or at `start` in its first step. If only followers are known to have left, the first leaving is put at the last arrival.
- An exchange's chain is its last arrival, the one that it waited for, and so on back. Of several whose order counts, it waited for the last to arrive, and of equals the first in its list.
- The waiting to blame is everyone's up to the last arrival, plus the waits for turns along the chain. The chain's members share it in proportion to how long each took from beginning to arriving, or equally if none took any time. Each with a share has kept others waiting there. Last arrivals that tie take equal parts of all the waiting to blame, each for its own chain, with each wait for a turn along any of their chains counted once. Any other wait for a turn is blamed on nobody, and the rest of a wait is the transfer. This trusts the components' clocks to agree.
- The board warns while, at any exchange that the bottleneck goes by, one component left more than a second before another arrived. It names the two and the gap, taking the largest, and of equals the latest. No figure changes. If a skipped line hides when a component left, its next good line counts as its leaving. The warning waits until the logs have been read.
- An exchange's main cause is what its last arrival spent longer on than its first, since those two last met. That may be waiting at an earlier exchange. It's the transfer if that took longer still.
- For a chain of two or more, the main cause is instead the most time that any member spent computing, or saving, in that step. Of equals it's the earliest member's, and computing before saving. It's the transfer if that took longer still. Where last arrivals tie, it goes by all of their chains that have two or more.
- Components may couple at different rates. An exchange is listed, and its waiting blamed, once every log has reached its date: each component has left it, or has a line for a later date. So the list is held back while a rare coupler is still computing. The pace needs two dates on which all of them met.
- A date may have several exchanges. Steps and restarts are then measured from each date's first. If a job's first date has fewer than its next, the pace leaves that step out as soon as it has another.
- The pace, the bottleneck and the preview go by the last 31 model days, or the last 30 coupling steps if that's longer. A year is the calendar's mean year.
- The slowest exchanges are the 100 with the most waiting. The list by date has them all.
- A prediction goes by the latest restart that the logs show in full. Each restart on the way holds the run up for as long as that one's saves did, and is complete as long after its exchange as that one was.
- An extra save is one for a date that isn't a scheduled restart. An interval is whole if one job ran all of it and its restart is shown in full. If the latest whole one has extra saves, each interval on the way is held up for as long as that one was, and the predictions go by its restart even if a later one is shown in full.
- The extra saves still to come in the current interval are the whole one's, less as many as have been made. A job that began within the interval also leaves out those up to its first date. An exchange isn't overdue for the usual hold-up of an extra save that has begun.
- Saves that come in turns add up, and the pace leaves all of them out. They add up before any restart has been shown in full too, going by each component's latest save and the orders that counted in the latest step.
- A pause between `saved` and a component's next line for the same date is part of the restart's cost, and is left out of the pace. It's still dotted in the bars.
- A restart is shown in full once it's complete, and every component has left both its exchange and the next that all attend. It's passed over if a line was lost during one of its saves, if a lost line may have hidden a turn in its steps, or if another date was saved in the step before or after it, unless the schedule has a restart at every such exchange. Extra saves may be in those steps if the restart ends a whole interval that has some, so long as none of that interval's lost a line.
- A new job in the same logs goes by the latest restart that an earlier job showed in full, until it has its own. Logs belong to the same job if they overlap in time.
- A restart that's complete, but not yet shown in full, moves the predictions once by as much as it was early or late.
- A preview speeds up only the computing that's still to do, and measures the restart's cost again with the quicker component. Dotted time since the last exchange counts as computing that's done, unless it's a pause after a save. A previewed restart is complete no sooner than the last arrival at its exchange. It may leave out the gain in the step that's under way and between a restart date's own exchanges, and is never later than the real prediction. Whatever the restart's cost says, it gains no more than the percentage of the computing that's left, at the component's recent rate.
- In a preview, a quicker component lets those after it begin that much sooner, until another in their list is the last to arrive. That brings forward a save that they make at the beginning of their turn too.
- Time by which the next exchange is overdue puts every prediction back. An exchange isn't overdue once the only ones still at it are followers whose order counted on the way there. The run is stalled once that's over a minute, and over three steps and the slowest of the latest saves.
- A component couples rarely beside another if it attended at most three quarters as many exchanges in that one's last 31 model days, or its last 30 exchanges if that's longer. The other is then watched on its own, even before the pace is known. The run is stalled once its next line is overdue by over a minute, and over three of its own steps and the slowest of the latest saves. The rare coupler's saves and any waiting for it are left out of both, and it isn't named as the one that the others are stuck waiting for.
- A watched component's line is due after its usual computing, or its longest save of that kind or pause in the restart and interval that the predictions go by. Except at a restart, it isn't due before its next exchange is.
- A watched component that's waiting isn't overdue while its turn has yet to come, or while one that hasn't arrived may attend. That's so on a restart date, and once its shortest recent step would get it there, allowing up to three days for short months. Before its first exchange it may attend any that nobody has left. After the last arrival it has as long as it took to leave when the rarest of those attending last did.
- Between the exchanges that all attend, a watched component's delay puts every prediction back, and so does time by which its line is overdue. The delay is how much later its latest exchange was met than the mean for that point in the recent steps, with saves of the usual length left out. The slack that the latest such step had is taken off, less the longest pause after a save. Being early brings nothing forward.
- A hang in the rarest coupler itself is a stall only after three of the steps that all attend, though it puts the predictions back as soon as their exchange is overdue.
- No date is recommended while the logs are being read, the pace is unknown or the run is stalled. If no coming restart fits or the job has ended, the last complete one is recommended.
- The board warns that the logs need fractions of a second while every time in the exchanges that the pace goes by is a whole second, and that could move the save in "Stop at" by more than the margin. It allows a second for those steps and for each save that's measured, as often as the prediction repeats each. No figure changes, and a date that's already complete has no warning.
- `stop_every` rounds that date down to a whole number of its intervals from `start`, for "Stop at", `s` and page 3's "← stop here" alone. The date stays unrounded if rounding gives one that's no later than the last complete restart or the date that this job began from, that isn't a coming restart, or that a component has passed without saving. If the components began from different dates, the latest counts.
- The board warns, naming `stop_every`, while the recommended date isn't a whole number of those intervals from `start`. `start` itself is one, and no earlier date is.
- The job has ended once the booking has, or a component has stopped. But if the pace is known and those that stopped have saved the next scheduled restart, that one is still predicted, and no later one. If the others never finish saving it, the run shows as stalled.
- `s` replaces stop.json, and doesn't stop the model. It's refused if stop.json is a symbolic link, since that could lead to a log. It's also refused if a log or run.json is the same file as stop.json, by any kind of link, or if the board can't tell: one of them can't be looked up, or links to a missing file while stop.json is missing too. The saved date is marked complete once all have saved it, and MISSED once a component has passed it or stopped without saving it. Until then it's on track if a restart on that very date is predicted to fit, AT RISK if it's later than the unrounded recommendation or no restart can be recommended, and unconfirmed if the board can't tell or it's no longer a restart date. A date that this job carries on from, or an earlier one, is either complete or unconfirmed.
- The recommended date, the saved date and its whole mark always fit in 80 columns. Where the row has no room for it, the note of the margin, or "(complete)", is left out.
- Monthly restarts from the 31st fall on the last day of a shorter month. Years run from 0 to about a million.
- A line counts only once its newline is written. One that repeats the event and date of the line before is ignored.
- A line that can't be read, or whose time or date goes backward, is skipped with a warning. So is one, other than `start`, whose date is more than 100 calendar years after that of the log's last good line. The time around it is charged as neither computing nor waiting, and is dotted in the bars, as starting up and idling are. Until the next good line, what that component is doing is shown as not known.
- If `compute` is followed straight away by `compute` for a later date, a line is missing. Both lines count, and the time between them is treated as that around a skipped line. The warning names the log and the second line, of the latest such pair. The time from `compute` straight to `saved` is dotted too, with no warning.
- A line whose comment holds another line's time, event and date, or a zero byte, counts as one that can't be read, since a comment that's torn swallows the next line. So does a line that's been commented out.
- A `start` line is no proof that its date was saved, so a job with fresh logs has no last complete restart until it saves one.
- A `start` line begins a new job, which resets the pace, the blame and the totals, and forgets that component's saves after its date. So does an earlier date straight after a skipped line, since that line may have been the `start`. A log that's replaced is read afresh, and its old saves are forgotten. That's noticed by the last 256 bytes read, so an earlier edit that keeps the length shows only when the board is opened again. The board never looks at the restart files themselves.
- Edits to run.json take effect while the board is open. If it's invalid at the start, the board exits with 2.
- A log or a stop.json that's a named pipe gets a warning, and the board carries on. `s` doesn't replace such a stop.json. A run.json that's a pipe is invalid.
