# Reviews

## 2027-01-08, at d1c7451
I ran the built program in a terminal, on logs from a simulator of my own.

- 300 steady runs in all five calendars, with `stop_every`, across leap years and from month ends. Each saved date and finishing time was right.
- 1,200 runs with turns, mixed rates, several jobs and damaged lines, on every page, at sizes down to 1 by 1. None crashed or hung.
- A century of daily saves, as one job and as 1,200. Each opened in under 2 s. A booking that ends in 9999 works too.
- CRLF, tabs, a byte order mark, a log repeated twice, escapes in the run's name, odd margins, linked logs, and the folder replaced or relinked while open. I found nothing wrong.
- The gaps that README.md and NOTES.md name, which are listed below.

Unless it says otherwise, each run below has the 360_day calendar, starts at 1850-01-01, exchanges once a day, restarts every month and has the default margin. The atmosphere computes for 20 s a day and the ocean for 10 s, side by side. Both save for 60 s after the exchange, and the transfer takes no time. Times are counted from the `start` lines, and both begin at 0 s. The booking ends at 30,500 s, and both have just logged `compute 1850-04-11`.

### Bugs
**1. If a component saves more often than `restart_every`, the board says to stop at a date that the booking won't reach, with no warning.**

- Input: the atmosphere saves every 10 days, on the 1st, 11th and 21st, for 60 s each time. The ocean saves monthly. Both have just logged `compute 1850-04-12`, at 2,620 s.
- Right answer: "Stop at" is 1853-03-01, complete at 29,640 s, and the final restart is 1853-04-01. Every month takes 780 s, as the logs have shown three times. This is a steady run as README.md defines one, so the predictions should be exact, and rule 4 of NOTES.md says that the date is really complete in time.
- What it did: "Stop at" is 1853-10-01, "with 6m 20s to spare". `s` saves that, finishing at 30,120 s, and it's marked on track. It would really be complete at 35,100 s, 77 minutes after the booking ends.
- It can cost most of a year. Set `restart_every` to `1 year`, with the ocean saving yearly and the atmosphere monthly, and the booking ending at 38,400 s. At 8,800 s, `s` saves 1855-01-01, finishing at 37,020 s, on track. That would be complete at 39,600 s, so the job is killed with 1854-01-01 as its last restart. The board gives the same date if both save monthly.

**2. With a long folder path, the warning about a log hides both which log it is and what's wrong.** This is minor.

- Input: open `scratch/projects/climate/users/someone/experiments/cmip7/piControl_r1i1p1f1/run` at 80 by 24, with ocean.log missing.
- Right answer: a warning that shows that ocean.log is missing. README.md says that the board fits that size, and paths like this are usual on a cluster.
- What it did: the whole warning is `scratch/projects/climate/users/someone/experiments/cmip7/piControl_r1i1p1f1/r…`.

### For the owner to decide
These follow README.md or NOTES.md, but could hurt.

1. **A cost that comes once a year is left out, with no warning.** The atmosphere takes 600 s more on each year's last day. At 1851-04-11, "Stop at" is 1853-09-01, which is complete after the booking ends. The last that fits is 1853-08-01.
2. **A monthly cost is counted twice for one step of each month.** The atmosphere takes 120 s more on each 15th. "Stop at" is rightly 1853-03-01 on 1850-04-11 and 04-17, but is 1852-11-01 on 04-16, with no warning.
3. **Turns that aren't in `runs_after` raise no warning.** Ice takes 15 s, and then the atmosphere 5 s, each saving in its turn. The board blames the atmosphere alone, and says 1853-07-01 where 1853-06-01 is the last with its margin. With `runs_after`, a follower's clock that's 0.1 s behind gives the same answers, though with a warning.
4. **One time that's too late spoils the rest of the job's log.** Change the year of the ocean's `wait 1850-02-11` from 2027 to 2028. Its next 125 lines are skipped, with a warning. The board shows STALLED, says that the others are stuck waiting for the atmosphere, and gives 1850-02-01 as the last complete restart, not 1850-04-01.
5. **A torn `start` isn't noticed if the new job carries on from the last date logged.** Both logs are torn just after `saved 1850-04-01`, and the next job starts 10 hours later. The time in the queue goes into the pace, and "Stop at" is 1850-05-01, not 1853-10-01. The only warnings are of the skipped lines.
6. **A date is "on track" although one component has never saved.** With an ocean that never saves, 1853-10-01 is recommended and on track. The bottom line does warn of the last missed restart.
7. **A healthy first save can show as STALLED,** with no date to recommend. I saw that 150 s into a save of 300 s. Before that first save, with saves of 60 s, "Stop at" is 1854-03-01, five months too late, with a warning.
8. **A lost `wait` just before a `save` isn't noticed,** as README.md says. Taking out the ocean's `wait 1850-04-01` takes its 10 s out of the waiting and the blame, with no warning.
9. **With `stop_every` of `1 year`, the date moves as soon as the last whole year is saved.** Once 1853-01-01 is complete and the model carries on, "Stop at" is 1853-10-01, with the warning, and `s` replaces the saved 1853-01-01 with it. The ticket's case 6 asks for this.
10. **The date isn't rounded if the interval ends between restarts.** With restarts every `2 months`, `stop_every` of `3 months` and the booking ending at 29,500 s, "Stop at" is 1853-11-01, with the warning. This is the first open question in NOTES.md.

## 2027-01-08, second review, at 98b911a
I looked where the first review didn't, again with the built program in a terminal and a simulator of my own. The code is unchanged since that review, and its findings aren't repeated here.

- About 12,000 steady runs with turns, coupling every 1 to 5 steps, several exchanges on a date, saves before and after the exchange, pauses and transfers. Another 2,000 were second jobs that go by the first job's restart. The saved date and time were right in all but 42. Each of those had an extra exchange after the saves, a gap that README.md names.
- About 2,000 previews, against runs that really speed up. The final restart was too early in 45. It was too late in one, where the transfer outlasts the quicker step, which README.md names too.
- 300 runs whose logs grew or were replaced while the board was open. All four pages ended up as on a fresh board.
- Logs of up to 155 MB, 288 exchanges on a date, and a chain of 30 components. Each opened in about a second.
- Odd folder names and paths, time zones, a stop.json edited by hand, a selected component taken out of run.json, and a terminal that hangs up. I found nothing wrong.
- A component that couples only once a month or a year, times in whole seconds, and one-off delays. These gave the bugs and most of the list below.

The runs below are the first review's, except where they say otherwise. The *ice sheet run* has a third component, `icesheet`, which computes for 5 s, exchanges only on each 1 January, and then saves for 60 s. Its `restart_every` is `1 year`, and its booking ends at 44,500 s.

### Bugs
**1. If one component couples rarely, a model that has hung is shown as in time for hours, and `s` saves a date that the booking won't reach.**

- Input: the ice sheet run. The ocean logs `compute 1853-02-01` at 22,380 s, and hangs. The atmosphere logs `wait 1853-02-02` at 22,400 s. Look an hour after the hang.
- Right answer: STALLED, with no date to recommend. NOTES.md says that time by which the next exchange is overdue puts every prediction back, and that the run is stalled after three steps and a save. The exchange for 1853-02-02 is an hour overdue. Without the ice sheet, the same logs show STALLED within 200 s.
- What it did: "1854-01-01 IN TIME due in 50m 59s", with no warning, and no prediction has moved. `s` saves 1856-01-01, on track. The board still isn't STALLED six hours after the hang, as the booking ends. With a longer booking, that takes nearly eight hours.
- If the ocean carries on after that hour, the logs show the delay, but it's still left out. At 28,380 s, `s` saves 1856-01-01, finishing at 43,560 s, on track. It would really be complete at 47,160 s, 44 minutes after the booking ends. The right date is 1855-01-01.
- With a third component that couples monthly, and monthly restarts, the board still says IN TIME 38 minutes after the logs end.

**2. If the logs have whole seconds, a fast steady run is told to stop at a date that the booking won't reach, with no warning.**

- Input: the atmosphere computes for 1.3 s a day and the ocean for 0.7 s, and both save for 6 s. Each line's time is cut to the second, as `date -u +%FT%TZ` writes it. The booking ends at 86,400 s. Look at 3,612 s.
- Right answer: 2009-06-01, complete at 86,085 s, which the board gives if the times have fractions. Every month takes 45 s, as the logs have shown some 80 times. README.md calls this a steady run and doesn't ask for fractions, so rule 4 of NOTES.md applies.
- What it did: `s` saves 2010-06-01, finishing at 86,089 s, on track. It would really be complete at 86,625 s, nearly 4 minutes after the booking ends. Two seconds later it saves 2007-03-01, over two years too early, and a second after that it's 2010-06-01 again.

**3. If one component couples rarely, the others' exchanges can't be inspected for up to a model year.**

- Input: the ice sheet run, with nothing wrong, at 3,601 s. The atmosphere and the ocean have just logged `compute 1850-07-01`. The ice sheet logged `wait 1851-01-01` at 5 s.
- Right answer: page 2 lists their 180 exchanges, and the atmosphere has caused 30 minutes of waiting. NOTES.md says that an exchange is listed once every log has reached its date, and all three have.
- What it did: page 2 says "No exchange has been logged yet", and page 1 has 0s of "Wait caused" for everyone. Later, at 1853-10-11, the latest exchange that it lists is 1853-01-01.

### For the owner to decide
These follow README.md or NOTES.md, but could hurt.

1. **One delay is taken to come every month, with no warning.** The model freezes once for 30 minutes, on 1850-04-05. At 1850-04-11, "Stop at" is 1851-03-01, where 1853-08-01 fits. If instead the saves of 1850-04-01 take 30 minutes more, it's 1851-02-01. Stopping at either leaves over five hours unused.
2. **All of a rare coupler's waiting is blamed on whoever is last that day.** In the ice sheet run, the ocean takes 21 s on each year's last day. That costs the model 1 s a year, but the ocean is named as the bottleneck, "at 3 of the last 721 exchanges".
3. **The bottleneck needn't be what limits the pace.** The atmosphere takes 20 s a day and ice 2 s, and the ocean 120 s for each 5 days. The board names the atmosphere. Page 4 opens on it, and says "No gain".
4. **A date that one component never saves can be on track, with no warning.** The ocean saves only every second month. At 1850-05-11, `s` saves 1853-10-01, which the ocean will skip. The warning of the missed 1850-04-01 has gone, since 1850-05-01 is complete.
5. **Attending only a date's second exchange gives a false warning about clocks, and the wrong bottleneck.** The atmosphere (10 s) and ice (5 s) exchange twice a day, with no time of day in their dates. The ocean (30 s) joins the second, and saves before it. The board blames the atmosphere. In other such runs a prediction was up to 12 minutes out. README.md names the warning, but rule 7 of NOTES.md rules it out.
6. **If a component dies in an exchange, the board doesn't say which.** The ocean's log ends at `wait 1850-04-11`, and the atmosphere's at `wait 1850-04-12`. The run is STALLED, but the bottleneck is still "atmosphere kept others waiting".
