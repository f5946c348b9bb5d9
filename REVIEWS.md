# Reviews

## 2027-01-08, at d1c7451
I ran the built program in a terminal, on logs from a simulator of my own.

- 300 steady runs in all five calendars, with `stop_every`, across leap years and from month ends. Each saved date and finishing time was right.
- 1,200 runs with turns, mixed rates, several jobs and damaged lines, on every page, at sizes down to 1 by 1. None crashed or hung.
- A century of daily saves, as one job and as 1,200. Each opened in under 2 s. A booking that ends in 9999 works too.
- CRLF, tabs, a byte order mark, a log repeated twice, escapes in the run's name, odd margins, linked logs, and the folder replaced or relinked while open. I found nothing wrong.
- The gaps that README.md and NOTES.md name, which are listed below.

Unless it says otherwise, each run below has the 360_day calendar, starts at 1850-01-01, exchanges once a day, restarts every month and has the default margin. The atmosphere computes for 20 s a day and the ocean for 10 s, side by side. Both save for 60 s after the exchange, and the transfer takes no time. Times are counted from the `start` lines, and both begin at 0 s. The booking ends at 30,500 s, and both have just logged `compute 1850-04-11`.

### Bugs
**1. If a component saves more often than `restart_every`, the board says to stop at a date that the booking won't reach, with no warning.**

- Input: the atmosphere saves every 10 days, on the 1st, 11th and 21st, for 60 s each time. The ocean saves monthly. Both have just logged `compute 1850-04-12`, at 2,620 s.
- Right answer: "Stop at" is 1853-03-01, complete at 29,640 s, and the final restart is 1853-04-01. Every month takes 780 s, as the logs have shown three times. This is a steady run as README.md defines one, so the predictions should be exact, and rule 4 of NOTES.md says that the date is really complete in time.
- What it did: "Stop at" is 1853-10-01, "with 6m 20s to spare". `s` saves that, finishing at 30,120 s, and it's marked on track. It would really be complete at 35,100 s, 77 minutes after the booking ends.
- It can cost most of a year. Set `restart_every` to `1 year`, with the ocean saving yearly and the atmosphere monthly, and the booking ending at 38,400 s. At 8,800 s, `s` saves 1855-01-01, finishing at 37,020 s, on track. That would be complete at 39,600 s, so the job is killed with 1854-01-01 as its last restart. The board gives the same date if both save monthly.

**2. With a long folder path, the warning about a log hides both which log it is and what's wrong.** This is minor.

- Input: open `scratch/projects/climate/users/someone/experiments/cmip7/piControl_r1i1p1f1/run` at 80 by 24, with ocean.log missing.
- Right answer: a warning that shows that ocean.log is missing. README.md says that the board fits that size, and paths like this are usual on a cluster.
- What it did: the whole warning is `scratch/projects/climate/users/someone/experiments/cmip7/piControl_r1i1p1f1/r…`.

### For the owner to decide
These follow README.md or NOTES.md, but could hurt.

1. **A cost that comes once a year is left out, with no warning.** The atmosphere takes 600 s more on each year's last day. At 1851-04-11, "Stop at" is 1853-09-01, which is complete after the booking ends. The last that fits is 1853-08-01.
2. **A monthly cost is counted twice for one step of each month.** The atmosphere takes 120 s more on each 15th. "Stop at" is rightly 1853-03-01 on 1850-04-11 and 04-17, but is 1852-11-01 on 04-16, with no warning.
3. **Turns that aren't in `runs_after` raise no warning.** Ice takes 15 s, and then the atmosphere 5 s, each saving in its turn. The board blames the atmosphere alone, and says 1853-07-01 where 1853-06-01 is the last with its margin. With `runs_after`, a follower's clock that's 0.1 s behind gives the same answers, though with a warning.
4. **One time that's too late spoils the rest of the job's log.** Change the year of the ocean's `wait 1850-02-11` from 2027 to 2028. Its next 125 lines are skipped, with a warning. The board shows STALLED, says that the others are stuck waiting for the atmosphere, and gives 1850-02-01 as the last complete restart, not 1850-04-01.
5. **A torn `start` isn't noticed if the new job carries on from the last date logged.** Both logs are torn just after `saved 1850-04-01`, and the next job starts 10 hours later. The time in the queue goes into the pace, and "Stop at" is 1850-05-01, not 1853-10-01. The only warnings are of the skipped lines.
6. **A date is "on track" although one component has never saved.** With an ocean that never saves, 1853-10-01 is recommended and on track. The bottom line does warn of the last missed restart.
7. **A healthy first save can show as STALLED,** with no date to recommend. I saw that 150 s into a save of 300 s. Before that first save, with saves of 60 s, "Stop at" is 1854-03-01, five months too late, with a warning.
8. **A lost `wait` just before a `save` isn't noticed,** as README.md says. Taking out the ocean's `wait 1850-04-01` takes its 10 s out of the waiting and the blame, with no warning.
9. **With `stop_every` of `1 year`, the date moves as soon as the last whole year is saved.** Once 1853-01-01 is complete and the model carries on, "Stop at" is 1853-10-01, with the warning, and `s` replaces the saved 1853-01-01 with it. The ticket's case 6 asks for this.
10. **The date isn't rounded if the interval ends between restarts.** With restarts every `2 months`, `stop_every` of `3 months` and the booking ending at 29,500 s, "Stop at" is 1853-11-01, with the warning. This is the first open question in NOTES.md.
