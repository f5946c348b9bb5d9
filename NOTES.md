# Notes

## Open questions
- SPEC.md gives no log format. The board reads one of its own, so a real model needs a few print statements or a converter. Is there an existing format that it should read?
- The components are taken to run side by side, and to meet at each exchange. If they take turns on the same processors, computing and waiting are still told apart, but who is blamed and the speed-up preview aren't reliable. Does that layout matter?

## Rules that must always hold
1. A restart point counts only when every component has finished saving the same model date.
2. Waiting for another component is never charged as computing, even when a log is damaged.
3. Dates follow the chosen calendar exactly, including the one with twelve equal months.
4. I'm never told to stop at a save that's predicted to finish after my booking ends, nor earlier than I need to.
5. A preview never promises more time than the speed-up takes off, and never changes the date that I save.
6. The board never changes my logs, and never leaves half a recommendation.
