# Notes

## Open questions
None.

## Rules that must always hold
1. The attitude's length is within 1e-12 of one, after every step.
2. No coil is ever commanded past its saturation. One that has a resolution is only ever given a whole
   multiple of it, and one that has none is never rounded.
3. The controller never switches to pointing before the rate has stayed under the threshold for the
   full hold time, counted in whole steps, or more than once each time the rate comes under it.
4. The tick labels on each axis are increasing and evenly spaced.
5. Only the coils slow the satellite. Integration error never passes for detumbling.
6. A plot never hides a step's peak, however long the run or however many switches it marks.
7. If the report says that the hold would end at some time, then the same mission run to that time
   switches to pointing exactly then, provided that the rate stays under the threshold.
8. A run that ends in pointing mode has a "While pointing" line unless every rate since its last switch
   was under the settle threshold. A sweep counts a release as having risen exactly when its replay has
   that line.
9. Release K is the same run whatever N is. Its replay, and the mission with its row pasted in, give
   exactly its row's settling time, switches and final rate.
10. A percentage's time never flatters: at least that share of all N releases had settled by then, and
    fewer at any earlier time. An unsettled release is never left out, or counted as settled.
11. A satellite that's spinning at over 180° a step is stopped. The stop never counts on more than twice
    the spin that the step's command could give the body in the orbit's strongest field.

## Other rules
### The mission file
- No number may be over 1e12 in size, and one that has to be positive may not be under 1e-12. A time may
  have at most six decimal places.
- An entry with an unknown name is refused.
- The check on the inertia leaves room of up to 2% of the smallest principal moment, for rounded figures.

### The run
- The mode is chosen from the true total rate, and the coil commands from the magnetometer alone. The
  first step has no earlier reading, so it doesn't damp.
- The rates are checked and plotted once in each step, so a peak between two steps isn't seen.
- A satellite that's released under the threshold has settled at 0 s, if it then stays there for the
  hold. That counts as one crossing.
- Each coil is cut off at its own saturation, so a saturated command may change direction.
- In rounding a command, a figure within one part in 1e15 of a multiple, or of halfway between two, counts
  as exactly that. So a saturation of 0.15 is three times 0.05, and a command of 0.15 is halfway from 0.1
  to 0.2. But a working coil is refused if its resolution is over its saturation by even a last digit.

### The reports
- The time at which a hold would end is printed even if it's past 1e12 s, the longest that a mission may run.
- A release is counted as having gone back to damping even if it then settled again.
- Among releases that didn't settle, a final rate within a billionth of the highest ties with it, so
  that rounding doesn't pick the worst. Rates that only print alike don't tie.

### The saved files
- The report is printed first, and then the files are saved one at a time, replacing any of the same
  names. After exit code 1, some or all of the folder's files may be an earlier run's. A run never removes
  the files that it doesn't save.
- Every axis is linear. A curve that stays within about 1e-12 of zero, such as a dead coil's, is drawn
  flat on an axis from 0 to 1.
- A threshold or saturation line is drawn only if it's within the curve's range.
- Every switch is marked, and a crowded mark loses only its label.
- The axis of `settled.svg` reaches 100% even if no release settled, and a percentage that wasn't reached
  has no mark.
- `releases.csv` gives the settling time and the final rate as the report does, so the rate has three
  decimal places.
