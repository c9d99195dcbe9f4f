# Notes

## Open questions
None.

## Rules that must always hold
1. The attitude's length is within 1e-12 of one, after every step.
2. No coil is ever commanded past its saturation.
3. The controller never switches to pointing before the rate has stayed under the threshold for the
   full hold time, counted in whole steps.
4. It switches to pointing at most once each time the rate comes under the threshold.
5. The tick labels on each axis are increasing and evenly spaced.
6. Only the coils slow the satellite. Integration error never passes for detumbling.
7. A plot never hides a step's peak, however long the run or however many switches it marks.
8. If the report says that the hold would end at some time, then the same mission run to that time
   switches to pointing exactly then, provided that the rate stays under the threshold.
9. A run that ends in pointing mode has no "While pointing" line if and only if every rate since its
   last switch was under the settle threshold.
10. Release K is the same run whatever N is. Its replay, and the mission with its row pasted in, give
    exactly its row's settling time, switches and final rate.
11. A percentage's time never flatters: at least that share of all N releases had settled by then, and
    fewer at any earlier time. An unsettled release is never left out, or counted as settled.
12. A coil that has a resolution is only ever given a whole multiple of it.
13. A mission with no resolutions, or three zeros, has no command rounded, not even in its last digit.
14. A release is counted as having risen while pointing exactly when its replay has a "While pointing"
    line.
15. A satellite that's spinning at over 180° a step is stopped.

## Other rules
- Pointing turns the body's +z axis along the local magnetic field.
- A rate over the second threshold resumes damping at once. That threshold is no lower than the first.
- The rates have settled at the start of the first full hold. An unfinished hold isn't a settling.
- A run that ends in damping mode, with its last rate under the settle threshold, ends its report with
  the start of that unbroken stretch and the time one hold later, even after an earlier settling.
  That time is printed even if it's past 1e12 s, which is the longest that a mission may run.
- A run that ends in pointing mode, after a rate since the last switch that wasn't under the settle
  threshold, ends its report with the time of the first such rate and the peak since that switch. It
  does so even if the rate has fallen back.
- The hold and the duration are rounded up to whole steps. A time with over six decimal places is refused.
- A rate that equals the settle threshold isn't under it, and starts the hold again. A rate within a
  billionth of that threshold counts as equal. The report's last line goes by the same test.
- A satellite that's released under the threshold has settled at 0 s, if it then stays there for the
  hold. That counts as one crossing.
- If the controller goes back to damping, the first line gives the first settling and says that the
  rates rose again. Every switch is listed and marked, and a crowded mark loses only its label.
- The run always goes on for the whole duration.
- The rates are checked and plotted once in each step, so a peak between two steps isn't seen.
- The report is printed first, and then the files are saved one at a time. After exit code 1, some or
  all of the folder's files may be an earlier run's. A run never removes the files that it doesn't save.
- The mode is chosen from the true total rate, and the coil commands from the magnetometer alone. The
  first step has no earlier reading, so it doesn't damp.
- The plot joins the coil commands by straight lines, though each is held for its step.
- Each coil is cut off at its own saturation, so a saturated command may change direction.
- In every step and both modes, a coil with a resolution is given the whole multiple of it that's nearest
  to the whole command, among those within its saturation. Halfway goes away from zero, and nothing is
  carried to the next step. Those commands move the satellite and are plotted, in every kind of run.
- A figure within one part in 1e15 of a multiple, or of halfway between two, counts as exactly that. So a
  saturation of 0.15 is three times 0.05, and a command of 0.15 is halfway from 0.1 to 0.2.
- A resolution is 0, for a coil that isn't rounded, or from 1e-12 to 1e12. A working coil's may not be
  over its saturation, even by a last digit.
- A run stops with exit code 2, and saves nothing, if the satellite could turn over 180° against the
  field in one step. Shorter turns are integrated in substeps, so `step_s` is the controller's period
  and needn't be small for accuracy. With `--releases` the message names the lowest such release, and
  gives that release's time. With `--replay` it names the one that was asked for.
- That stop never counts on more than twice the spin that the step's command could give the body in the
  orbit's strongest field, whichever way that pointed.
- An inertia that no real body has is refused, with room of up to 2% of the smallest principal moment
  for rounded figures, so a flat plate may need more figures. An entry with an unknown name is refused too.
- No number may be over 1e12 in size, and one that has to be positive may not be under 1e-12.
- Every axis is linear and includes zero. A threshold or saturation line is drawn only if it's within
  the curve's range. Plots replace any of the same names.
- A curve that stays within about 1e-12 of zero, such as a dead coil's, is drawn flat on an axis from
  0 to 1. The axis of `settled.svg` reaches 100% even if no release settled.
- A release's time is its first settling, even if it went back to damping. It's counted as having gone
  back even if it then settled again.
- Among releases that didn't settle, a final rate within a billionth of the highest ties with it, so
  that rounding doesn't pick the worst. Rates that only print alike don't tie.
- `releases.csv` gives the eight figures with every digit that's needed to read them back exactly. It
  gives the settling time and the final rate as the report does, so the rate has three decimal places.
- `settled.svg` has no mark for a percentage that wasn't reached.
