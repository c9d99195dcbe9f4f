# Notes

## Open questions
- **What does pointing mode point at?** SPEC.md doesn't say. It turns the body's +z axis along the
  local magnetic field, which coils alone can hold in any orbit. It doesn't point at Earth or the Sun.
- **Can the controller go back to damping?** SPEC.md speaks of "thresholds", and of one switch for
  each crossing, so it can: it goes back as soon as the rate is over a second threshold, which is no
  lower than the first.
- **When have the rates "settled"?** At the start of the first stretch under the threshold that lasts
  the whole hold time. The switch comes one hold time later, and both times are printed.
- **Should the first line warn of a rate between the two thresholds?** It says "rose again" only if the
  controller went back to damping. The example with a `pointing_gain` of 0.5 and a `duration_s` of 4100
  says "Rates settled", and ends at 1.150 deg/s, over twice its settle threshold.
- **Should it say when a run ends partway through the hold?** The example with a `duration_s` of 3950
  says "Rates did not settle", though the rate has been under the threshold since 3678.3 s.
- **Should coil commands be drawn as stairs?** The coils hold each command for a whole step, but the plot
  joins the commands with straight lines. That shows in a run of a few hundred steps or fewer.

## Rules that must always hold
1. The attitude's length is within 1e-12 of one, after every step.
2. No coil is ever commanded past its saturation.
3. The controller never switches to pointing before the rate has stayed under the threshold for the
   full hold time, counted in whole steps.
4. It switches to pointing at most once each time the rate comes under the threshold.
5. The tick labels on each axis are increasing and evenly spaced.
6. Only the coils slow the satellite. Integration error never passes for detumbling.
7. A plot never hides a step's peak, however long the run or however many switches it marks.

## Other rules
- The hold and the duration are rounded up to whole steps. A time with over six decimal places is refused.
- A rate that equals the settle threshold isn't under it, and starts the hold again. A rate within a
  billionth of that threshold counts as equal.
- A satellite that's released under the threshold has settled at 0 s, if it then stays there for the
  hold. That counts as one crossing.
- If the controller goes back to damping, the first line gives the first settling and says that the
  rates rose again. Every switch is listed and marked, and a crowded mark loses only its label.
- The run always goes on for the whole duration.
- The rates are checked and plotted once in each step, so a peak between two steps isn't seen.
- The report is printed first, and then the plots are saved one at a time. After exit code 1, some or
  all of the folder's plots may be an earlier run's.
- The mode is chosen from the true total rate, and the coil commands from the magnetometer alone. The
  first step has no earlier reading, so it doesn't damp.
- Each coil is cut off at its own saturation, so a saturated command may change direction.
- A run stops with exit code 2, and saves nothing, if the satellite could turn over 180° against the
  field in one step. Shorter turns are integrated in substeps, so `step_s` is the controller's period
  and needn't be small for accuracy.
- An inertia that no real body has is refused, with room of up to 2% of the smallest principal moment
  for rounded figures. So is an entry with an unknown name.
- No number may be over 1e12 in size, and one that has to be positive may not be under 1e-12.
- Every axis is linear and includes zero. A threshold or saturation line is drawn only if it's within
  the curve's range. Plots replace any of the same names.
- A curve that stays within about 1e-12 of zero, such as a dead coil's, is drawn flat on an axis from
  0 to 1.
