# Notes

## Open questions
- **What does pointing mode point at?** SPEC.md doesn't say. It turns the body's +z axis along the
  local magnetic field, which coils alone can hold in any orbit. It doesn't point at Earth or the Sun.
- **Can the controller go back to damping?** SPEC.md speaks of "thresholds", and of one switch for
  each crossing, so it can: it goes back as soon as the rate is over a second threshold, which is no
  lower than the first.
- **When have the rates "settled"?** At the start of the first stretch under the threshold that lasts
  the whole hold time. The switch comes one hold time later, and both times are printed.

## Rules that must always hold
1. The attitude's length is within 1e-12 of one, after every step.
2. No coil is ever commanded past its saturation.
3. The controller never switches to pointing before the rate has stayed under the threshold for the
   full hold time, counted in whole steps.
4. It switches to pointing at most once each time the rate comes under the threshold.
5. The tick labels on each axis are increasing and evenly spaced.
6. Only the coils slow the satellite. Integration error never passes for detumbling.
7. A plot never hides a peak, however long the run.
