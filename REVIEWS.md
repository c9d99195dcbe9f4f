# Reviews

## 2027-01-07, at e5010fb
**No bug found.**

### What I tried
- 600 random missions against a model written for this review, half of them with resolutions. All 300
  without agreed on every switch, the final rate and the angle. Of the rest, 23 differed, and in each
  the model's own answer moved too when one spin rate was changed by a millionth of itself.
- 20000 missions with extreme figures, some with `--releases` or `--replay`. Each exited with 0 or 2,
  and every plot had evenly spaced labels and kept its curves inside the frame.
- 10000 releases with rounding, whose report agreed with its table. 51 rows, replayed and pasted in,
  gave their rows' results. 100 missions with no resolutions, and with three zeros, printed and saved
  exactly what the program did before it had rounding.
- Dead coils at the threshold, holds of 0 and 1e12 s, a week with 5000 switches, and steps of up to
  60 s, which missed no peak of a slow wobble. I looked at six plots in a browser.
- Missions that were cut short, doubled, nested, linked or piped in, bad resolutions, odd options,
  a full disk for the report, and twelve runs at once into one folder.

### For the owner to decide
Each of these is the example with the entries given.

1. **A resolution just over a whole share of the saturation loses a level, with no warning.** This is
   the open question in NOTES.md. Take a forward, off and reverse driver, with resolutions of
   `[0.2, 0.2, 0.15]`, and derate its saturations to `[0.19, 0.19, 0.14]`. No coil ever turns on, and
   the report is the ordinary "did not settle", ending at 9.473 deg/s in place of 0.799. Likewise a third
   of 0.2, written as 0.0667, gives the coil two levels and not three: resolutions of
   `[0.0667, 0.0667, 0.05]` settle at 3891.1 s, and `[0.0666, 0.0666, 0.05]` at 3803.3 s. Should it refuse
   or warn, at least where a live coil can never turn on?
2. **The settling time can be chaotic too.** README.md warns only of pointing mode, over days. With
   `step_s` 2 and `duration_s` 20000, a spin of `[30.000001, -20, 35]` settles at 12538 s, and with an x
   of 30.001 at 13706 s. With an x of 30 it's spun up until the run stops with exit code 2. Add
   resolutions of 0.05, and an x of 30 settles at 13398 s, but 30.000001 at 10714 s. My model is as
   sensitive, so it's the controller and not the integration. Should README.md warn that the time is
   rough for a fast spin with a long step?
3. **A failed save leaves plots from two runs,** as NOTES.md says. When `total_rate.svg` couldn't be
   written, the run exited with 1 and left its own `body_rates.svg` beside the last run's
   `coil_commands.svg`. No plot names its mission. Is the exit code warning enough?
