# Reviews

## 2027-01-07, at e5010fb
**No bug found.**

### What I tried
- 600 random missions against a model written for this review, half of them with resolutions. All 300
  without agreed on every switch, the final rate and the angle. Of the rest, 23 differed, and in each
  the model's own answer moved too when one spin rate was changed by a millionth of itself.
- 20000 missions with extreme figures, some with `--releases` or `--replay`. Each exited with 0 or 2,
  and every plot had evenly spaced labels and kept its curves inside the frame.
- 10000 releases with rounding, whose report agreed with its table. 51 rows, replayed and pasted in,
  gave their rows' results. 100 missions with no resolutions, and with three zeros, printed and saved
  exactly what the program did before it had rounding.
- Dead coils at the threshold, holds of 0 and 1e12 s, a week with 5000 switches, and steps of up to
  60 s, which missed no peak of a slow wobble. I looked at six plots in a browser.
- Missions that were cut short, doubled, nested, linked or piped in, bad resolutions, odd options,
  a full disk for the report, and twelve runs at once into one folder.

### For the owner to decide
Each of these is the example with the entries given.

1. **A resolution just over a whole share of the saturation loses a level, with no warning.** This is
   the open question in NOTES.md. Take a forward, off and reverse driver, with resolutions of
   `[0.2, 0.2, 0.15]`, and derate its saturations to `[0.19, 0.19, 0.14]`. No coil ever turns on, and
   the report is the ordinary "did not settle", ending at 9.473 deg/s in place of 0.799. Likewise a third
   of 0.2, written as 0.0667, gives the coil two levels and not three: resolutions of
   `[0.0667, 0.0667, 0.05]` settle at 3891.1 s, and `[0.0666, 0.0666, 0.05]` at 3803.3 s. Should it refuse
   or warn, at least where a live coil can never turn on?
2. **The settling time can be chaotic too.** README.md warns only of pointing mode, over days. With
   `step_s` 2 and `duration_s` 20000, a spin of `[30.000001, -20, 35]` settles at 12538 s, and with an x
   of 30.001 at 13706 s. With an x of 30 it's spun up until the run stops with exit code 2. Add
   resolutions of 0.05, and an x of 30 settles at 13398 s, but 30.000001 at 10714 s. My model is as
   sensitive, so it's the controller and not the integration. Should README.md warn that the time is
   rough for a fast spin with a long step?
3. **A failed save leaves plots from two runs,** as NOTES.md says. When `total_rate.svg` couldn't be
   written, the run exited with 1 and left its own `body_rates.svg` beside the last run's
   `coil_commands.svg`. No plot names its mission. Is the exit code warning enough?

## 2027-01-07, second review, at 2537c44
**No bug found.** I looked where the first review didn't. Its three points are still open.

### What I tried
- 240 missions with hard bodies, against a model written for this review, with finer substeps: booms,
  near cubes, flat plates, tiny satellites, spins about the middle axis, and spins of up to 360 deg/s.
  227 agreed on the final rate, and on every switch to within 2 s. The other 13 are like point 3 below.
- One satellite at 24 sizes, from a billionth of a cubesat up, with its coils and gains scaled to match.
  All gave the same report. 3000 real rods and plates, with turned axes, were all accepted.
- 400 symmetric bodies with dead coils, coasting for a day right at the threshold. None settled.
- 3000 commands with a known answer, at halfway between two levels or just beside it, and often at the
  saturation. Each was rounded rightly in the saved plot.
- Sweeps of 300 in which a later release spins up sooner than an earlier one. On one core and on four,
  they named the same lowest release, and the same time, as the 300 replays.
- A year in steps of 1 s (17 s), and a month with 294888 switches (23 s, 240 MB). I looked at nine plots
  of very long, very short, tiny and crowded runs in a browser.
- Numbers with exponents, negative zeros, strings and nulls, a byte-order mark, UTF-16 and repeated names.
  Paths with `..`, links and bytes that aren't UTF-8. A plot that's a link out of its folder is refused
  with exit code 1. 160 runs that were killed while saving left no broken plot.

### For the owner to decide
Each of these is the example with the entries given.

1. **`--releases` doesn't say when pointing lifts the rate.** With a `pointing_gain` of 0.5,
   `--releases 100` prints the same four lines as the example does, starting "Releases settled: 100 of
   100". Yet 88 of those releases end over the settle threshold, at up to 1.790 deg/s, and 99 of their
   replays have a "While pointing" line. Only the table's last column shows it. The ticket asked for just
   these lines, but an earlier one called the same silence misleading in a single run. Should it add a count?
2. **The 180° stop can refuse a satellite that turns far less.** Take a boom with one coil along it:
   an inertia of 0.5, 0.5 and 0.002, a spin of `[2, 2, 0]`, saturations of `[0, 0, 2]`, a `damping_gain` of 2,
   a `pointing_gain` of 0, a `step_s` of 10 and a `duration_s` of 30000. It exits with 2, saying that at 10 s
   it "could turn over 180 deg in one step". It really turns about 30°, and my model switches to pointing at
   1770 s. A step of 7 s is accepted, but that's a different controller. This was the only such case
   among 600 missions with steps of 1 to 10 s. Should README.md say that the stop errs on the safe side?
3. **A fast spin's settling time is rough even in steps of 0.1 s.** This widens the first review's
   point 2. With a `duration_s` of 100000, a spin of `[120, -80, 140]` switches to pointing at 19439.9 s, and
   with an x of 120.000001 at 19247.7 s. My model gives 19313.8 s for the first. So about two figures
   are good, where six are printed. The widest gap from my model among the 240 missions was 2.3%.
