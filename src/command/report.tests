// The report that the command prints for a single run.
import server/scenarios
import ../main { printed_for }
import ../model { Entries }
import ../samples { cubesat, dead_coils, long_steps }

// Returns what it prints for a mission whose steps and switches the plain model confirms.
fn askew_report(duration: F64) -> Text { printed_for(Entries { ..model.askew, duration }.file()) }

// Returns the report of a mission in which pointing soon sends the controller back to damping.
fn restless_report(duration: Str) -> Text {
  printed_for(cubesat([
    long_steps,
    (:pointing_gain, "0.2"),
    (:hold_s, "120"),
    (:resume_above_deg_s, "0.7"),
    (:duration_s, duration),
  ]))
}

// When the rates settle, and the switches.

// A separate model, which used rotation matrices, gave the same figures.
test "it prints when the rates settle, and the switch one hold later" with scenarios {
  expect printed_for(cubesat([long_steps])) == """
    Rates settled at 3750 s (62.5 min, 0.66 orbits).
    Switched to pointing at 4050 s.
    At 7200 s the rate is 0.150 deg/s, and +z is 1.1 deg from the field.\n
    """
}

test "the example prints the report that README.md shows" with scenarios {
  expect printed_for(cubesat(), "-o runs/first") == """
    Rates settled at 3678.3 s (61.3 min, 0.65 orbits).
    Switched to pointing at 3978.3 s.
    At 7200 s the rate is 0.126 deg/s, and +z is 1.9 deg from the field.\n
    """
}

test "a satellite that's released quiet has settled at 0 s" with scenarios {
  source = cubesat([(:spin_deg_s, "[0, 0, 0.1]"), dead_coils, (:duration_s, "300")])
  expect printed_for(source)
    .starts_with("Rates settled at 0 s (0.0 min, 0.00 orbits).\nSwitched to pointing at 300 s.\n")
}

test "a satellite that coasts at just the threshold hasn't settled" with scenarios {
  (spin, rate) = each(("[1, 2, 2]", "3"), ("[2, 3, 6]", "7"))
  expect printed_for(cubesat([
    (:xx, "0.035"),
    (:yy, "0.035"),
    (:spin_deg_s, spin),
    dead_coils,
    (:settle_below_deg_s, rate),
    (:resume_above_deg_s, "10"),
    (:duration_s, "400"),
  ])) == "Rates did not settle in 400 s.\nAt 400 s the rate is {rate}.000 deg/s.\n"
}

test "a thin satellite that wobbles at just the threshold hasn't settled" with scenarios {
  expect printed_for(cubesat([
    (:xx, "0.02"),
    (:yy, "0.02"),
    (:zz, "0.005"),
    (:spin_deg_s, "[1, 4, 8]"),
    dead_coils,
    (:settle_below_deg_s, "9"),
    (:hold_s, "10"),
    (:resume_above_deg_s, "9"),
    (:duration_s, "600"),
  ])) == "Rates did not settle in 600 s.\nAt 600 s the rate is 9.000 deg/s.\n"
}

test "it says so if the rates don't stay settled" with scenarios {
  printed =
    printed_for(cubesat([long_steps, (:pointing_gain, "0.2"), (:resume_above_deg_s, "0.5")]))
  lines = printed.lines()
  expect lines[0].starts_with("Rates first settled at") and lines[0].ends_with("but rose again.")
  expect lines[2].starts_with("Switched to damping at")
}

test "a run that ends in damping gives its first settling, and no pointing angle" with scenarios {
  expect askew_report(60.0) == """
    Rates first settled at 38 s (0.6 min, 0.01 orbits), but rose again.
    Switched to pointing at 42.5 s.
    Switched to damping at 52 s.
    At 60 s the rate is 2.640 deg/s.
    The rate has been under the settle threshold since 58 s, and the hold would end at 62.5 s.\n
    """
}

test "a run that settles again still gives its first settling, and every switch" with scenarios {
  expect askew_report(119.8) == """
    Rates first settled at 38 s (0.6 min, 0.01 orbits), but rose again.
    Switched to pointing at 42.5 s.
    Switched to damping at 52 s.
    Switched to pointing at 62.5 s.
    Switched to damping at 75 s.
    Switched to pointing at 83.5 s.
    Switched to damping at 109 s.
    Switched to pointing at 117 s.
    At 120 s the rate is 2.479 deg/s, and +z is 47.6 deg from the field.\n
    """
}

// The line about an unfinished hold.

test "a run that ends before the hold is over hasn't settled" with scenarios {
  source = cubesat([(:spin_deg_s, "[0, 0, 0.1]"), dead_coils, (:duration_s, "299.9")])
  expect printed_for(source) == """
    Rates did not settle in 299.9 s.
    At 299.9 s the rate is 0.100 deg/s.
    The rate has been under the settle threshold since 0 s, and the hold would end at 300 s.\n
    """
}

test "a run that ends during a hold says when the hold would end" with scenarios {
  expect printed_for(cubesat([(:duration_s, "3950")])) == """
    Rates did not settle in 3950 s.
    At 3950 s the rate is 0.426 deg/s.
    The rate has been under the settle threshold since 3678.3 s, and the hold would end at 3978.3 s.\n
    """
}

test "a hold may start at the run's last moment" with scenarios {
  expect printed_for(cubesat([(:duration_s, "3678.3")])) == """
    Rates did not settle in 3678.3 s.
    At 3678.3 s the rate is 0.500 deg/s.
    The rate has been under the settle threshold since 3678.3 s, and the hold would end at 3978.3 s.\n
    """
}

test "a run to the end of that hold switches then, and adds no line" with scenarios {
  expect printed_for(cubesat([(:duration_s, "3978.3")])) == """
    Rates settled at 3678.3 s (61.3 min, 0.65 orbits).
    Switched to pointing at 3978.3 s.
    At 3978.3 s the rate is 0.428 deg/s, and +z is 60.9 deg from the field.\n
    """
}

test "a hold may start at 0 s, and its end is rounded up to a whole step" with scenarios {
  expect printed_for(cubesat([
    (:spin_deg_s, "[0.1, 0, 0.2]"),
    (:duration_s, "100"),
    (:hold_s, "200"),
    (:step_s, "0.3"),
  ])) == """
    Rates did not settle in 100.2 s.
    At 100.2 s the rate is 0.157 deg/s.
    The rate has been under the settle threshold since 0 s, and the hold would end at 200.1 s.\n
    """
}

test "the longest hold's end is printed exactly" with scenarios {
  expect printed_for(cubesat([long_steps, (:duration_s, "3800"), (:hold_s, "1e12")]))
    .ends_with("since 3750 s, and the hold would end at 1000000003750 s.\n")
}

test "a hold is reported after the controller has gone back to damping too" with scenarios {
  expect restless_report("4400") == """
    Rates first settled at 3750 s (62.5 min, 0.66 orbits), but rose again.
    Switched to pointing at 3870 s.
    Switched to damping at 3928 s.
    At 4400 s the rate is 0.483 deg/s.
    The rate has been under the settle threshold since 4330 s, and the hold would end at 4450 s.\n
    """
}

test "a run that ends over the threshold, after going back to damping, adds no line"
    with scenarios {
  expect printed_for(cubesat([
    (:xx, "0.03"),
    (:yy, "0.026"),
    (:zz, "0.012"),
    (:xy, "0.001"),
    (:xz, "-0.0015"),
    (:yz, "0.002"),
    (:spin_deg_s, "[1.5, -1, 2]"),
    (:roll_pitch_yaw_deg, "[40, -25, 130]"),
    (:altitude_km, "420"),
    (:inclination_deg, "51.6"),
    (:start_deg, "70"),
    (:pole_longitude_deg, "250"),
    (:pointing_gain, "0.3"),
    (:hold_s, "60"),
    (:resume_above_deg_s, "0.6"),
    (:step_s, "0.5"),
    (:duration_s, "2014"),
  ])) == """
    Rates first settled at 1916 s (31.9 min, 0.34 orbits), but rose again.
    Switched to pointing at 1976 s.
    Switched to damping at 1994.5 s.
    At 2014 s the rate is 0.577 deg/s.\n
    """
}

// The "While pointing" line.

test "it says when pointing lifted the rate to the threshold, and how high" with scenarios {
  expect printed_for(cubesat([(:pointing_gain, "0.5"), (:duration_s, "4100")])) == """
    Rates settled at 3678.3 s (61.3 min, 0.65 orbits).
    Switched to pointing at 3978.3 s.
    At 4100 s the rate is 1.150 deg/s, and +z is 29.0 deg from the field.
    While pointing, the rate rose to the settle threshold again at 4003.7 s, and peaked at 1.273 deg/s.\n
    """
}

test "it says so even if the rate has fallen back" with scenarios {
  expect printed_for(cubesat([(:pointing_gain, "0.05"), (:duration_s, "5400")])) == """
    Rates settled at 3678.3 s (61.3 min, 0.65 orbits).
    Switched to pointing at 3978.3 s.
    At 5400 s the rate is 0.362 deg/s, and +z is 65.1 deg from the field.
    While pointing, the rate rose to the settle threshold again at 4152.4 s, and peaked at 0.681 deg/s.\n
    """
}

test "an earlier spell of pointing doesn't count toward the rise or its peak" with scenarios {
  expect restless_report("4500") == """
    Rates first settled at 3750 s (62.5 min, 0.66 orbits), but rose again.
    Switched to pointing at 3870 s.
    Switched to damping at 3928 s.
    Switched to pointing at 4450 s.
    At 4500 s the rate is 0.559 deg/s, and +z is 69.1 deg from the field.
    While pointing, the rate rose to the settle threshold again at 4492 s, and peaked at 0.559 deg/s.\n
    """
}
