// Runs of the command whose coils have a resolution.
import server/scenarios { run_command, write_file }
import ../main { mixed_fortunes, plot_names, printed_for, saved_text, sweep_names, with_mission }
import ../samples { Change, cubesat, long_steps }

// These give the example's coils a resolution. The first has just forward, off and reverse.
const three_levels: Change = (:coil_resolution_a_m2, "[0.2, 0.2, 0.15]")
const fine_levels: Change = (:coil_resolution_a_m2, "[0.01, 0.01, 0.01]")

test "a fine driver settles, and its commands are rounded while pointing too" with scenarios {
  source = cubesat([
    fine_levels,
    long_steps,
    (:spin_deg_s, "[0.5, -0.5, 2]"),
    (:hold_s, "60"),
    (:duration_s, "800"),
  ])
  expect printed_for(source) == """
    Rates settled at 258 s (4.3 min, 0.05 orbits).
    Switched to pointing at 318 s.
    At 800 s the rate is 0.335 deg/s, and +z is 76.8 deg from the field.\n
    """
}

test "with just forward, off and reverse, the example doesn't settle" with scenarios {
  expect printed_for(cubesat([three_levels]))
    == "Rates did not settle in 7200 s.\nAt 7200 s the rate is 0.799 deg/s.\n"
  expect printed_for(cubesat([three_levels, long_steps, (:duration_s, "3000")]))
    == "Rates did not settle in 3000 s.\nAt 3000 s the rate is 1.388 deg/s.\n"
}

test "one coil may be left unrounded" with scenarios {
  expect printed_for(cubesat([
    (:coil_resolution_a_m2, "[0, 0.1, 0.075]"),
    (:spin_deg_s, "[1, -2, 1.5]"),
    (:step_s, "0.5"),
    (:duration_s, "600"),
  ])) == "Rates did not settle in 600 s.\nAt 600 s the rate is 0.922 deg/s.\n"
}

test "a pointing gain under half the resolution may do nothing" with scenarios {
  expect printed_for(cubesat([
    (:coil_resolution_a_m2, "[0.05, 0.05, 0.075]"),
    (:spin_deg_s, "[0, 0, 0]"),
    (:roll_pitch_yaw_deg, "[70, 20, 0]"),
    long_steps,
    (:hold_s, "10"),
    (:duration_s, "300"),
  ])) == """
    Rates settled at 0 s (0.0 min, 0.00 orbits).
    Switched to pointing at 10 s.
    At 300 s the rate is 0.000 deg/s, and +z is 91.2 deg from the field.\n
    """
}

test "many releases and a replay use the rounded commands" with scenarios {
  source = cubesat([
    (:coil_resolution_a_m2, "[0.025, 0.025, 0.075]"),
    (:spin_deg_s, "[2, 0, 0]"),
    long_steps,
    (:hold_s, "60"),
    (:duration_s, "1500"),
  ])

  expect printed_for(source, "--releases 5") == """
    Releases settled: 4 of 5, from 2.000 deg/s.
    50% had settled by 897 s (14.9 min, 0.16 orbits).
    Fewer than 95% settled in 1500 s.
    The worst was release 3, which did not settle, and ended at 0.718 deg/s.\n
    """
  expect printed_for(source, "--replay 3")
    == "Rates did not settle in 1500 s.\nAt 1500 s the rate is 0.718 deg/s.\n"
}

test "a dead coil may have a resolution, and a live one needn't divide evenly" with scenarios {
  expect printed_for(cubesat([
    (:coil_saturation_a_m2, "[0.2, 0, 0.15]"),
    (:coil_resolution_a_m2, "[0.0667, 0.2, 0.15]"),
    (:spin_deg_s, "[2, -1, 2]"),
    long_steps,
    (:duration_s, "1000"),
  ])) == "Rates did not settle in 1000 s.\nAt 1000 s the rate is 1.395 deg/s.\n"
}

test "three zeros print and save the same as no resolutions" with scenarios {
  (options, names) = each(("", plot_names[..]), ("--releases 2", sweep_names[..]))
  with_mission(cubesat(mixed_fortunes), () => {
    zeros = cubesat(mixed_fortunes + [(:coil_resolution_a_m2, "[0, 0, 0]")])
    write_file("zeros.json", zeros)
    expect run_command("zeros.json -o zeros {options}") == run_command("sat.json {options}")
    for name in names { expect saved_text(name, "zeros") == saved_text(name) }
  })
}
