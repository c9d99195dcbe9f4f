import server/scenarios { CommandResult, read_file, run_command, write_file }
import ./drawing { Drawing }
import ./model { Entries }
import ./samples { Change, cubesat, dead_coils, long_steps, pasted }

pub const plot_names = ["body_rates.svg", "total_rate.svg", "coil_commands.svg"]
pub const sweep_names = ["releases.csv", "settled.svg"]

// Plays a scene on a simulated machine that has this mission in sat.json.
pub fn with_mission(source: Str, scene: fn()) {
  scenarios.run(main, autostart: false, files: [("sat.json", source)], scene)
}

// Runs a mission that should succeed, and returns its report.
pub fn printed_for(source: Str, options: Str = "") -> Text {
  var printed = ""
  with_mission(source, () => {
    result = run_command("sat.json {options}")
    expect result.exit_code == 0 and result.stderr == ""
    printed = result.stdout
  })

  printed
}

pub fn saved_text(name: Str, folder: Str = "plots") -> Text {
  read_file("{folder}/{name}") else panic("{name} is missing")
}

pub fn saved_plot(name: Str) -> Drawing { drawing.read_plot(saved_text(name)) }

pub fn is_saved(name: Str) -> Bool { read_file("plots/{name}") is not none }

// A separate model, which used rotation matrices, gave the same figures.
test "it prints when the rates settle, and the switch one hold later" with scenarios {
  expect printed_for(cubesat([long_steps])) == """
    Rates settled at 3750 s (62.5 min, 0.66 orbits).
    Switched to pointing at 4050 s.
    At 7200 s the rate is 0.150 deg/s, and +z is 1.1 deg from the field.\n
    """
}

test "a run that ends before the hold is over hasn't settled" with scenarios {
  source = cubesat([(:spin_deg_s, "[0, 0, 0.1]"), dead_coils, (:duration_s, "299.9")])
  expect printed_for(source) == """
    Rates did not settle in 299.9 s.
    At 299.9 s the rate is 0.100 deg/s.
    The rate has been under the settle threshold since 0 s, and the hold would end at 300 s.\n
    """
}

test "a satellite that's released quiet has settled at 0 s" with scenarios {
  source = cubesat([(:spin_deg_s, "[0, 0, 0.1]"), dead_coils, (:duration_s, "300")])
  expect printed_for(source)
    .starts_with("Rates settled at 0 s (0.0 min, 0.00 orbits).\nSwitched to pointing at 300 s.\n")
}

test "a satellite that coasts at just the threshold hasn't settled" with scenarios {
  (spin, rate) = each(("[1, 2, 2]", "3"), ("[2, 3, 6]", "7"))
  expect printed_for(cubesat([
    (:xx, "0.035"),
    (:yy, "0.035"),
    (:spin_deg_s, spin),
    dead_coils,
    (:settle_below_deg_s, rate),
    (:resume_above_deg_s, "10"),
    (:duration_s, "400"),
  ])) == "Rates did not settle in 400 s.\nAt 400 s the rate is {rate}.000 deg/s.\n"
}

test "it says so if the rates don't stay settled" with scenarios {
  printed =
    printed_for(cubesat([long_steps, (:pointing_gain, "0.2"), (:resume_above_deg_s, "0.5")]))
  lines = printed.lines()
  expect lines[0].starts_with("Rates first settled at") and lines[0].ends_with("but rose again.")
  expect lines[2].starts_with("Switched to damping at")
}

// Returns what it prints for a mission whose steps and switches the plain model confirms.
fn askew_report(duration: F64) -> Text { printed_for(Entries { ..model.askew, duration }.file()) }

test "a run that ends in damping gives its first settling, and no pointing angle" with scenarios {
  expect askew_report(60.0) == """
    Rates first settled at 38 s (0.6 min, 0.01 orbits), but rose again.
    Switched to pointing at 42.5 s.
    Switched to damping at 52 s.
    At 60 s the rate is 2.640 deg/s.
    The rate has been under the settle threshold since 58 s, and the hold would end at 62.5 s.\n
    """
}

test "a run that settles again still gives its first settling, and every switch" with scenarios {
  expect askew_report(119.8) == """
    Rates first settled at 38 s (0.6 min, 0.01 orbits), but rose again.
    Switched to pointing at 42.5 s.
    Switched to damping at 52 s.
    Switched to pointing at 62.5 s.
    Switched to damping at 75 s.
    Switched to pointing at 83.5 s.
    Switched to damping at 109 s.
    Switched to pointing at 117 s.
    At 120 s the rate is 2.479 deg/s, and +z is 47.6 deg from the field.\n
    """
}

test "a run that ends during a hold says when the hold would end" with scenarios {
  expect printed_for(cubesat([(:duration_s, "3950")])) == """
    Rates did not settle in 3950 s.
    At 3950 s the rate is 0.426 deg/s.
    The rate has been under the settle threshold since 3678.3 s, and the hold would end at 3978.3 s.\n
    """
}

test "a hold may start at the run's last moment" with scenarios {
  expect printed_for(cubesat([(:duration_s, "3678.3")])) == """
    Rates did not settle in 3678.3 s.
    At 3678.3 s the rate is 0.500 deg/s.
    The rate has been under the settle threshold since 3678.3 s, and the hold would end at 3978.3 s.\n
    """
}

test "a run to the end of that hold switches then, and adds no line" with scenarios {
  expect printed_for(cubesat([(:duration_s, "3978.3")])) == """
    Rates settled at 3678.3 s (61.3 min, 0.65 orbits).
    Switched to pointing at 3978.3 s.
    At 3978.3 s the rate is 0.428 deg/s, and +z is 60.9 deg from the field.\n
    """
}

test "a hold may start at 0 s, and its end is rounded up to a whole step" with scenarios {
  expect printed_for(cubesat([
    (:spin_deg_s, "[0.1, 0, 0.2]"),
    (:duration_s, "100"),
    (:hold_s, "200"),
    (:step_s, "0.3"),
  ])) == """
    Rates did not settle in 100.2 s.
    At 100.2 s the rate is 0.157 deg/s.
    The rate has been under the settle threshold since 0 s, and the hold would end at 200.1 s.\n
    """
}

test "the longest hold's end is printed exactly" with scenarios {
  expect printed_for(cubesat([long_steps, (:duration_s, "3800"), (:hold_s, "1e12")]))
    .ends_with("since 3750 s, and the hold would end at 1000000003750 s.\n")
}

// Returns the report of a mission in which pointing soon sends the controller back to damping.
fn restless_report(duration: Str) -> Text {
  printed_for(cubesat([
    long_steps,
    (:pointing_gain, "0.2"),
    (:hold_s, "120"),
    (:resume_above_deg_s, "0.7"),
    (:duration_s, duration),
  ]))
}

test "a hold is reported after the controller has gone back to damping too" with scenarios {
  expect restless_report("4400") == """
    Rates first settled at 3750 s (62.5 min, 0.66 orbits), but rose again.
    Switched to pointing at 3870 s.
    Switched to damping at 3928 s.
    At 4400 s the rate is 0.483 deg/s.
    The rate has been under the settle threshold since 4330 s, and the hold would end at 4450 s.\n
    """
}

test "it says when pointing lifted the rate to the threshold, and how high" with scenarios {
  expect printed_for(cubesat([(:pointing_gain, "0.5"), (:duration_s, "4100")])) == """
    Rates settled at 3678.3 s (61.3 min, 0.65 orbits).
    Switched to pointing at 3978.3 s.
    At 4100 s the rate is 1.150 deg/s, and +z is 29.0 deg from the field.
    While pointing, the rate rose to the settle threshold again at 4003.7 s, and peaked at 1.273 deg/s.\n
    """
}

test "it says so even if the rate has fallen back" with scenarios {
  expect printed_for(cubesat([(:pointing_gain, "0.05"), (:duration_s, "5400")])) == """
    Rates settled at 3678.3 s (61.3 min, 0.65 orbits).
    Switched to pointing at 3978.3 s.
    At 5400 s the rate is 0.362 deg/s, and +z is 65.1 deg from the field.
    While pointing, the rate rose to the settle threshold again at 4152.4 s, and peaked at 0.681 deg/s.\n
    """
}

test "an earlier spell of pointing doesn't count toward the rise or its peak" with scenarios {
  expect restless_report("4500") == """
    Rates first settled at 3750 s (62.5 min, 0.66 orbits), but rose again.
    Switched to pointing at 3870 s.
    Switched to damping at 3928 s.
    Switched to pointing at 4450 s.
    At 4500 s the rate is 0.559 deg/s, and +z is 69.1 deg from the field.
    While pointing, the rate rose to the settle threshold again at 4492 s, and peaked at 0.559 deg/s.\n
    """
}

test "a replay runs one release, with the ordinary report and plots" with scenarios {
  with_mission(cubesat([long_steps, (:duration_s, "5400")]), () => {
    expect run_command("sat.json --replay 17") == CommandResult {
      stdout: "Rates settled at 4353 s (72.5 min, 0.77 orbits).\n"
        + "Switched to pointing at 4653 s.\n"
        + "At 5400 s the rate is 0.210 deg/s, and +z is 46.6 deg from the field.\n",
    }

    for name in plot_names { saved_plot(name).expect_marks([4653.0]) }
  })
}

test "many releases are summed up in two percentages and the worst" with scenarios {
  expect printed_for(cubesat([long_steps, (:duration_s, "5400")]), "--releases 20") == """
    Releases settled: 20 of 20, from 10.050 deg/s.
    50% had settled by 2763 s (46.0 min, 0.49 orbits).
    95% had settled by 4298 s (71.6 min, 0.76 orbits).
    The worst was release 17, which settled at 4353 s (72.5 min, 0.77 orbits).
    Rose to the settle threshold again while pointing: 5. Release 14 peaked highest, at 0.576 deg/s.\n
    """
}

test "unsettled releases count, and the mission's own angles don't" with scenarios {
  source = cubesat([
    long_steps,
    (:duration_s, "3600"),
    (:roll_pitch_yaw_deg, "[10, 20, 30]"),
    (:start_deg, "45"),
    (:pole_longitude_deg, "200"),
  ])

  expect printed_for(source, "--releases 21") == """
    Releases settled: 14 of 21, from 10.050 deg/s.
    50% had settled by 2763 s (46.0 min, 0.49 orbits).
    Fewer than 95% settled in 3600 s.
    The worst was release 17, which did not settle, and ended at 0.812 deg/s.
    Cut off during a first hold: 1.
    Rose to the settle threshold again while pointing: 1. Release 1 peaked highest, at 0.510 deg/s.\n
    """
}

// Of its first seven releases, three don't settle, and four settle and go back to damping.
pub const mixed_fortunes: [Change] = [
  (:step_s, "2"),
  (:pointing_gain, "0.2"),
  (:hold_s, "120"),
  (:resume_above_deg_s, "0.7"),
  (:duration_s, "3100"),
]

test "it counts the releases that were cut off, and those that went back" with scenarios {
  expect printed_for(cubesat(mixed_fortunes), "--releases 7") == """
    Releases settled: 4 of 7, from 10.050 deg/s.
    50% had settled by 2858 s (47.6 min, 0.50 orbits).
    Fewer than 95% settled in 3100 s.
    The worst was release 3, which did not settle, and ended at 0.726 deg/s.
    Cut off during a first hold: 1.
    Settled, but went back to damping: 4.\n
    """
}

test "it counts the releases whose rate pointing lifted, and names the highest" with scenarios {
  source = cubesat([
    (:pointing_gain, "0.5"),
    (:spin_deg_s, "[2, 0, 0]"),
    (:hold_s, "100"),
    (:step_s, "0.5"),
    (:duration_s, "1000"),
  ])

  expect printed_for(source, "--releases 6") == """
    Releases settled: 3 of 6, from 2.000 deg/s.
    50% had settled by 799.5 s (13.3 min, 0.14 orbits).
    Fewer than 95% settled in 1000 s.
    The worst was release 3, which did not settle, and ended at 0.910 deg/s.
    Rose to the settle threshold again while pointing: 3. Release 5 peaked highest, at 1.940 deg/s.\n
    """
}

test "that count comes last, and may include releases that went back" with scenarios {
  source = cubesat([
    long_steps,
    (:pointing_gain, "0.3"),
    (:resume_above_deg_s, "1"),
    (:duration_s, "3400"),
  ])
  expect printed_for(source, "--releases 10") == """
    Releases settled: 7 of 10, from 10.050 deg/s.
    50% had settled by 2760 s (46.0 min, 0.49 orbits).
    Fewer than 95% settled in 3400 s.
    The worst was release 8, which did not settle, and ended at 0.591 deg/s.
    Cut off during a first hold: 1.
    Settled, but went back to damping: 5.
    Rose to the settle threshold again while pointing: 3. Release 10 peaked highest, at 0.955 deg/s.\n
    """
}

test "if no release settles, it gives the duration in whole steps" with scenarios {
  source = cubesat([(:duration_s, "1000"), (:step_s, "0.3")])
  expect printed_for(source, "--releases 3") == """
    Releases settled: 0 of 3, from 10.050 deg/s.
    Fewer than 50% settled in 1000.2 s.
    Fewer than 95% settled in 1000.2 s.
    The worst was release 3, which did not settle, and ended at 4.573 deg/s.
    Cut off during a first hold: 1.\n
    """
}

test "if every release settles at 0 s, the first is the worst" with scenarios {
  source = cubesat([long_steps, (:spin_deg_s, "[0, 0, 0.1]"), (:duration_s, "300")])
  expect printed_for(source, "--releases 4") == """
    Releases settled: 4 of 4, from 0.100 deg/s.
    50% had settled by 0 s (0.0 min, 0.00 orbits).
    95% had settled by 0 s (0.0 min, 0.00 orbits).
    The worst was release 1, which settled at 0 s (0.0 min, 0.00 orbits).\n
    """
}

// Returns the cells of each row of releases.csv, below its header.
fn saved_rows(folder: Str = "plots") -> List<List<Text>> {
  saved_text("releases.csv", folder).lines()[1..].map(row => row.split(',').map(cell => Text(cell)))
}

test "a replay, and the mission with a row pasted in, give that row's results" with scenarios {
  with_mission(cubesat(mixed_fortunes), () => {
    expect run_command("sat.json --releases 7 -o runs/first").exit_code == 0
    rows = saved_rows("runs/first")
    expect rows.map(row => row[0]).join(" ") == "1 2 3 4 5 6 7"
    for row in rows {
      [number, .., settled, switches, rate] = row else panic("a row is short")
      replay = run_command("sat.json --replay {number}").stdout
      expect replay.contains(
        if settled == "" { "did not settle" } else { "settled at {settled} s" }
      )
      expect "{replay.count("Switched")}" == switches
      expect replay.contains("the rate is {rate} deg/s")

      write_file("pasted.json", pasted(cubesat(mixed_fortunes), row.join(",")))
      expect run_command("pasted.json").stdout == replay
    }
  })
}

test "settled.svg shows the table's times and marks the printed ones" with scenarios {
  with_mission(cubesat([long_steps, (:duration_s, "4620")]), () => {
    printed = run_command("sat.json --releases 20").stdout
    expect printed.starts_with("Releases settled: 19 of 20")
    expect printed.contains("50% had settled by 2763 s") and printed.contains("by 4298 s")

    times = saved_rows().map(row => row[9].to_float())
    saved_plot("settled.svg").expect_stairs("Releases settled (%)", times, 4620.0)
    saved_plot("settled.svg").expect_marks([2763.0, 4298.0])
    svg = saved_text("settled.svg")
    expect svg.contains(">50% by 2763 s<") and svg.contains(">95% by 4298 s<")
    for name in plot_names { expect not is_saved(name) }
  })
}

// These give the example's coils a resolution. The first has just forward, off and reverse.
const three_levels: Change = (:coil_resolution_a_m2, "[0.2, 0.2, 0.15]")
const fine_levels: Change = (:coil_resolution_a_m2, "[0.01, 0.01, 0.01]")

test "a fine driver settles, and its commands are rounded while pointing too" with scenarios {
  source = cubesat([
    fine_levels,
    long_steps,
    (:spin_deg_s, "[0.5, -0.5, 2]"),
    (:hold_s, "60"),
    (:duration_s, "800"),
  ])
  expect printed_for(source) == """
    Rates settled at 258 s (4.3 min, 0.05 orbits).
    Switched to pointing at 318 s.
    At 800 s the rate is 0.335 deg/s, and +z is 76.8 deg from the field.\n
    """
}

test "with just forward, off and reverse, the example doesn't settle" with scenarios {
  expect printed_for(cubesat([three_levels]))
    == "Rates did not settle in 7200 s.\nAt 7200 s the rate is 0.799 deg/s.\n"
  expect printed_for(cubesat([three_levels, long_steps, (:duration_s, "3000")]))
    == "Rates did not settle in 3000 s.\nAt 3000 s the rate is 1.388 deg/s.\n"
}

test "one coil may be left unrounded" with scenarios {
  expect printed_for(cubesat([
    (:coil_resolution_a_m2, "[0, 0.1, 0.075]"),
    (:spin_deg_s, "[1, -2, 1.5]"),
    (:step_s, "0.5"),
    (:duration_s, "600"),
  ])) == "Rates did not settle in 600 s.\nAt 600 s the rate is 0.922 deg/s.\n"
}

test "a pointing gain under half the resolution may do nothing" with scenarios {
  expect printed_for(cubesat([
    (:coil_resolution_a_m2, "[0.05, 0.05, 0.075]"),
    (:spin_deg_s, "[0, 0, 0]"),
    (:roll_pitch_yaw_deg, "[70, 20, 0]"),
    long_steps,
    (:hold_s, "10"),
    (:duration_s, "300"),
  ])) == """
    Rates settled at 0 s (0.0 min, 0.00 orbits).
    Switched to pointing at 10 s.
    At 300 s the rate is 0.000 deg/s, and +z is 91.2 deg from the field.\n
    """
}

test "many releases and a replay use the rounded commands" with scenarios {
  source = cubesat([
    (:coil_resolution_a_m2, "[0.025, 0.025, 0.075]"),
    (:spin_deg_s, "[2, 0, 0]"),
    long_steps,
    (:hold_s, "60"),
    (:duration_s, "1500"),
  ])

  expect printed_for(source, "--releases 5") == """
    Releases settled: 4 of 5, from 2.000 deg/s.
    50% had settled by 897 s (14.9 min, 0.16 orbits).
    Fewer than 95% settled in 1500 s.
    The worst was release 3, which did not settle, and ended at 0.718 deg/s.\n
    """
  expect printed_for(source, "--replay 3")
    == "Rates did not settle in 1500 s.\nAt 1500 s the rate is 0.718 deg/s.\n"
}

test "a dead coil may have a resolution, and a live one needn't divide evenly" with scenarios {
  expect printed_for(cubesat([
    (:coil_saturation_a_m2, "[0.2, 0, 0.15]"),
    (:coil_resolution_a_m2, "[0.0667, 0.2, 0.15]"),
    (:spin_deg_s, "[2, -1, 2]"),
    long_steps,
    (:duration_s, "1000"),
  ])) == "Rates did not settle in 1000 s.\nAt 1000 s the rate is 1.395 deg/s.\n"
}

test "three zeros print and save the same as no resolutions" with scenarios {
  (options, names) = each(("", plot_names[..]), ("--releases 2", sweep_names[..]))
  with_mission(cubesat(mixed_fortunes), () => {
    zeros = cubesat(mixed_fortunes + [(:coil_resolution_a_m2, "[0, 0, 0]")])
    write_file("zeros.json", zeros)
    expect run_command("zeros.json -o zeros {options}") == run_command("sat.json {options}")
    for name in names { expect saved_text(name, "zeros") == saved_text(name) }
  })
}
