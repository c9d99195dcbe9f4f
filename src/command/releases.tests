// The command's --releases and --replay.
import server/scenarios { CommandResult, run_command, write_file }
import ../main {
  is_saved, mixed_fortunes, plot_names, printed_for, saved_plot, saved_text, with_mission,
}
import ../samples { cubesat, long_steps, pasted }

// Returns the cells of each row of releases.csv, below its header.
fn saved_rows(folder: Str = "plots") -> List<List<Text>> {
  saved_text("releases.csv", folder).lines()[1..].map(row => row.split(',').map(cell => Text(cell)))
}

// The report of --releases.

test "many releases are summed up in two percentages and the worst" with scenarios {
  expect printed_for(cubesat([long_steps, (:duration_s, "5400")]), "--releases 20") == """
    Releases settled: 20 of 20, from 10.050 deg/s.
    50% had settled by 2763 s (46.0 min, 0.49 orbits).
    95% had settled by 4298 s (71.6 min, 0.76 orbits).
    The worst was release 17, which settled at 4353 s (72.5 min, 0.77 orbits).
    Rose to the settle threshold again while pointing: 5. Release 14 peaked highest, at 0.576 deg/s.\n
    """
}

test "unsettled releases count, and the mission's own angles don't" with scenarios {
  source = cubesat([
    long_steps,
    (:duration_s, "3600"),
    (:roll_pitch_yaw_deg, "[10, 20, 30]"),
    (:start_deg, "45"),
    (:pole_longitude_deg, "200"),
  ])

  expect printed_for(source, "--releases 21") == """
    Releases settled: 14 of 21, from 10.050 deg/s.
    50% had settled by 2763 s (46.0 min, 0.49 orbits).
    Fewer than 95% settled in 3600 s.
    The worst was release 17, which did not settle, and ended at 0.812 deg/s.
    Cut off during a first hold: 1.
    Rose to the settle threshold again while pointing: 1. Release 1 peaked highest, at 0.510 deg/s.\n
    """
}

test "it counts the releases that were cut off, and those that went back" with scenarios {
  expect printed_for(cubesat(mixed_fortunes), "--releases 7") == """
    Releases settled: 4 of 7, from 10.050 deg/s.
    50% had settled by 2858 s (47.6 min, 0.50 orbits).
    Fewer than 95% settled in 3100 s.
    The worst was release 3, which did not settle, and ended at 0.726 deg/s.
    Cut off during a first hold: 1.
    Settled, but went back to damping: 4.\n
    """
}

test "it counts the releases whose rate pointing lifted, and names the highest" with scenarios {
  source = cubesat([
    (:pointing_gain, "0.5"),
    (:spin_deg_s, "[2, 0, 0]"),
    (:hold_s, "100"),
    (:step_s, "0.5"),
    (:duration_s, "1000"),
  ])

  expect printed_for(source, "--releases 6") == """
    Releases settled: 3 of 6, from 2.000 deg/s.
    50% had settled by 799.5 s (13.3 min, 0.14 orbits).
    Fewer than 95% settled in 1000 s.
    The worst was release 3, which did not settle, and ended at 0.910 deg/s.
    Rose to the settle threshold again while pointing: 3. Release 5 peaked highest, at 1.940 deg/s.\n
    """
}

test "that count comes last, and may include releases that went back" with scenarios {
  source = cubesat([
    long_steps,
    (:pointing_gain, "0.3"),
    (:resume_above_deg_s, "1"),
    (:duration_s, "3400"),
  ])
  expect printed_for(source, "--releases 10") == """
    Releases settled: 7 of 10, from 10.050 deg/s.
    50% had settled by 2760 s (46.0 min, 0.49 orbits).
    Fewer than 95% settled in 3400 s.
    The worst was release 8, which did not settle, and ended at 0.591 deg/s.
    Cut off during a first hold: 1.
    Settled, but went back to damping: 5.
    Rose to the settle threshold again while pointing: 3. Release 10 peaked highest, at 0.955 deg/s.\n
    """
}

test "if no release settles, it gives the duration in whole steps" with scenarios {
  source = cubesat([(:duration_s, "1000"), (:step_s, "0.3")])
  expect printed_for(source, "--releases 3") == """
    Releases settled: 0 of 3, from 10.050 deg/s.
    Fewer than 50% settled in 1000.2 s.
    Fewer than 95% settled in 1000.2 s.
    The worst was release 3, which did not settle, and ended at 4.573 deg/s.
    Cut off during a first hold: 1.\n
    """
}

test "if every release settles at 0 s, the first is the worst" with scenarios {
  source = cubesat([long_steps, (:spin_deg_s, "[0, 0, 0.1]"), (:duration_s, "300")])
  expect printed_for(source, "--releases 4") == """
    Releases settled: 4 of 4, from 0.100 deg/s.
    50% had settled by 0 s (0.0 min, 0.00 orbits).
    95% had settled by 0 s (0.0 min, 0.00 orbits).
    The worst was release 1, which settled at 0 s (0.0 min, 0.00 orbits).\n
    """
}

// What --releases saves, and replays.

test "settled.svg shows the table's times and marks the printed ones" with scenarios {
  with_mission(cubesat([long_steps, (:duration_s, "4620")]), () => {
    printed = run_command("sat.json --releases 20").stdout
    expect printed.starts_with("Releases settled: 19 of 20")
    expect printed.contains("50% had settled by 2763 s") and printed.contains("by 4298 s")

    times = saved_rows().map(row => row[9].to_float())
    saved_plot("settled.svg").expect_stairs("Releases settled (%)", times, 4620.0)
    saved_plot("settled.svg").expect_marks([2763.0, 4298.0])
    svg = saved_text("settled.svg")
    expect svg.contains(">50% by 2763 s<") and svg.contains(">95% by 4298 s<")
    for name in plot_names { expect not is_saved(name) }
  })
}

test "a replay runs one release, with the ordinary report and plots" with scenarios {
  with_mission(cubesat([long_steps, (:duration_s, "5400")]), () => {
    expect run_command("sat.json --replay 17") == CommandResult {
      stdout: "Rates settled at 4353 s (72.5 min, 0.77 orbits).\n"
        + "Switched to pointing at 4653 s.\n"
        + "At 5400 s the rate is 0.210 deg/s, and +z is 46.6 deg from the field.\n",
    }

    for name in plot_names { saved_plot(name).expect_marks([4653.0]) }
  })
}

test "the last release can be replayed" with scenarios {
  source =
    cubesat([long_steps, (:spin_deg_s, "[0, 2, 0]"), (:hold_s, "100"), (:duration_s, "2400")])
  expect printed_for(source, "--replay 10000") == """
    Rates settled at 607 s (10.1 min, 0.11 orbits).
    Switched to pointing at 707 s.
    At 2400 s the rate is 0.295 deg/s, and +z is 15.7 deg from the field.\n
    """
}

test "a replay, and the mission with a row pasted in, give that row's results" with scenarios {
  with_mission(cubesat(mixed_fortunes), () => {
    expect run_command("sat.json --releases 7 -o runs/first").exit_code == 0
    rows = saved_rows("runs/first")
    expect rows.map(row => row[0]).join(" ") == "1 2 3 4 5 6 7"
    for row in rows {
      [number, .., settled, switches, rate] = row else panic("a row is short")
      replay = run_command("sat.json --replay {number}").stdout
      expect replay.contains(
        if settled == "" { "did not settle" } else { "settled at {settled} s" }
      )
      expect "{replay.count("Switched")}" == switches
      expect replay.contains("the rate is {rate} deg/s")

      write_file("pasted.json", pasted(cubesat(mixed_fortunes), row.join(",")))
      expect run_command("pasted.json").stdout == replay
    }
  })
}
