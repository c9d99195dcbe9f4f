// What the command refuses to run, and the files that it can't read or write.
import server/scenarios { CommandResult, run_command }
import ../main { is_saved, plot_names, printed_for, sweep_names, with_mission }
import ../samples { Change, cubesat, long_steps }

// Runs a command that should exit with 2, print no report and save nothing. Returns its message.
fn refusal(arguments: Str) -> Text {
  result = run_command(arguments)
  expect result.exit_code == 2 and result.stdout == ""
  expect not plot_names.any(name => is_saved(name)) and not sweep_names.any(name => is_saved(name))
  result.stderr
}

fn expect_refusal(source: Str, message: Str, options: Str = "") {
  with_mission(source, () => {
    expect refusal("sat.json {options}") == "detumble: {message}\n"
  })
}

// A bad command line.

test "a command line with no mission exits with 2" with scenarios {
  with_mission(cubesat(), () => { expect refusal("-o plots").contains("MISSION") })
}

test "a release's number is a whole number from 1 to 10000" with scenarios {
  option = each("--replay", "--releases")
  with_mission(cubesat([(:duration_s, "0.1")]), () => {
    for number in ["0", "-1", "10001", "2.5", "1e2", "0x10", "1_0", "ten", ""] {
      expect refusal("sat.json {option} {number}").contains(option)
    }

    for number in [1, 10_000] {
      expect run_command("sat.json {option} {number}").exit_code == 0
    }
  })
}

test "--releases and --replay together are a bad command line" with scenarios {
  with_mission(cubesat([long_steps, (:duration_s, "5400")]), () => {
    expect refusal("sat.json --releases 20 --replay 17")
      .contains("--releases and --replay can't be used together")
  })
}

// A bad mission.

test "a bad mission exits with 2" with scenarios {
  expect_refusal(
    cubesat([(:inclination_deg, "-1")]),
    `sat.json: "orbit.inclination_deg": must be from 0 to 180`,
  )
}

test "a flat plate with too few figures exits with 2" with scenarios {
  expect_refusal(
    cubesat([(:xx, "0.0033"), (:yy, "0.0033"), (:zz, "0.0067")]),
    "sat.json: no real body has this inertia: each principal moment must be above 0, "
      + "and no more than the other two together",
  )
}

test "reversed thresholds exit with 2" with scenarios {
  expect_refusal(
    cubesat([(:resume_above_deg_s, "0.1")]),
    `sat.json: resume_above_deg_s must be at least settle_below_deg_s`,
  )
}

test "a bad resolution exits with 2, and names the entry" with scenarios {
  figures = each("[0.01, -0.01, 0.01]", "[0.01, 0.01]")
  with_mission(cubesat([(:coil_resolution_a_m2, figures)]), () => {
    expect refusal("sat.json").contains("coil_resolution_a_m2")
  })
}

test "a working coil that could never turn on is refused, in every kind of run" with scenarios {
  options = each("", "--releases 3", "--replay 2")
  (saturations, resolutions, coil) = each(
    ("[0.19, 0.19, 0.14]", "[0.2, 0.2, 0.15]", "x"),
    ("[0.2, 0.2, 0.15]", "[0.2, 0.2, 0.1501]", "z"),
  )

  expect_refusal(
    cubesat([(:coil_saturation_a_m2, saturations), (:coil_resolution_a_m2, resolutions)]),
    "sat.json: the {coil} coil could never turn on: its coil_resolution_a_m2 is over its saturation",
    options,
  )
}

test "the first working coil that can't turn on is named, before reversed thresholds"
    with scenarios {
  expect_refusal(
    cubesat([
      (:coil_saturation_a_m2, "[0, 0.2, 0.15]"),
      (:coil_resolution_a_m2, "[0.5, 0.25, 0.2]"),
      (:resume_above_deg_s, "0.4"),
    ]),
    "sat.json: the y coil could never turn on: its coil_resolution_a_m2 is over its saturation",
  )
}

// The stop at over 180° a step.

const too_fast = "at 0 s, the satellite could turn over 180 deg in one step, so shorten step_s"

test "a step that's too long exits with 2" with scenarios {
  expect_refusal(cubesat([(:step_s, "30")]), too_fast)
}

// Makes the example a thin boom with one coil along it, in steps of 10 s.
fn boom(moments: [Str; 3], spin: Str, saturations: Str, duration: Str) -> List<Change> {
  [
    (:xx, moments[0]),
    (:yy, moments[1]),
    (:zz, moments[2]),
    (:damping_gain, "2"),
    (:pointing_gain, "0"),
    (:spin_deg_s, spin),
    (:coil_saturation_a_m2, saturations),
    (:step_s, "10"),
    (:duration_s, duration),
  ]
}

const along_z = ["0.5", "0.5", "0.002"]
const along_x = ["0.003", "0.6", "0.6"]

test "a slow boom isn't refused as too fast" with scenarios {
  expect printed_for(cubesat(boom(along_z, "[2, 2, 0]", "[0, 0, 2]", "2000"))) == """
    Rates settled at 1470 s (24.5 min, 0.26 orbits).
    Switched to pointing at 1770 s.
    At 2000 s the rate is 0.306 deg/s, and +z is 64.8 deg from the field.\n
    """
  expect printed_for(cubesat(boom(along_x, "[0, -3, 1]", "[2, 0, 0]", "3000"))) == """
    Rates settled at 1280 s (21.3 min, 0.23 orbits).
    Switched to pointing at 1580 s.
    At 3000 s the rate is 0.200 deg/s, and +z is 29.5 deg from the field.\n
    """
}

test "a boom that spins over half a turn in a step is stopped" with scenarios {
  expect_refusal(cubesat(boom(along_z, "[0, 0, 19]", "[0, 0, 2]", "2000")), too_fast)
}

// At the second spin, a release's figures are past what a mission file may hold.
test "a replay that's too fast for the step is named" with scenarios {
  spin = each("[0, 0, 200]", "[1e12, 1e12, 1e12]")
  expect_refusal(cubesat([long_steps, (:spin_deg_s, spin)]), "release 4: {too_fast}", "--replay 4")
}

test "a replay whose spin is too fast only in steps of 2 s is named" with scenarios {
  source = cubesat([(:spin_deg_s, "[0, 100, 0]"), (:step_s, "2")])
  expect_refusal(source, "release 9: {too_fast}", "--replay 9")
}

test "releases that are too fast for the step exit with 2, and name the first" with scenarios {
  spin = each("[0, 0, 200]", "[1e12, 1e12, 1e12]")
  source = cubesat([long_steps, (:spin_deg_s, spin), (:duration_s, "100")])
  expect_refusal(source, "release 1: {too_fast}", "--releases 5")
}

// At these spins, only a release whose wobble speeds it up is too fast. At 163 deg/s, release 5
// stops sooner than release 1 does.
test "the lowest release that's too fast is named, as its replay names it" with scenarios {
  (spin, lowest) = each((160, 5), (163, 1))
  with_mission(cubesat([long_steps, (:spin_deg_s, "[0, 0, {spin}]"), (:duration_s, "10")]), () => {
    for number in 1..lowest {
      expect run_command("sat.json --replay {number} -o replays").exit_code == 0
    }

    message = refusal("sat.json --releases 20")
    expect message.contains("release {lowest}:")
    expect message == refusal("sat.json --replay {lowest}")
  })
}

// A file that can't be read or written.

test "a missing file exits with 1" with scenarios {
  with_mission(cubesat(), () => {
    expect run_command("other.json") == CommandResult {
      exit_code: 1,
      stderr: "detumble: \"other.json\": no such file or folder\n",
    }
  })
}

test "if the plots can't be saved, it still prints the answer, and exits with 1" with scenarios {
  with_mission(cubesat([(:duration_s, "600")]), () => {
    expect run_command("sat.json -o sat.json/plots") == CommandResult {
      exit_code: 1,
      stdout: "Rates did not settle in 600 s.\nAt 600 s the rate is 4.421 deg/s.\n",
      stderr: "detumble: \"sat.json/plots\": it isn't a folder\n",
    }
  })
}

test "if the releases can't be saved, it still prints the answer, and exits with 1" with scenarios {
  with_mission(cubesat([(:duration_s, "10")]), () => {
    result = run_command("sat.json --releases 2 -o sat.json/plots")
    expect result.exit_code == 1 and result.stdout.starts_with("Releases settled: 0 of 2")
  })
}
