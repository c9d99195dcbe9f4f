import vectors { vec3 }
import ./model { Entries }
import ./release
import ./report { Tenths, number_after }
import ./samples { cubesat, pasted, trial }
import ./simulation
import ./switching

type Count = Int where 1 <= it <= 24
type Hundredths = Int where 0 <= it <= 100

test "many releases tell of a rise while pointing just as their replays do" (
  count: Count,
  gain: Hundredths,
  duration: Tenths,
) {
  entries = Entries {
    ..model.askew,
    spin: model.askew.spin * 0.6,
    pointing_gain: F64(gain) / 100.0,
    duration: F64(duration) / 10.0,
  }

  plan = mission.parse(entries.file())
  peaks = List.filled_by(count, i => {
    replay = plan.with_release(plan.release(i + 1))
    number_after("and peaked at ", report.write(replay, simulation.run(replay, _ => {})))
  })

  summary = write(plan, sweep.run(plan, count))
  risen = peaks.filter_map(peak => peak)
  expect summary.count("while pointing") == min(risen.size, 1)
  highest = risen.max() else return

  // Peaks that print alike may differ, so any of those releases may be named.
  expect List.filled_by(count, i => i + 1).any(number => {
    peaks[number - 1] == highest
      and summary.ends_with(
        "\nRose to the settle threshold again while pointing: {risen.size}. "
          + "Release {number} peaked highest, at {highest.to_fixed(3)} deg/s.\n"
      )
  })
}

// Returns the last line for releases with these peaks, in radians a second.
fn last_line(peaks: [F64?]) -> Text {
  trials = List.filled_by(peaks.size, i => {
    Trial { ..trial(i + 1, 10), rise: peaks[i].map(peak => switching.Rise { step: 4000, peak }) }
  })

  write(mission.parse(cubesat()), trials).lines().last() else panic("it has lines")
}

test "only equal peaks tie, and then the lowest release is named" {
  expect last_line([none, 0.01, 0.02, 0.02])
    .ends_with("pointing: 3. Release 3 peaked highest, at 1.146 deg/s.")
  expect last_line([0.02, none, 0.020_000_000_000_000_004])
    .ends_with("pointing: 2. Release 3 peaked highest, at 1.146 deg/s.")
}

test "the table has a header, and a row with each release's figures and results" {
  figures = release.Release {
    number: 1,
    spin_deg_s: vec3(1.0, -2.0, 0.1 + 0.2),
    start_deg: 4.0,
    roll_pitch_yaw_deg: vec3(5.0, -6.5, 7.0),
    pole_longitude_deg: 8.0,
  }

  trials = [
    Trial { ..trial(1, 12.5), release: figures, switches: 3 },
    Trial { ..trial(2, none), release: release.Release { ..figures, number: 2 } },
  ]

  expect write_csv(trials) == """
    release,spin_x_deg_s,spin_y_deg_s,spin_z_deg_s,start_deg,roll_deg,pitch_deg,yaw_deg,pole_longitude_deg,settled_s,switches,final_rate_deg_s
    1,1,-2,0.30000000000000004,4,5,-6.5,7,8,12.5,3,0.573
    2,1,-2,0.30000000000000004,4,5,-6.5,7,8,,0,0.573\n
    """
}

test "every release's row, pasted into the mission, gives exactly that release" {
  source = cubesat([(:spin_deg_s, each("[6, -4, 7]", "[0, 0, 0]", "[0, 1e-12, 0]", "[1e8, 0, 3]"))])
  plan = mission.parse(source)
  for number in 1..=10_000 {
    figures = plan.release(number)
    row = csv_row(Trial { ..trial(number, none), release: figures })
    read_back = mission.parse(pasted(source, row))
    expect Mission { ..read_back, release_number: number } == plan.with_release(figures)
  }
}
