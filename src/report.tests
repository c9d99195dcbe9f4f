import vectors { vec3 }
import ./model { Entries }
import ./release
import ./samples { Flight, cubesat, fly, pasted, trial }

fn report_lines(flight: Flight) -> List<Text> {
  write(flight.plan, flight.outcome).lines().map(line => Text(line))
}

// Returns each step's total rate, in degrees a second.
fn total_rates(flight: Flight) -> List<F64> {
  flight.samples.map(sample => sample.rate.length().to_degrees())
}

test "wherever a run is cut off, it adds the line that the plain model does, or none" {
  rows = model.askew.rows()
  for steps in 1..rows.size {
    entries = Entries { ..model.askew, duration: F64(steps) * model.askew.step }
    lines = report_lines(fly(entries.file()))
    final_state = lines.find_where(line => line.starts_with("At ")) else panic("no final state")
    expect lines[final_state + 1..].join("\n")
      == (model.askew.added_line(rows[..steps + 1]) else "")
  }
}

fn number_after(words: Str, line: Str) -> F64? {
  rest = try line.cut_text(words).1
  rest.cut(' ').0.to_float()
}

// With dead coils its rate wobbles across the threshold, so a long hold is broken.
const wobbling = Entries {
  ..model.askew,
  spin: model.askew.spin * 10.0,
  saturation: vec3(0.0, 0.0, 0.0),
  settle_below: 42.5,
  resume_above: 43.0,
}

type Tenths = Int where 1 <= it <= 1200

test "run to the hold's reported end, a mission switches just then if its rate stays under" (
  duration: Tenths,
  hold: Tenths,
) {
  entries = Entries {
    ..each(model.askew, wobbling),
    step: each(0.3, 0.5),
    hold: F64(hold) / 10.0,
    duration: F64(duration) / 10.0,
  }

  flight = fly(entries.file())
  (lines, rates) = (report_lines(flight), total_rates(flight))
  end = number_after("the hold would end at ", lines[lines.size - 1]) else return
  longer = fly(Entries { ..entries, duration: end }.file())
  (longer_lines, longer_rates) = (report_lines(longer), total_rates(longer))
  expect longer_rates.size > rates.size and longer_rates[..rates.size] == rates

  switches = lines.filter(line => line.starts_with("Switched"))
  new_switches =
    longer_lines.filter(line => line.starts_with("Switched") and not switches.has(line))
  if longer_rates[rates.size..].all(rate => rate < entries.settle_below) {
    expect new_switches == ["Switched to pointing at {end} s."]
  } else {
    expect new_switches.is_empty()
  }
}

type Count = Int where 1 <= it <= 24
type Hundredths = Int where 0 <= it <= 100

test "many releases tell of a rise while pointing just as their replays do" (
  count: Count,
  gain: Hundredths,
  duration: Tenths,
) {
  entries = Entries {
    ..model.askew,
    spin: model.askew.spin * 0.6,
    pointing_gain: F64(gain) / 100.0,
    duration: F64(duration) / 10.0,
  }

  plan = mission.parse(entries.file())
  peaks = List.filled_by(count, i => {
    replay = plan.with_release(plan.release(i + 1))
    number_after("and peaked at ", write(replay, simulation.run(replay, _ => {})))
  })

  summary = write_spread(plan, sweep.run(plan, count))
  risen = peaks.filter_map(peak => peak)
  expect summary.count("while pointing") == min(risen.size, 1)
  highest = risen.max() else return

  // Peaks that print alike may differ, so any of those releases may be named.
  expect List.filled_by(count, i => i + 1).any(number => {
    peaks[number - 1] == highest
      and summary.ends_with(
        "\nRose to the settle threshold again while pointing: {risen.size}. "
          + "Release {number} peaked highest, at {highest.to_fixed(3)} deg/s.\n"
      )
  })
}

// Returns the last line for releases with these peaks, in radians a second.
fn last_line(peaks: [F64?]) -> Text {
  trials = List.filled_by(peaks.size, i => {
    Trial { ..trial(i + 1, 10), rise: peaks[i].map(peak => switching.Rise { step: 4000, peak }) }
  })

  write_spread(mission.parse(cubesat()), trials).lines().last() else panic("it has lines")
}

test "only equal peaks tie, and then the lowest release is named" {
  expect last_line([none, 0.01, 0.02, 0.02])
    .ends_with("pointing: 3. Release 3 peaked highest, at 1.146 deg/s.")
  expect last_line([0.02, none, 0.020_000_000_000_000_004])
    .ends_with("pointing: 2. Release 3 peaked highest, at 1.146 deg/s.")
}

test "the table has a header, and a row with each release's figures and results" {
  figures = release.Release {
    number: 1,
    spin_deg_s: vec3(1.0, -2.0, 0.1 + 0.2),
    start_deg: 4.0,
    roll_pitch_yaw_deg: vec3(5.0, -6.5, 7.0),
    pole_longitude_deg: 8.0,
  }

  trials = [
    Trial { ..trial(1, 12.5), release: figures, switches: 3 },
    Trial { ..trial(2, none), release: release.Release { ..figures, number: 2 } },
  ]

  expect write_csv(trials) == """
    release,spin_x_deg_s,spin_y_deg_s,spin_z_deg_s,start_deg,roll_deg,pitch_deg,yaw_deg,pole_longitude_deg,settled_s,switches,final_rate_deg_s
    1,1,-2,0.30000000000000004,4,5,-6.5,7,8,12.5,3,0.573
    2,1,-2,0.30000000000000004,4,5,-6.5,7,8,,0,0.573\n
    """
}

test "every release's row, pasted into the mission, gives exactly that release" {
  source = cubesat([(:spin_deg_s, each("[6, -4, 7]", "[0, 0, 0]", "[0, 1e-12, 0]", "[1e8, 0, 3]"))])
  plan = mission.parse(source)
  for number in 1..=10_000 {
    figures = plan.release(number)
    row = csv_row(Trial { ..trial(number, none), release: figures })
    read_back = mission.parse(pasted(source, row))
    expect Mission { ..read_back, release_number: number } == plan.with_release(figures)
  }
}
