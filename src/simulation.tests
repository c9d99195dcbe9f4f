import vectors { vec3 }
import ./model { Entries }
import ./samples { Flight, cubesat, dead_coils, fly, long_steps, scaled }

// Works out the switches again from the recorded rates, for steps of 1 s.
fn expected_changes(samples: [Sample], hold: Int, settle: F64, resume: F64) -> List<ModeChange> {
  rates = samples.map(sample => sample.rate.length())
  var changes = List<ModeChange>()
  for i, sample in samples {
    if changes.size % 2 == 1 {
      if rates[i] > resume.to_radians() {
        changes.push(ModeChange { time: sample.time, to: :damping })
      }
    } else if i >= hold and rates[i - hold..i + 1].all(rate => rate < settle.to_radians()) {
      changes.push(ModeChange { time: sample.time, to: :pointing })
    }
  }

  changes
}

test "the example stops tumbling, switches once, and ends up along the field" {
  Flight { outcome, samples, .. } = fly(cubesat([long_steps, (:duration_s, "14400")]))
  expect samples.size == 14_401 and samples[14_400].time == 14_400
  expect outcome.changes.size == 1
  expect outcome.changes == expected_changes(samples, 300, 0.5, 2.0)
  expect outcome.final_rate.to_degrees() < 0.25
  expect outcome.final_pointing_error.to_degrees() < 20.0
}

test "a pointing gain that stirs the tumble up again sends it back to damping" {
  Flight { outcome, samples, .. } =
    fly(cubesat([long_steps, (:pointing_gain, "0.2"), (:resume_above_deg_s, "0.5")]))
  expect outcome.changes.size >= 3
  expect outcome.changes == expected_changes(samples, 300, 0.5, 0.5)
}

test "the recorded commands reach each coil's saturation, and never pass it" {
  samples = fly(cubesat([long_steps, (:duration_s, "600")])).samples
  expect samples.map(sample => sample.command.x.abs()).max() == 0.2
  expect samples.map(sample => sample.command.y.abs()).max() == 0.2
  expect samples.map(sample => sample.command.z.abs()).max() == 0.15
}

// These have a ball spin about x, in a steady field of 30 microteslas along z.
fn ball_rate_after_1000_s(gain: Str, saturation: Str) -> F64 {
  outcome = fly(cubesat([
    (:xx, "0.03"),
    (:yy, "0.03"),
    (:zz, "0.03"),
    (:spin_deg_s, "[10, 0, 0]"),
    (:coil_saturation_a_m2, saturation),
    (:altitude_km, "1e-9"),
    (:inclination_deg, "0"),
    (:equator_microtesla, "30"),
    (:tilt_deg, "0"),
    (:damping_gain, gain),
    (:duration_s, "1000"),
  ])).outcome

  outcome.final_rate.to_degrees()
}

test "unsaturated, the rate decays with the time constant J / (k B²)" {
  expected = 10.0 * (-1000.0 * 0.03e6 * 30e-6 * 30e-6 / 0.03).exp()
  expect (ball_rate_after_1000_s("0.03", "[9, 9, 9]") - expected).abs() < 0.005
}

test "saturated, two coils brake with a mean torque of 4 m B / pi" {
  expected = 10.0 - (4.0 * 0.05 * 30e-6 / 3.14159 / 0.03 * 1000.0).to_degrees()
  expect (ball_rate_after_1000_s("1000", "[0.05, 0.05, 0.05]") - expected).abs() < 0.01
}

test "with dead coils, nothing slows it" {
  expect (ball_rate_after_1000_s("0.03", "[0, 0, 0]") - 10.0).abs() < 1e-9
}

test "a spin that's too fast for the step stops the run" {
  expect fly(cubesat([long_steps, (:spin_deg_s, "[200, 0, 0]")])) fails TooFast {
    time: 0,
    release_number: none,
  }
}

test "a run that's spun up until it's too fast stops at the step that it can't take" {
  // With no damping, and readings this far apart, pointing overshoots by more each time.
  entries = Entries {
    ..model.askew,
    pointing_gain: 0.2,
    damping_gain: 0.0,
    settle_below: 100.0,
    resume_above: 100.0,
    spin: vec3(0.0, 0.0, 0.0),
    step: 20.0,
    duration: 2000.0,
  }

  var latest: Seconds = 0
  _ = run(mission.parse(entries.file()), sample => { latest = sample.time }) catch TooFast(stop) {
    expect stop.time == latest and latest > 0
    return
  }

  panic("the run went on")
}

// The Runge-Kutta steps used to wear this wobble down, until the run said that it had settled.
test "with dead coils, a wobble that's just over the threshold never settles" {
  (across, along) = each(("0.01", "0.02"), ("0.035", "0.001"))
  outcome = fly(cubesat([
    long_steps,
    (:xx, across),
    (:yy, across),
    (:zz, along),
    (:spin_deg_s, "[60, 0, 80]"),
    dead_coils,
    (:settle_below_deg_s, "99.999999"),
    (:resume_above_deg_s, "200"),
    (:duration_s, "400"),
  ])).outcome

  expect outcome.changes.is_empty()
  expect (outcome.final_rate.to_degrees() - 100.0).abs() < 1e-9
}

// Returns three whole numbers, and their length, which is whole too.
fn spin_of_whole_length(m: Int, n: Int, p: Int, q: Int) -> ([Int; 3], Int) {
  spin = [m * m + n * n - p * p - q * q, 2 * (m * q + n * p), 2 * (n * q - m * p)]
  (spin, m * m + n * n + p * p + q * q)
}

type Root = Int where 1 <= it <= 15
type Places = Int where 0 <= it <= 4

test "a coasting satellite settles only if its rate is really under the threshold" (
  roots: [Root; 4],
  places: Places,
) {
  ([x, y, z], rate) = spin_of_whole_length(roots[0], roots[1], roots[2], roots[3])

  // The threshold is this many hundred-millionths of the rate. A symmetric body keeps its rate.
  share = each(99_999_999, 100_000_000, 100_000_001)
  threshold = "{rate * share}e-{places + 8}"
  outcome = fly(cubesat([
    (:xx, "0.035"),
    (:yy, "0.035"),
    (:duration_s, "5"),
    (:hold_s, "0"),
    dead_coils,
    (:spin_deg_s, "[{x}e-{places}, {y}e-{places}, {z}e-{places}]"),
    (:settle_below_deg_s, threshold),
    (:resume_above_deg_s, threshold),
  ])).outcome

  if share > 100_000_000 {
    expect outcome.changes == [ModeChange { time: 0, to: :pointing }]
  } else {
    expect outcome.changes.is_empty()
  }
}

// Compares every step with the plain model's, and returns the switches.
fn expect_as_modeled(entries: Entries) -> List<ModeChange> {
  Flight { outcome, samples, .. } = fly(entries.file())
  rows = entries.rows()
  expect samples.size == rows.size

  for i, row in rows {
    sample = samples[i]
    expect timing.to_float(sample.time) == F64(i) * entries.step
    expect (sample.rate * 1.0.to_degrees() - row.rate).length() < 1e-4
    expect (sample.command - row.command).length() < 1e-4
  }

  changes = model.switch_steps(rows).map(i => ModeChange {
    time: samples[i].time,
    to: if rows[i].is_pointing { :pointing } else { :damping },
  })

  end = rows[rows.size - 1]
  expect (outcome.final_rate.to_degrees() - end.rate.length()).abs() < 1e-4
  expect (outcome.final_pointing_error.to_degrees() - end.off_field).abs() < 1e-3
  expect outcome.changes == changes
  changes
}

test "a mission that uses every entry runs as the plain model does, through both modes" {
  expect expect_as_modeled(model.askew).size == 7
}

test "rounded commands move the satellite as the plain model's do, through both modes" {
  expect expect_as_modeled(model.rounded).size >= 2
  _ = expect_as_modeled(model.rounded.release(each(1..=3)))
}

test "a run's commands are whole multiples, up to the last within each saturation" {
  samples = fly(cubesat([
    long_steps,
    (:coil_resolution_a_m2, "[0.125, 0.0625, 0.05]"),
    (:duration_s, "600"),
  ])).samples

  for (i, levels) in [
    (0, "-0.125 0 0.125"),
    (1, "-0.1875 -0.125 -0.0625 0 0.0625 0.125 0.1875"),
    (2, "-0.15 -0.1 -0.05 0 0.05 0.1 0.15"),
  ] {
    var commands = samples.map(sample => sample.command.component(i)).sorted_by(moment => moment)
    commands.dedup()
    expect commands == levels.words().filter_map(level => level.to_float())
  }
}

type HalfTurn = Int where 0 <= it <= 180

test "any attitude, orbit and dipole start off as the plain model does" (
  products: [i8; 3],
  spin: [i8; 3],
  angles: [i8; 3],
  inclination: HalfTurn,
  start: i16,
  tilt: HalfTurn,
  pole_longitude: i16,
) {
  _ = expect_as_modeled(Entries {
    ..model.askew,
    products: scaled(products, 2e-6),
    spin: scaled(spin, 0.1),
    roll_pitch_yaw: scaled(angles, 3.0),
    inclination: F64(inclination),
    start: F64(start),
    tilt: F64(tilt),
    pole_longitude: F64(pole_longitude),
    hold: 0.5,
    duration: 2.0,
  })
}
