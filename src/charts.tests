import vectors { vec3 }
import ./drawing
import ./samples { Change, cubesat, trial }
import ./sweep_report

test "each plot shows its own quantity, in its own units, with the switch marked" {
  plan = mission.parse(cubesat())
  var recording = Recording(plan)
  rate = vec3(2.0, -3.0, 6.0) * 1.0.to_radians()
  recording.add(Sample { time: 0, rate, command: vec3(0.1, -0.2, 0.05) })
  charts = recording.charts(plan, [ModeChange { time: 12.5, to: :pointing }])

  shown = charts.map(chart => {
    values = chart.plot.panels.map(panel => "{panel.label} {panel.points[0].value.round_to(9)}")
    "{chart.file_name}: {values.join(", ")}"
  })

  expect shown[0] == "body_rates.svg: x rate (deg/s) 2, y rate (deg/s) -3, z rate (deg/s) 6"
  expect shown[1] == "total_rate.svg: Total rate (deg/s) 7"
  expect shown[2] == "coil_commands.svg: x coil (A·m²) 0.1, y coil (A·m²) -0.2, z coil (A·m²) 0.05"
  expect charts[1].plot.panels[0].levels.map(level => level.value.round_to(12))
    == [0.499_999_999_5, 2.0]
  expect charts[2].plot.panels[2].levels.map(level => level.value) == [-0.15, 0.15]
  for chart in charts {
    expect chart.plot.duration == 7200.0
    expect chart.plot.marks.map(each => (each.time, each.label)) == [(12.5, "pointing from 12.5 s")]
  }
}

test "each plot has its title, and the two kinds of switch look different" {
  plan = mission.parse(cubesat())
  changes = [ModeChange { time: 10, to: :pointing }, ModeChange { time: 20, to: :damping }]
  charts = Recording(plan).charts(plan, changes)
  expect charts.map(chart => chart.plot.title).join(", ") == "Body rates, Total rate, Coil commands"

  marks = charts[0].plot.marks
  expect marks[1].label == "damping from 20 s" and marks[1].color != marks[0].color
}

// Records a steady x rate with one spike, and reads it back from the plot.
fn expect_spike_shown(steps: Int, spike_step: Int, steady: F64, spike: F64) {
  plan = Mission { ..mission.parse(cubesat()), steps }
  var recording = Recording(plan), series = List<(F64, F64)>()
  for step in 0..=steps {
    value = if step == spike_step { spike } else { steady }
    rate = vec3(value.to_radians(), 0.0, 0.0)
    recording.add(Sample { time: plan.step * step, rate, command: vec3(0.0, 0.0, 0.0) })
    series.push((F64(step) / 10.0, value))
  }

  drawing.read_plot(recording.charts(plan, [])[0].plot.svg()).expect_curve("x rate (deg/s)", series)
}

test "a spike of one step is drawn, on either side of the lengths where thinning changes" {
  steps = each(1, 759, 760, 1519, 1520)
  expect_spike_shown(steps, each(0, steps / 2, steps), 1.0, each(5.0, -5.0))
}

test "a spike of one step in a long run is drawn" {
  expect_spike_shown(50_000, 31_234, -1.0, each(-5.0, 0.5))
}

type Exponent = Int where -11 <= it <= 9

test "a spike of any size and sign is drawn" (steady: i8, spike: i8, exponent: Exponent) {
  unit = 10.0.pow(F64(exponent))
  expect_spike_shown(4, 2, F64(steady) * unit, F64(spike) * unit)
}

// The ends of each range that a mission file allows, and a few numbers between them.
table Amount | text: Str {
  one        | "1"
  least      | "1e-12"
  tiny       | "0.000001"
  small      | "0.03"
  large      | "1000"
  most       | "1e12"
}

table Pace | step: Str  | hold: Str | duration: Str {
  finest   | "0.000001" | "0"       | "0.000005"
  usual    | "0.1"      | "0.1"     | "0.5"
  coarse   | "1000"     | "1e12"    | "1"
  longest  | "1e12"     | "1e12"    | "1e12"
}

fn extreme_entries(n: [Amount; 13], pace: Pace) -> List<Change> {
  [
    (:xx, n[0].text),
    (:yy, n[0].text),
    (:zz, n[1].text),
    (:spin_deg_s, "[{n[2].text}, -{n[3].text}, {n[4].text}]"),
    (:coil_saturation_a_m2, "[{n[5].text}, {n[6].text}, 0]"),
    (:altitude_km, n[7].text),
    (:equator_microtesla, n[8].text),
    (:damping_gain, n[9].text),
    (:pointing_gain, n[10].text),
    (:settle_below_deg_s, n[11].text),
    (:resume_above_deg_s, n[12].text),
    (:hold_s, pace.hold),
    (:step_s, pace.step),
    (:duration_s, pace.duration),
  ]
}

test "any mission, with or without resolutions, is either refused or plotted in full" (
  n: [Amount; 13],
  pace: Pace,
  gaps: [Amount; 3],
) {
  resolutions: Change = (:coil_resolution_a_m2, "[{gaps[0].text}, {gaps[1].text}, {gaps[2].text}]")
  entries = extreme_entries(n, pace)
  source = each(cubesat(entries), cubesat(entries + [resolutions]))
  plan = mission.parse(source) catch mission.Problem(_) { return }
  var recording = Recording(plan)
  outcome = simulation.run(plan, sample => recording.add(sample)) catch simulation.TooFast(_) {
    return
  }

  for chart in recording.charts(plan, outcome.changes) {
    svg = chart.plot.svg()
    expect not svg.contains("NaN") and not svg.contains("Infinity")
  }
}

test "any mission's releases are either refused or summed up in full" (
  n: [Amount; 13],
  pace: Pace,
) {
  plan = mission.parse(cubesat(extreme_entries(n, pace))) catch mission.Problem(_) { return }
  trials = sweep.run(plan, 3) catch simulation.TooFast(_) { return }
  svg = settled_plot(plan, trials).svg()
  for text in [svg, sweep_report.write(plan, trials), sweep_report.write_csv(trials)] {
    expect not text.contains("NaN") and not text.contains("Infinity")
  }
}

// Plots releases that settle at these seconds of a run of 10 s, and reads the plot back.
fn expect_settlings_shown(seconds: [Second?]) -> drawing.Drawing {
  plan = mission.parse(cubesat([(:duration_s, "10")]))
  trials = List.filled_by(seconds.size, i => trial(i + 1, seconds[i].map(at => timing.Seconds(at))))
  shown = drawing.read_plot(settled_plot(plan, trials).svg())
  shown.expect_stairs("Releases settled (%)", seconds.map(time => time.map(at => F64(at))), 10.0)
  shown
}

type Second = Int where 0 <= it <= 10
type Settlings = List<Second?> where 1 <= it.size <= 100

test "the stairs show any settlings, as a share of all the releases" (seconds: Settlings) {
  _ = expect_settlings_shown(seconds)
}

test "a percentage is marked only if it was reached" {
  expect_settlings_shown([none, none]).expect_marks([])
  expect_settlings_shown([none, 3]).expect_marks([3.0])
  expect_settlings_shown([10, 0]).expect_marks([0.0, 10.0])
  expect_settlings_shown([4]).expect_marks([4.0, 4.0])
}
