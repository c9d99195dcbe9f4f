import vectors { vec3 }
import ./samples { cubesat }

test "each plot shows its own quantity, in its own units, with the switch marked" {
  plan = mission.parse(cubesat())
  var recording = Recording(plan)
  rate = vec3(2.0, -3.0, 6.0) * 1.0.to_radians()
  recording.add(Sample { time: 0, rate, command: vec3(0.1, -0.2, 0.05) })
  charts = recording.charts(plan, [ModeChange { time: 12.5, to: :pointing }])

  shown = charts.map(chart => {
    values = chart.plot.panels.map(panel => "{panel.label} {panel.points[0].value.round_to(9)}")
    "{chart.file_name}: {values.join(", ")}"
  })

  expect shown[0] == "body_rates.svg: x rate (deg/s) 2, y rate (deg/s) -3, z rate (deg/s) 6"
  expect shown[1] == "total_rate.svg: Total rate (deg/s) 7"
  expect shown[2] == "coil_commands.svg: x coil (A·m²) 0.1, y coil (A·m²) -0.2, z coil (A·m²) 0.05"
  expect charts[1].plot.panels[0].levels.map(level => level.value.round_to(9)) == [0.5, 2.0]
  expect charts[2].plot.panels[2].levels.map(level => level.value) == [-0.15, 0.15]
  for chart in charts {
    expect chart.plot.duration == 7200.0
    expect chart.plot.marks.map(each => (each.time, each.label)) == [(12.5, "pointing from 12.5 s")]
  }
}
