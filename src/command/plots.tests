// The three plots that the command saves for a single run.
import server/scenarios { run_command, write_file }
import ../main { plot_names, saved_plot, saved_text, with_mission }
import ../model
import ../samples { Flight, cubesat, fly, long_steps }

// Runs the command, and compares each saved curve and mark with every step of the same mission.
fn expect_plots_show_run(source: Str, also: fn()) {
  Flight { outcome, samples, .. } = fly(source)
  series = samples.map(sample => (F64(sample.time.units) / 1e6, sample))
  with_mission(source, () => {
    expect run_command("sat.json").exit_code == 0
    [rates, total, commands] =
      plot_names.map(name => saved_plot(name)) else panic("there are three")
    total.expect_curve(
      "Total rate (deg/s)",
      series.map(((time, sample)) => (time, sample.rate.length().to_degrees())),
    )

    for (i, name) in [(0, "x"), (1, "y"), (2, "z")] {
      rates.expect_curve(
        "{name} rate (deg/s)",
        series.map(((time, sample)) => (time, sample.rate.component(i).to_degrees())),
      )

      commands.expect_curve(
        "{name} coil (A·m²)",
        series.map(((time, sample)) => (time, sample.command.component(i))),
      )
    }

    for plot in [rates, total, commands] {
      plot.expect_marks(outcome.changes.map(change => F64(change.time.units) / 1e6))
    }

    also()
  })
}

test "it saves three plots, which mark the switch" with scenarios {
  (arguments, folder) = each(("sat.json", "plots"), ("sat.json -o runs/first", "runs/first"))
  with_mission(cubesat([long_steps]), () => {
    expect run_command(arguments).exit_code == 0
    for name in plot_names {
      svg = saved_text(name, folder)
      expect svg.count("class='mark'") == 1 and svg.contains(">pointing from 4050 s<")
    }
  })
}

test "a long run's plots keep every peak, and draw the limits where they are" with scenarios {
  expect_plots_show_run(cubesat([long_steps]), () => {
    saved_plot("total_rate.svg")
      .expect_levels("Total rate (deg/s)", [("settle threshold", 0.5), ("resume threshold", 2.0)])

    for (name, limit) in [("x", 0.2), ("y", 0.2), ("z", 0.15)] {
      saved_plot("coil_commands.svg")
        .expect_levels("{name} coil (A·m²)", [("−saturation", -limit), ("+saturation", limit)])
    }
  })
}

test "the plots of a run with many switches mark each at its time" with scenarios {
  expect_plots_show_run(model.askew.file(), () => {
    expect saved_plot("total_rate.svg").marks.size == 7
    expect saved_text("total_rate.svg").contains(">pointing from 42.5 s<")
  })
}

test "the plot of coil commands shows the rounded ones" with scenarios {
  expect_plots_show_run(model.rounded.file(), () => {
    commands = model.rounded.rows().map(row => row.command.y)
    series = List.filled_by(commands.size, i => (F64(i) * model.rounded.step, commands[i]))
    saved_plot("coil_commands.svg").expect_curve("y coil (A·m²)", series)
  })
}

test "a crowd of switches isn't painted over the rate that caused them" with scenarios {
  with_mission(
    cubesat([long_steps, (:pointing_gain, "0.2"), (:hold_s, "10"), (:resume_above_deg_s, "0.5")]),
    () => {
      expect run_command("sat.json").stdout.count("Switched") > 100
      expect saved_text("total_rate.svg").cut_text("<polyline").1?.count("class='mark'") == 0
    },
  )
}

test "a run that doesn't settle is plotted too, with no mark" with scenarios {
  with_mission(cubesat([(:duration_s, "10")]), () => {
    expect run_command("sat.json").exit_code == 0
    expect saved_text("total_rate.svg").count("class='mark'") == 0
  })
}

test "a new run replaces the last one's plots" with scenarios {
  with_mission(cubesat([(:duration_s, "10")]), () => {
    expect run_command("sat.json").exit_code == 0
    write_file("sat.json", model.askew.file())
    expect run_command("sat.json").exit_code == 0
    for name in plot_names { expect saved_plot(name).marks.size == 7 }
  })
}
