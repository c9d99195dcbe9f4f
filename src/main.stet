import cli
import io
import json
import ./charts { Recording }
import ./mission { Mission }
import ./release
import ./report
import ./simulation
import ./sweep
import ./sweep_report

// Simulates a satellite's magnetic detumbling, prints when its rates settle, and plots the run.
data Options {
  mission: cli.File,  // a JSON file that describes the satellite, its orbit and its controller
  out: cli.File?,  // the folder to save in, which is ./plots if this is left out
  releases: release.Number?,  // run releases 1 to N, and sum up when they settle
  replay: release.Number?,  // run release K alone
} where releases is none or replay is none, "--releases and --replay can't be used together"

Options is cli.Cli {
  mission as "MISSION", out as "-o --out FOLDER", releases as "--releases N", replay as "--replay K"
}

fn detumble(options: Options) {
  plan = mission.parse(io.read(options.mission.path()))
  folder: Path = if options.out is some(out) { out.path() } else { "plots" }
  if options.releases is some(count) {
    run_sweep(plan, count, folder)
  } else if options.replay is some(number) {
    run_one(plan.with_release(plan.release(number)), folder)
  } else {
    run_one(plan, folder)
  }
}

fn run_one(plan: Mission, folder: Path) {
  var recording = Recording(plan)
  outcome = simulation.run(plan, sample => recording.add(sample))

  // This comes first, so that a long run's answer isn't lost if the plots can't be saved.
  io.write_stdout(report.write(plan, outcome))

  io.make_folders(folder)
  for chart in recording.charts(plan, outcome.changes) {
    io.save("{folder}/{chart.file_name}", chart.plot.svg())
  }
}

fn run_sweep(plan: Mission, count: release.Number, folder: Path) {
  trials = sweep.run(plan, count)
  io.write_stdout(sweep_report.write(plan, trials))

  io.make_folders(folder)
  io.save("{folder}/releases.csv", sweep_report.write_csv(trials))
  io.save("{folder}/settled.svg", charts.settled_plot(plan, trials).svg())
}

fn main() -> u8 {
  options = cli.read<Options>("detumble") catch e { return cli.report(e) }
  detumble(options) catch e {
    return match e {
      io.Error(error) => io.report(1, "detumble: {error}")
      json.Error(error) => io.report(2, "detumble: {options.mission}: {error}")
      mission.Problem(problem) => io.report(2, "detumble: {options.mission}: {problem}")
      simulation.TooFast(stop) => io.report(2, "detumble: {stop}")
    }
  }

  0
}
