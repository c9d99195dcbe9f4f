import cli
import io
import json
import system
import ./charts { Recording }
import ./mission
import ./report
import ./simulation
import ./timing

// Simulates a satellite's magnetic detumbling, prints when its rates settle, and plots the run.
data Options {
  mission: cli.File,  // a JSON file that describes the satellite, its orbit and its controller
  out: cli.File?,     // the folder for the plots, which is ./plots if this is left out
}

Options is cli.Cli { mission as "MISSION", out as "-o --out FOLDER" }

fn detumble(mission_file: Path, folder: Path) {
  plan = mission.parse(io.read(mission_file))
  var recording = Recording(plan)
  outcome = simulation.run(plan, sample => recording.add(sample))

  // This comes first, so that a long run's answer isn't lost if the plots can't be saved.
  io.write_stdout(report.write(plan, outcome))

  io.make_folders(folder)
  for chart in recording.charts(plan, outcome.changes) {
    io.save("{folder}/{chart.file_name}", chart.plot.svg())
  }
}

fn main() -> u8 {
  options = cli.read<Options>("detumble") catch e { return cli.report(e) }
  folder: Path = if options.out is some(out) { out.path() } else { "plots" }
  detumble(options.mission.path(), folder) catch e {
    return match e {
      io.Error(error) => io.report(1, "detumble: {error}")
      json.Error(error) => io.report(2, "detumble: {options.mission}: {error}")
      mission.Problem(problem) => io.report(2, "detumble: {options.mission}: {problem.message}")
      simulation.TooFast(stop) => io.report(2, too_fast_message(stop))
    }
  }

  0
}

fn too_fast_message(stop: simulation.TooFast) -> LogLine {
  time = system.unquoted_line(timing.show(stop.time))
  "detumble: at {time}, the satellite could turn over 180 deg in one step, so shorten step_s"
}
