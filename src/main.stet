import cli
import io
import json
import system
import ./mission
import ./report
import ./simulation
import ./timing

// Simulates a satellite's magnetic detumbling, and prints when its rates settle.
data Options {
  mission: cli.File,  // a JSON file that describes the satellite, its orbit and its controller
}

Options is cli.Cli { mission as "MISSION" }

fn detumble(mission_file: Path) {
  plan = mission.parse(io.read(mission_file))
  outcome = simulation.run(plan, _ => {})
  io.write_stdout(report.write(plan, outcome))
}

fn main() -> u8 {
  options = cli.read<Options>("detumble") catch e { return cli.report(e) }
  detumble(options.mission.path()) catch e {
    return match e {
      io.Error(error) => io.report(1, "detumble: {error}")
      json.Error(error) => io.report(2, "detumble: {options.mission}: {error}")
      mission.Problem(problem) => io.report(2, "detumble: {options.mission}: {problem.message}")
      simulation.TooFast(stop) => io.report(2, too_fast_message(stop))
    }
  }

  0
}

fn too_fast_message(stop: simulation.TooFast) -> LogLine {
  time = system.unquoted_line(timing.show(stop.time))
  "detumble: at {time}, the satellite could turn over 180 deg in one step, so shorten step_s"
}
