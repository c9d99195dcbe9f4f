// Records a run, and lays it out as the three plots. A sweep gets one plot for all its releases.
import ./body { BodyAxis }
import ./control { Mode }
import ./mission { Mission }
import ./plot { Level, Mark, Panel, Plot }
import ./simulation { ModeChange, Sample }
import ./sweep { Trial }
import ./timing
import ./trace { Point, Trace }

table axis_color(axis: BodyAxis) -> Str {
  :x => "#c8402f"
  :y => "#b07500"
  :z => "#2468b4"
}

table mark_color(mode: Mode) -> Str {
  :pointing => "#17803d"
  :damping  => "#8a3ffc"
}

pub type Recording { rates: [Trace; 3], total_rate: Trace, commands: [Trace; 3] }

pub fn Recording.new(mission: Mission) -> Recording {
  empty = Trace(mission.steps + 1, plot.curve_width)
  Recording { rates: [empty, empty, empty], total_rate: empty, commands: [empty, empty, empty] }
}

pub fn Recording.add(edit self, sample: Sample) {
  time = timing.to_float(sample.time)
  @total_rate.add(Point { time, value: sample.rate.length().to_degrees() })
  for i in 0..3 {
    @rates[i].add(Point { time, value: sample.rate.component(i).to_degrees() })
    @commands[i].add(Point { time, value: sample.command.component(i) })
  }
}

pub data Chart { file_name: Text, plot: Plot }

pub fn Recording.charts(self, mission: Mission, changes: [ModeChange]) -> [Chart; 3] {
  duration = timing.to_float(mission.duration())
  marks = changes.map(change => mark(change))
  rates = BodyAxis.all.map(axis => @rate_panel(axis))
  total: List<Panel> = [@total_rate_panel(mission)]
  commands = BodyAxis.all.map(axis => @command_panel(axis, mission))
  [
    Chart {
      file_name: "body_rates.svg",
      plot: Plot { title: "Body rates", duration, panels: rates, marks },
    },
    Chart {
      file_name: "total_rate.svg",
      plot: Plot { title: "Total rate", duration, panels: total, marks },
    },
    Chart {
      file_name: "coil_commands.svg",
      plot: Plot { title: "Coil commands", duration, panels: commands, marks },
    },
  ]
}

fn mark(change: ModeChange) -> Mark {
  Mark {
    time: timing.to_float(change.time),
    label: "{change.to.name} from {timing.show(change.time)}",
    color: mark_color(change.to),
  }
}

fn Recording.rate_panel(self, axis: BodyAxis) -> Panel {
  Panel {
    label: "{axis.name} rate (deg/s)",
    color: axis_color(axis),
    points: @rates[Int(axis)].points(),
  }
}

fn Recording.total_rate_panel(self, mission: Mission) -> Panel {
  Panel {
    label: "Total rate (deg/s)",
    color: "#1d3557",
    points: @total_rate.points(),
    levels: [
      Level { value: mission.rule.settle_below.to_degrees(), label: "settle threshold" },
      Level { value: mission.rule.resume_above.to_degrees(), label: "resume threshold" },
    ],
  }
}

fn Recording.command_panel(self, axis: BodyAxis, mission: Mission) -> Panel {
  limit = mission.coils.saturation.component(Int(axis))
  Panel {
    label: "{axis.name} coil (A·m²)",
    color: axis_color(axis),
    points: @commands[Int(axis)].points(),
    levels: [
      Level { value: -limit, label: "−saturation" },
      Level { value: limit, label: "+saturation" },
    ],
  }
}

pub fn settled_plot(mission: Mission, trials: [Trial]) -> Plot {
  duration = timing.to_float(mission.duration())
  panel = Panel {
    label: "Releases settled (%)",
    color: "#1d3557",
    points: stairs(trials, duration),
    reach: 100.0,
  }

  marks = sweep.percentages.filter_map(percentage => {
    time = try sweep.settled_by(trials, percentage)
    Mark {
      time: timing.to_float(time),
      label: "{percentage}% by {timing.show(time)}",
      color: mark_color(:pointing),
    }
  })

  Plot { title: "Releases settled", duration, panels: [panel], marks }
}

// The percentage of all the trials that had settled. It rises straight up at each settling time.
fn stairs(trials: [Trial], duration: F64) -> List<Point> {
  var points: List<Point> = [Point { time: 0.0, value: 0.0 }]
  var settled = 0, percentage = 0.0
  for tied in sweep.settling_times(trials).chunks_by(time => time) {
    time = timing.to_float(tied[0])
    points.push(Point { time, value: percentage })
    settled += tied.size
    percentage = F64(100 * settled) / F64(trials.size)
    points.push(Point { time, value: percentage })
  }

  points.push(Point { time: duration, value: percentage })
  points
}
