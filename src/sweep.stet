// Runs many releases of one mission, and works out how their settling times are spread.
import parallel
import ./mission { Mission }
import ./release { Release }
import ./simulation
import ./timing { Seconds }

// The releases are run in batches, so that one that's too fast doesn't wait for all the rest.
const batch_size = 256

// Equal rates can end up a rounding error apart. So those within this share of each other tie.
const tie_margin = 1e-9

// The percentages whose times are printed and marked.
pub const percentages: [Percentage; 2] = [50, 95]

pub type Percentage = Int where 1 <= it <= 100

// How one release went.
pub data Trial {
  number: release.Number,
  figures: Release,
  settled: Seconds?,  // Its first settling.
  switches: Int,
  final_rate: F64,  // In radians a second.
  ends_in_hold: Bool,
}

pub fn Trial.is_cut_off(self) -> Bool { @settled is none and @ends_in_hold }

pub fn Trial.went_back(self) -> Bool { @switches > 1 }

pub data ReleaseTooFast { number: release.Number, stop: simulation.TooFast }

// Runs releases 1 to `count`, or fails with the lowest that's too fast for the step.
pub fn run(mission: Mission, count: release.Number) -> List<Trial> {
  var trials = List<Trial>()
  while trials.size < count {
    done = trials.size
    trials.append(
      parallel.filled_by(min(batch_size, count - done), i => run_trial(mission, done + i + 1))
    )
  }

  trials
}

fn run_trial(mission: Mission, number: release.Number) -> Trial {
  figures = mission.release(number)
  plan = mission.with_release(figures)
  outcome = simulation.run(plan, _ => {}) catch simulation.TooFast(stop) {
    fail ReleaseTooFast { number, stop }
  }

  Trial {
    number,
    figures,
    settled: outcome.settling_time(plan),
    switches: outcome.changes.size,
    final_rate: outcome.final_rate,
    ends_in_hold: outcome.hold_start is not none,
  }
}

// Returns the times of the trials that settled, earliest first.
pub fn settling_times(trials: [Trial]) -> List<Seconds> {
  trials.filter_map(trial => trial.settled).sorted()
}

// Returns the earliest time by which this share of all the trials had settled, if they ever had.
pub fn settled_by(trials: [Trial], percentage: Percentage) -> Seconds? {
  require not trials.is_empty()

  needed = (trials.size * percentage).ceil_div(100)
  settling_times(trials).get(needed - 1)
}

// Returns the unsettled trial that ended fastest, or else the last to settle. Ties go to the first.
pub fn worst(trials: [Trial]) -> Trial {
  require not trials.is_empty()

  unsettled = trials.filter(trial => trial.settled is none)
  found = if unsettled.map(trial => trial.final_rate).max() is some(highest) {
    unsettled.first_where(trial => trial.final_rate >= highest * (1.0 - tie_margin))
  } else {
    latest = settling_times(trials).last()
    trials.first_where(trial => trial.settled == latest)
  }

  found else panic("some trial has the highest rate or the latest time")
}
