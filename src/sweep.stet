// A sweep runs releases 1 to N of one mission. This module runs one, and sums up its trials.
import parallel
import ./mission { Mission }
import ./release { Release }
import ./simulation
import ./switching { Rise, ends_below, is_rise, switch_steps }
import ./timing { Seconds }

// The releases are run in batches, so that one that's too fast doesn't wait for all the rest.
const batch_size = 256

// Equal final rates can be a rounding error apart. So those within this share of each other tie.
const final_rate_margin = 1e-9

// The percentages whose times are printed and marked.
pub const percentages: [Percentage; 2] = [50, 95]

pub type Percentage = Int where 1 <= it <= 100

// How one release went.
pub data Trial {
  release: Release,
  settled: Seconds?,  // Its first settling.
  switches: Int,
  final_rate: F64,  // In radians a second.
  ends_in_hold: Bool,
  rise: Rise?,  // What its replay's "While pointing" line tells of.
}

pub fn Trial.is_cut_off(self) -> Bool { @settled is none and @ends_in_hold }

pub fn Trial.went_back(self) -> Bool { @switches > 1 }

// Runs releases 1 to `count`, or fails with the lowest that's too fast for the step.
pub fn run(mission: Mission, count: release.Number) -> List<Trial> {
  // None is left out, and each depends only on the mission and its own number.
  claim if succeeds { result.size == count }
  claim if succeeds {
    every i, trial in result {
      run_trial(mission, i + 1) returns alone and identical(trial, alone)
    }
  }

  var trials = List<Trial>()
  while trials.size < count {
    // Each batch adds the next releases in order, and stops at the count.
    invariant trials.size <= count

    // So every trial so far is the one that its number gives alone.
    invariant every i, trial in trials {
      run_trial(mission, i + 1) returns alone and identical(trial, alone)
    }

    done = trials.size
    trials.append(
      parallel.filled_by(min(batch_size, count - done), i => run_trial(mission, done + i + 1))
    )
  }

  trials
}

fn run_trial(mission: Mission, number: release.Number) -> Trial {
  // Its results are those of the run that its figures give.
  claim if succeeds {
    last simulation.run(plan, _) returned outcome
      and result.release.number == number
      and identical(plan, mission.with_release(result.release))
      and simulation.is_first_settling(result.settled, outcome.rates, plan)
      and result.switches == switch_steps(outcome.rates, mission.rule).size
      and result.is_cut_off()
        == (result.settled is none and ends_below(outcome.rates, 1, mission.rule.settle_below))
      and identical(result.rise, outcome.rise)
      and is_rise(result.rise, outcome.rates, mission.rule)
  }

  figures = mission.release(number)
  plan = mission.with_release(figures)
  outcome = simulation.run(plan, _ => {})
  Trial {
    release: figures,
    settled: outcome.settling_time(plan),
    switches: outcome.changes.size,
    final_rate: outcome.final_rate,
    ends_in_hold: outcome.hold_start is not none,
    rise: outcome.rise,
  }
}

// Returns the times of the trials that settled, earliest first.
pub fn settling_times(trials: [Trial]) -> List<Seconds> {
  claim every i in 1..result.size { result[i - 1].units <= result[i].units }
  claim every micros: Int {
    result.count(time => time.units <= micros) == count_by(micros, trials)
  }

  trials.filter_map(trial => trial.settled).sorted()
}

// How many of the trials had settled by a time, which is in microseconds.
spec fn count_by(micros: Int, trials: [Trial]) -> Int {
  trials.count(trial => trial.settled is some(time) and time.units <= micros)
}

spec fn is_reached(micros: Int, trials: [Trial], percentage: Int) -> Bool {
  count_by(micros, trials) * 100 >= percentage * trials.size
}

// The share was reached at this time and at no earlier one. With no time, it never was.
pub spec fn is_first_reached(first: Seconds?, trials: [Trial], percentage: Int) -> Bool {
  time = first else return every micros: Int { not is_reached(micros, trials, percentage) }
  every micros: Int {
    is_reached(micros, trials, percentage) == (micros >= time.units)
  }
}

// Returns the earliest time by which this share of all the trials had settled, if they ever had.
pub fn settled_by(trials: [Trial], percentage: Percentage) -> Seconds? {
  require not trials.is_empty()
  claim is_first_reached(result, trials, percentage)

  needed = (trials.size * percentage).ceil_div(100)
  times = settling_times(trials)
  prove every micros: Int {
    (count_by(micros, trials) >= needed)
      == (needed <= times.size and times[needed - 1].units <= micros)
  } by {
    count_of_sorted(times, micros)
  }

  times.get(needed - 1)
}

// In a sorted list, the times up to any moment are the first so many.
proof fn count_of_sorted(times: [Seconds], micros: Int) {
  require every i in 1..times.size { times[i - 1].units <= times[i].units }
  claim every i, at in times {
    (at.units <= micros) == (i < times.count(time => time.units <= micros))
  }

  if times.size > 0 { count_of_sorted(times[..times.size - 1], micros) }
}

// Returns the unsettled trial that ended fastest, or else the last to settle. Ties go to the first.
pub fn worst(trials: [Trial]) -> Trial {
  require not trials.is_empty()
  claim any trial in trials { identical(trial, result) }

  // If the worst settled, then they all did, and none of them later.
  claim if result.settled is some(latest) {
    every trial in trials { trial.settled is some(time) and time <= latest }
  }

  // Otherwise no unsettled trial ended faster, by more than a billionth.
  claim if result.settled is none {
    every trial in trials {
      if trial.settled is none { trial.final_rate <= result.final_rate * 1.000_000_001 }
    }
  }

  unsettled = trials.filter(trial => trial.settled is none)
  found = if unsettled.map(trial => trial.final_rate).max() is some(highest) {
    unsettled.first_where(trial => trial.final_rate * (1.0 + final_rate_margin) >= highest)
  } else {
    latest = settling_times(trials).last()
    trials.first_where(trial => trial.settled == latest)
  }

  found else panic("some trial has the highest rate or the latest time")
}

// How many trials settled, how many were cut off during a first hold, and how many went back.
pub data Counts { settled: Int, cut_off: Int, went_back: Int }

pub fn counts(trials: [Trial]) -> Counts {
  Counts {
    settled: trials.count(trial => trial.settled is not none),
    cut_off: trials.count(trial => trial.is_cut_off()),
    went_back: trials.count(trial => trial.went_back()),
  }
}

// How many trials rose to the threshold while pointing, which one peaked highest, and its peak.
pub data Rises { count: Int, highest: release.Number, peak: F64 }

// Returns none if no trial rose. Only equal peaks tie, and `max_by` gives the first of them.
pub fn rises(trials: [Trial]) -> Rises? {
  peaks = trials.filter_map(trial => trial.rise.map(rise => (trial.release.number, rise.peak)))
  (highest, peak) = try peaks.max_by(((_, peak)) => peak)
  Rises { count: peaks.size, highest, peak }
}
