// The text that the command prints, and the table of releases that it saves.
import ./mission { Mission }
import ./simulation { Outcome, has_every_switch, has_right_ending }
import ./sweep { Percentage, Rises, Trial }
import ./switching { is_held, is_hold_start }
import ./timing { Seconds, show }

pub fn write(mission: Mission, outcome: Outcome) -> Text {
  proved require has_every_switch(outcome, mission) and has_right_ending(outcome, mission)

  // It tells of a hold if and only if one is under way, with its start and the time one hold later.
  claim (hold_line never called) == is_hold_start(none, outcome.rates, mission.rule)
  claim before hold_line(since, until) {
    start = since.units / mission.step.units
    is_hold_start(start, outcome.rates, mission.rule)
      and since.units == start * mission.step.units
      and until.units == (start + mission.rule.hold_steps) * mission.step.units
  }

  // A run that ends in pointing mode tells of no rise if and only if every rate since its last
  // switch was under the threshold. No other run tells of one.
  claim (rise_line never called)
    == if outcome.changes.last() is some(change) and change.to is :pointing {
      every i in change.time.units / mission.step.units..outcome.rates.size {
        outcome.rates[i] < mission.rule.settle_below
      }
    } else {
      true
    }

  claim before rise_line(time, peak) {
    outcome.rise is some(rise)
      and time.units == rise.step * mission.step.units
      and identical(peak, rise.peak)
  }

  claim hold_line.calls.size + rise_line.calls.size <= 1

  var text = "{headline(mission, outcome)}\n"
  for change in outcome.changes {
    text.add("Switched to {change.to.name} at {show(change.time)}.\n")
  }

  text.add("At {show(mission.duration())} the rate is {show_rate(outcome.final_rate)}")
  if outcome.changes.last() is some(change) and change.to is :pointing {
    text.add(
      ", and +z is {outcome.final_pointing_error.to_degrees().to_fixed(1)} deg from the field"
    )
  }

  text.add(".\n")
  if outcome.hold_start is some(start) {
    text.add(hold_line(mission.step * start, mission.step * (start + mission.rule.hold_steps)))
  }

  if outcome.rise is some(rise) { text.add(rise_line(mission.step * rise.step, rise.peak)) }

  text
}

fn rate_figure(rate: F64) -> Text { rate.to_degrees().to_fixed(3) }

fn show_rate(rate: F64) -> Text { "{rate_figure(rate)} deg/s" }

fn hold_line(since: Seconds, until: Seconds) -> Text {
  "The rate has been under the settle threshold since {show(since)}, "
    + "and the hold would end at {show(until)}.\n"
}

fn rise_line(time: Seconds, peak: F64) -> Text {
  "While pointing, the rate rose to the settle threshold again at {show(time)}, "
    + "and peaked at {show_rate(peak)}.\n"
}

fn headline(mission: Mission, outcome: Outcome) -> Text {
  proved require has_every_switch(outcome, mission)

  // It gives a time only if the rates were held, and then it's the start of the first full hold.
  claim (in_context called)
    == any start in 0..outcome.rates.size { is_held(outcome.rates, start, mission.rule) }
  claim before in_context(time, _) {
    start = time.units / mission.step.units
    time.units == start * mission.step.units
      and is_held(outcome.rates, start, mission.rule)
      and every earlier in 0..start { not is_held(outcome.rates, earlier, mission.rule) }
  }

  first =
    outcome.settling_time(mission) else return "Rates did not settle in {show(mission.duration())}."
  settled = in_context(first, mission)
  if outcome.changes.size == 1 {
    "Rates settled at {settled}."
  } else {
    "Rates first settled at {settled}, but rose again."
  }
}

// Sums up releases 1 to N of the mission.
pub fn write_spread(mission: Mission, trials: [Trial]) -> Text {
  // It tells of rises if and only if a release had one. It counts them all, and none peaked higher
  // than the release that it names.
  claim risen_line.calls.size == if trials.any(trial => trial.rise is not none) { 1 } else { 0 }
  claim before risen_line(told) {
    told.count == trials.count(trial => trial.rise is not none)
      and any trial in trials {
        trial.release.number == told.highest
          and trial.rise is some(rise)
          and identical(rise.peak, told.peak)
      }
      and every trial in trials {
        if trial.rise is some(rise) { not rise.peak > told.peak }
      }
  }

  counts = sweep.counts(trials)
  spin = mission.total_spin_deg_s.to_fixed(3)
  var text = "Releases settled: {counts.settled} of {trials.size}, from {spin} deg/s.\n"
  for percentage in sweep.percentages { text.add(percentage_line(mission, trials, percentage)) }
  text.add(worst_line(mission, sweep.worst(trials)))

  if counts.cut_off > 0 { text.add("Cut off during a first hold: {counts.cut_off}.\n") }
  if counts.went_back > 0 {
    text.add("Settled, but went back to damping: {counts.went_back}.\n")
  }

  if sweep.rises(trials) is some(rises) { text.add(risen_line(rises)) }

  text
}

fn risen_line(rises: Rises) -> Text {
  "Rose to the settle threshold again while pointing: {rises.count}. "
    + "Release {rises.highest} peaked highest, at {show_rate(rises.peak)}.\n"
}

fn percentage_line(mission: Mission, trials: [Trial], percentage: Percentage) -> Text {
  // It gives the time at which that share was first reached, unless it never was.
  claim before in_context(time, _) { sweep.is_first_reached(time, trials, percentage) }
  claim if in_context never called { sweep.is_first_reached(none, trials, percentage) }

  if sweep.settled_by(trials, percentage) is some(time) {
    "{percentage}% had settled by {in_context(time, mission)}.\n"
  } else {
    "Fewer than {percentage}% settled in {show(mission.duration())}.\n"
  }
}

fn worst_line(mission: Mission, worst: Trial) -> Text {
  ending = if worst.settled is some(time) {
    "settled at {in_context(time, mission)}"
  } else {
    "did not settle, and ended at {show_rate(worst.final_rate)}"
  }

  "The worst was release {worst.release.number}, which {ending}.\n"
}

pub fn write_csv(trials: [Trial]) -> Text {
  "release,spin_x_deg_s,spin_y_deg_s,spin_z_deg_s,start_deg,roll_deg,pitch_deg,yaw_deg,"
    + "pole_longitude_deg,settled_s,switches,final_rate_deg_s\n"
    + trials.map(trial => csv_row(trial)).join("")
}

// The release's figures aren't rounded, so that a mission file reads them back exactly.
fn csv_row(trial: Trial) -> Text {
  figures = trial.release
  (spin, angles) = (figures.spin_deg_s, figures.roll_pitch_yaw_deg)
  settled = if trial.settled is some(time) { timing.figure(time) } else { "" }
  "{figures.number},{spin.x},{spin.y},{spin.z},{figures.start_deg},"
    + "{angles.x},{angles.y},{angles.z},{figures.pole_longitude_deg},"
    + "{settled},{trial.switches},{rate_figure(trial.final_rate)}\n"
}

fn in_context(time: Seconds, mission: Mission) -> Text {
  seconds = timing.to_float(time)
  orbits = seconds / mission.field.orbit.period()
  "{show(time)} ({(seconds / 60.0).to_fixed(1)} min, {orbits.to_fixed(2)} orbits)"
}
