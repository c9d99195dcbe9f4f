// The report that the command prints for a sweep, and the table of releases that it saves.
import ./mission { Mission }
import ./report { in_context, rate_figure, show_rate }
import ./sweep { Percentage, Rises, Trial }
import ./timing { show }

pub fn write(mission: Mission, trials: [Trial]) -> Text {
  // It tells of rises if and only if a release had one. It counts them all, and none peaked higher
  // than the release that it names.
  claim highest_peak_line.calls.size
    == if trials.any(trial => trial.rise is not none) { 1 } else { 0 }
  claim before highest_peak_line(told) {
    told.count == trials.count(trial => trial.rise is not none)
      and any trial in trials {
        trial.release.number == told.highest
          and trial.rise is some(rise)
          and identical(rise.peak, told.peak)
      }
      and every trial in trials {
        if trial.rise is some(rise) { not rise.peak > told.peak }
      }
  }

  counts = sweep.counts(trials)
  spin = mission.total_spin_deg_s.to_fixed(3)
  var text = "Releases settled: {counts.settled} of {trials.size}, from {spin} deg/s.\n"
  for percentage in sweep.percentages { text.add(percentage_line(mission, trials, percentage)) }
  text.add(worst_line(mission, sweep.worst(trials)))

  if counts.cut_off > 0 { text.add("Cut off during a first hold: {counts.cut_off}.\n") }
  if counts.went_back > 0 {
    text.add("Settled, but went back to damping: {counts.went_back}.\n")
  }

  if sweep.rises(trials) is some(rises) { text.add(highest_peak_line(rises)) }

  text
}

fn highest_peak_line(rises: Rises) -> Text {
  "Rose to the settle threshold again while pointing: {rises.count}. "
    + "Release {rises.highest} peaked highest, at {show_rate(rises.peak)}.\n"
}

fn percentage_line(mission: Mission, trials: [Trial], percentage: Percentage) -> Text {
  // It gives the time at which that share was first reached, unless it never was.
  claim before in_context(time, _) { sweep.is_first_reached(time, trials, percentage) }
  claim if in_context never called { sweep.is_first_reached(none, trials, percentage) }

  if sweep.settled_by(trials, percentage) is some(time) {
    "{percentage}% had settled by {in_context(time, mission)}.\n"
  } else {
    "Fewer than {percentage}% settled in {show(mission.duration())}.\n"
  }
}

fn worst_line(mission: Mission, worst: Trial) -> Text {
  ending = if worst.settled is some(time) {
    "settled at {in_context(time, mission)}"
  } else {
    "did not settle, and ended at {show_rate(worst.final_rate)}"
  }

  "The worst was release {worst.release.number}, which {ending}.\n"
}

pub fn write_csv(trials: [Trial]) -> Text {
  "release,spin_x_deg_s,spin_y_deg_s,spin_z_deg_s,start_deg,roll_deg,pitch_deg,yaw_deg,"
    + "pole_longitude_deg,settled_s,switches,final_rate_deg_s\n"
    + trials.map(trial => csv_row(trial)).join("")
}

// The release's figures aren't rounded, so that a mission file reads them back exactly.
fn csv_row(trial: Trial) -> Text {
  figures = trial.release
  (spin, angles) = (figures.spin_deg_s, figures.roll_pitch_yaw_deg)
  settled = if trial.settled is some(time) { timing.figure(time) } else { "" }
  "{figures.number},{spin.x},{spin.y},{spin.z},{figures.start_deg},"
    + "{angles.x},{angles.y},{angles.z},{figures.pole_longitude_deg},"
    + "{settled},{trial.switches},{rate_figure(trial.final_rate)}\n"
}
