// The report that the command prints for a single run.
import ./mission { Mission }
import ./simulation { Outcome, has_every_switch, has_right_ending }
import ./switching { is_held, is_hold_start }
import ./timing { Seconds, show }

pub fn write(mission: Mission, outcome: Outcome) -> Text {
  proved require has_every_switch(outcome, mission) and has_right_ending(outcome, mission)

  // It tells of a hold if and only if one is under way, with its start and the time one hold later.
  claim (hold_line never called) == is_hold_start(none, outcome.rates, mission.rule)
  claim before hold_line(since, until) {
    start = since.units / mission.step.units
    is_hold_start(start, outcome.rates, mission.rule)
      and since.units == start * mission.step.units
      and until.units == (start + mission.rule.hold_steps) * mission.step.units
  }

  // A run that ends in pointing mode tells of no rise if and only if every rate since its last
  // switch was under the threshold. No other run tells of one.
  claim (rise_line never called)
    == if outcome.changes.last() is some(change) and change.to is :pointing {
      every i in change.time.units / mission.step.units..outcome.rates.size {
        outcome.rates[i] < mission.rule.settle_below
      }
    } else {
      true
    }

  claim before rise_line(time, peak) {
    outcome.rise is some(rise)
      and time.units == rise.step * mission.step.units
      and identical(peak, rise.peak)
  }

  claim hold_line.calls.size + rise_line.calls.size <= 1

  var text = "{headline(mission, outcome)}\n"
  for change in outcome.changes {
    text.add("Switched to {change.to.name} at {show(change.time)}.\n")
  }

  text.add("At {show(mission.duration())} the rate is {show_rate(outcome.final_rate)}")
  if outcome.changes.last() is some(change) and change.to is :pointing {
    text.add(
      ", and +z is {outcome.final_pointing_error.to_degrees().to_fixed(1)} deg from the field"
    )
  }

  text.add(".\n")
  if outcome.hold_start is some(start) {
    text.add(hold_line(mission.step * start, mission.step * (start + mission.rule.hold_steps)))
  }

  if outcome.rise is some(rise) { text.add(rise_line(mission.step * rise.step, rise.peak)) }

  text
}

fn hold_line(since: Seconds, until: Seconds) -> Text {
  "The rate has been under the settle threshold since {show(since)}, "
    + "and the hold would end at {show(until)}.\n"
}

fn rise_line(time: Seconds, peak: F64) -> Text {
  "While pointing, the rate rose to the settle threshold again at {show(time)}, "
    + "and peaked at {show_rate(peak)}.\n"
}

fn headline(mission: Mission, outcome: Outcome) -> Text {
  proved require has_every_switch(outcome, mission)

  // It gives a time only if the rates were held, and then it's the start of the first full hold.
  claim (in_context called)
    == any start in 0..outcome.rates.size { is_held(outcome.rates, start, mission.rule) }
  claim before in_context(time, _) {
    start = time.units / mission.step.units
    time.units == start * mission.step.units
      and is_held(outcome.rates, start, mission.rule)
      and every earlier in 0..start { not is_held(outcome.rates, earlier, mission.rule) }
  }

  first =
    outcome.settling_time(mission) else return "Rates did not settle in {show(mission.duration())}."
  settled = in_context(first, mission)
  if outcome.changes.size == 1 {
    "Rates settled at {settled}."
  } else {
    "Rates first settled at {settled}, but rose again."
  }
}

// A sweep's report shows its rates and times in these ways too.
pub fn rate_figure(rate: F64) -> Text { rate.to_degrees().to_fixed(3) }

pub fn show_rate(rate: F64) -> Text { "{rate_figure(rate)} deg/s" }

pub fn in_context(time: Seconds, mission: Mission) -> Text {
  seconds = timing.to_float(time)
  orbits = seconds / mission.field.orbit.period()
  "{show(time)} ({(seconds / 60.0).to_fixed(1)} min, {orbits.to_fixed(2)} orbits)"
}
