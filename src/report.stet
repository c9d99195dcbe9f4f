// The text that the command prints.
import ./mission { Mission }
import ./simulation { Outcome, has_every_switch }
import ./switching { is_held }
import ./timing { Seconds, show }

pub fn write(mission: Mission, outcome: Outcome) -> Text {
  proved require has_every_switch(outcome, mission)

  var text = "{headline(mission, outcome)}\n"
  for change in outcome.changes {
    text.add("Switched to {change.to.name} at {show(change.time)}.\n")
  }

  text.add("At {show(mission.duration())} the rate is {show_rate(outcome.final_rate)}")
  if outcome.changes.last() is some(change) and change.to is :pointing {
    text.add(
      ", and +z is {outcome.final_pointing_error.to_degrees().to_fixed(1)} deg from the field"
    )
  }

  text.add(".\n")
  if outcome.hold_start is some(start) {
    text.add(hold_line(mission.step * start, mission.step * (start + mission.rule.hold_steps)))
  }

  if outcome.rise is some(rise) { text.add(rise_line(mission.step * rise.step, rise.peak)) }

  text
}

fn show_rate(rate: F64) -> Text { "{rate.to_degrees().to_fixed(3)} deg/s" }

fn hold_line(since: Seconds, until: Seconds) -> Text {
  "The rate has been under the settle threshold since {show(since)}, "
    + "and the hold would end at {show(until)}.\n"
}

fn rise_line(time: Seconds, peak: F64) -> Text {
  "While pointing, the rate rose to the settle threshold again at {show(time)}, "
    + "and peaked at {show_rate(peak)}.\n"
}

fn headline(mission: Mission, outcome: Outcome) -> Text {
  proved require has_every_switch(outcome, mission)

  // It gives a time only if the rates were held, and then it's the start of the first full hold.
  claim (in_context called)
    == any start in 0..outcome.rates.size { is_held(outcome.rates, start, mission.rule) }
  claim before in_context(time, _) {
    start = time.units / mission.step.units
    time.units == start * mission.step.units
      and is_held(outcome.rates, start, mission.rule)
      and every earlier in 0..start { not is_held(outcome.rates, earlier, mission.rule) }
  }

  first = outcome.changes.first() else return "Rates did not settle in {show(mission.duration())}."
  settled = in_context(first.time - mission.step * mission.rule.hold_steps, mission)
  if outcome.changes.size == 1 {
    "Rates settled at {settled}."
  } else {
    "Rates first settled at {settled}, but rose again."
  }
}

fn in_context(time: Seconds, mission: Mission) -> Text {
  seconds = timing.to_float(time)
  orbits = seconds / mission.field.orbit.period()
  "{show(time)} ({(seconds / 60.0).to_fixed(1)} min, {orbits.to_fixed(2)} orbits)"
}
