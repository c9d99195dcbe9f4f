// Closes the loop. In each step the controller reads the field, picks its mode and sets the coils,
// which then hold that command while the body moves.
import system
import vectors { Vec3 }
import extra/space
import ./body { Body }
import ./coils
import ./control { Mode }
import ./mission { Mission }
import ./release
import ./switching { Rise, Switch, crossings, is_held, is_hold_start, is_rise, switch_steps }
import ./timing { Seconds }

// The state at the start of a step. `rate` is in radians a second.
pub data Sample { time: Seconds, rate: Vec3<F64>, command: Vec3<F64> }

pub data ModeChange { time: Seconds, to: Mode }

pub data Outcome {
  changes: List<ModeChange>,
  hold_start: Int?,  // The step at which a hold began, if the run ends partway through one.
  // The rate's return to the threshold, in the spell of pointing that the run ends in.
  rise: Rise?,
  final_rate: F64,
  final_pointing_error: F64,  // The angle between the pointing axis and the field.
  rates: ProofOnly<List<F64>> = proof_only([]),  // The total rate at the start of each step.
}

// Returns the start of the first full hold, which the first switch ended.
pub fn Outcome.settling_time(self, mission: Mission) -> Seconds? {
  proved require has_every_switch(self, mission)
  claim is_first_settling(result, @rates, mission)

  first = try @changes.first()
  first.time - mission.step * mission.rule.hold_steps
}

// The step that starts at this time is too long for the spin that the satellite could reach in it.
pub data TooFast { time: Seconds, release_number: release.Number? }

TooFast is Shown {
  fn text(self) -> LogLine {
    place: LogLine = if @release_number is some(number) { "release {number}: " } else { "" }
    time = system.unquoted_line(timing.show(@time))
    "{place}at {time}, the satellite could turn over 180 deg in one step, so shorten step_s"
  }
}

// Passes every sample to `record`, from the release to the end of the last step.
pub fn run(mission: Mission, record: fn(Sample)) -> Outcome {
  // Only commands that the coils can give ever move the satellite.
  claim before Body.advance(_, moment, _, _, _) {
    coils.is_within(moment, mission.coils.saturation)
      and coils.are_multiples(moment, mission.coils.resolution)
  }

  // The coils follow the switches: each step's command is what that step's mode asked of them.
  claim before move(_, _, command, step) {
    last Switch.observe(observed, _) returned _
      and observed.rates.size == step + 1
      and last control.wanted_moment(mode, _, _, _) returned wanted
      and mode == observed.mode
      and last coils.Coils.drive(driven, asked) returned _
      and identical(asked, wanted)
      and identical(command, driven.command)
  }

  // The satellite takes each step in turn, from where the last one left it.
  claim never uses Body.advance except [move]
  claim before move(_, _, _, step) { step == move.calls.size }
  claim before move(start, _, _, step) {
    if step == 0 {
      identical(start, mission.body)
    } else {
      every move(moved, _, _, earlier) returned _ {
        if earlier == step - 1 { identical(moved, start) }
      }
    }
  }

  // The outcome's rates are the satellite's: at release, and after each of those steps.
  claim if succeeds {
    move.calls.size == mission.steps
      and result.rates.size == mission.steps + 1
      and identical(result.rates[0], mission.body.rate.length())
      and every move(moved, _, _, step) returned _ {
        identical(result.rates[step + 1], moved.rate.length())
      }
  }

  // The rest of the outcome is what those rates call for.
  claim if succeeds {
    has_every_switch(result, mission) and has_right_ending(result, mission)
  }

  // Whatever the rule for switching says, the controller is never hasty and never chatters.
  claim if succeeds { points_only_after_hold(result, mission) }
  claim if succeeds { damps_only_over_threshold(result, mission) }
  claim if succeeds { points_once_per_crossing(result, mission) }

  var satellite = mission.body, torquers = mission.coils, switch = Switch(mission.rule)
  var changes = List<ModeChange>()
  step_length = timing.to_float(mission.step)

  // With no earlier reading to compare with, the first step sees no change in the field.
  var reading = satellite.attitude.to_body(mission.field.at(0.0))
  for step in 0..=mission.steps {
    // Each earlier step showed the switch one rate, and made one move.
    invariant identical(switch.rule, mission.rule) and switch.rates.size == step
    invariant move.calls.size == step

    // The satellite is where the last move left it, so the next move starts from there.
    invariant every move(moved, _, _, at) returned _ {
      if at == step - 1 { identical(moved, satellite) }
    }

    // The switch's rates, which become the outcome's, start with the one at release.
    invariant if step == 0 {
      identical(satellite, mission.body)
    } else {
      identical(switch.rates[0], mission.body.rate.length())
    }

    // Each move's rate follows, except the latest, which the switch is about to be shown.
    invariant every move(moved, _, _, at) returned _ {
      0 <= at < step
        and identical(
          moved.rate.length(),
          if at + 1 == step { satellite.rate.length() } else { switch.rates[at + 1] },
        )
    }

    // `changes` keeps up with the switch, so what Switch claims of its rates holds of them too.
    invariant are_at_steps(changes, switch_steps(switch.rates, mission.rule), mission.step)
    invariant (switch.mode is :pointing) == (changes.size % 2 == 1)
    invariant changes.count(change => change.to is :pointing) == switch.times_entered

    time = mission.step * step
    now = timing.to_float(time)
    previous_reading = reading
    reading = satellite.attitude.to_body(mission.field.at(now))
    field_rate = (reading - previous_reading) / step_length

    if switch.observe(satellite.rate.length()) {
      changes.push(ModeChange { time, to: switch.mode })
    }

    torquers.drive(control.wanted_moment(switch.mode, mission.gains, reading, field_rate))
    record(Sample { time, rate: satellite.rate, command: torquers.command })
    if step == mission.steps { break }

    move(edit satellite, mission, torquers.command, step)
  }

  Outcome {
    changes,
    hold_start: switch.hold_start(),
    rise: switch.rise,
    final_rate: satellite.rate.length(),
    final_pointing_error: space.angle_between(control.pointing_axis, reading),
    rates: switch.rates,
  }
}

// Takes the satellite from the start of a step to its end.
fn move(edit satellite: Body, mission: Mission, command: Vec3<F64>, step: Int) {
  claim if succeeds { Body.advance.calls.size == 1 and Body.advance returned true }
  claim before Body.advance(start, _, _, _, _) { identical(start, old satellite) }
  claim before Body.advance(_, moment, _, _, _) { identical(moment, command) }
  claim every Body.advance(moved, _, _, _, _) returned _ { identical(moved, satellite) }

  time = mission.step * step
  seconds = timing.to_float(mission.step)
  if not satellite.advance(command, mission.field, timing.to_float(time), seconds) {
    fail TooFast { time, release_number: mission.release_number }
  }
}

// It has every switch that its rates call for, at its step's time, and no others.
pub spec fn has_every_switch(outcome: Outcome, mission: Mission) -> Bool {
  are_at_steps(outcome.changes, switch_steps(outcome.rates, mission.rule), mission.step)
}

// Rates have a settling time if and only if they were held. It's the start of the first full hold.
pub spec fn is_first_settling(settled: Seconds?, rates: [F64], mission: Mission) -> Bool {
  time = settled
    else return every start in 0..rates.size { not is_held(rates, start, mission.rule) }
  start = time.units / mission.step.units
  time.units == start * mission.step.units
    and is_held(rates, start, mission.rule)
    and every earlier in 0..start { not is_held(rates, earlier, mission.rule) }
}

// It has the unfinished hold, or the rise while pointing, that its rates end with.
pub spec fn has_right_ending(outcome: Outcome, mission: Mission) -> Bool {
  is_hold_start(outcome.hold_start, outcome.rates, mission.rule)
    and is_rise(outcome.rise, outcome.rates, mission.rule)
}

// Pointing never starts until the rate has been below the threshold for the whole hold.
spec fn points_only_after_hold(outcome: Outcome, mission: Mission) -> Bool {
  every change in outcome.changes {
    start = change.time.units / mission.step.units - mission.rule.hold_steps
    if change.to is :pointing { is_held(outcome.rates, start, mission.rule) }
  }
}

// Pointing never ends unless the rate is over the threshold, so a new start is a new crossing.
spec fn damps_only_over_threshold(outcome: Outcome, mission: Mission) -> Bool {
  every change in outcome.changes {
    step = change.time.units / mission.step.units
    0 <= step < outcome.rates.size
      and if change.to is :damping { outcome.rates[step] > mission.rule.settle_below }
  }
}

// There's at most one switch to pointing for each crossing of the threshold.
spec fn points_once_per_crossing(outcome: Outcome, mission: Mission) -> Bool {
  outcome.changes.count(change => change.to is :pointing)
    <= crossings(outcome.rates, mission.rule.settle_below)
}

// Whether there's one change at each of these steps, first to pointing and then back and forth.
spec fn are_at_steps(changes: [ModeChange], steps: [Int], step: Seconds) -> Bool {
  changes.size == steps.size and every i, change in changes {
    change.time.units == steps[i] * step.units and (change.to is :pointing) == (i % 2 == 0)
  }
}
