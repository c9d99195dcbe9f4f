// Closes the loop. In each step the controller reads the field, picks its mode and sets the coils,
// which then hold that command while the body moves.
import vectors { Vec3 }
import extra/space
import ./body { Body }
import ./coils
import ./control { Mode }
import ./mission { Mission }
import ./switching { Switch }
import ./timing { Seconds }

// The state at the start of a step. `rate` is in radians a second.
pub data Sample { time: Seconds, rate: Vec3<F64>, command: Vec3<F64> }

pub data ModeChange { time: Seconds, to: Mode }

pub data Outcome {
  changes: List<ModeChange>,
  final_rate: F64,
  final_pointing_error: F64,  // The angle between the pointing axis and the field.
}

// The step that starts at this time is too long for the spin that the satellite could reach in it.
pub data TooFast { time: Seconds }

// Passes every sample to `record`, from the release to the end of the last step.
pub fn run(mission: Mission, record: fn(Sample)) -> Outcome {
  claim before Body.advance(_, moment, _, _, _) {
    coils.is_within(moment, mission.coils.saturation)
  }

  var satellite = mission.body, torquers = mission.coils, switch = Switch(mission.rule)
  var changes = List<ModeChange>()
  step_length = timing.to_float(mission.step)

  // With no earlier reading to compare with, the first step sees no change in the field.
  var reading = satellite.attitude.to_body(mission.field.at(0.0))
  for step in 0..=mission.steps {
    time = mission.step * step
    now = timing.to_float(time)
    previous_reading = reading
    reading = satellite.attitude.to_body(mission.field.at(now))
    field_rate = (reading - previous_reading) / step_length

    if switch.observe(satellite.rate.length()) {
      changes.push(ModeChange { time, to: switch.mode })
    }

    torquers.drive(control.wanted_moment(switch.mode, mission.gains, reading, field_rate))
    record(Sample { time, rate: satellite.rate, command: torquers.command })
    if step == mission.steps { break }

    satellite.advance(torquers.command, mission.field, now, step_length) catch body.StepTooLong(_) {
      fail TooFast { time }
    }
  }

  Outcome {
    changes,
    final_rate: satellite.rate.length(),
    final_pointing_error: space.angle_between(control.pointing_axis, reading),
  }
}
