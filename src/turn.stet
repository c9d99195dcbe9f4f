// Bounds how far a step could turn the body against the field. That decides whether the step is
// taken, and in how many substeps. All units are SI.
import math { pi }
import vectors { Vec3, vec2 }
import ./inertia { Inertia, norm }
import ./orbit { Field }

// The radians that the body may turn in one Runge-Kutta step.
const max_substep_turn = 0.05

// Returns how many Runge-Kutta steps this step needs, or none if it's too long to take.
pub fn substeps(
  inertia: Inertia,
  rate: Vec3<F64>,
  moment: Vec3<F64>,
  field: Field,
  seconds: F64,
) -> Int? {
  // The rough bound is too loose to refuse a step, so the exact one has the last word. But the
  // turn also sets the substeps, and using the exact bound throughout would change the last
  // digits of old runs.
  strength = field.max_strength()
  turn = allowed_turn(rate, rough_acceleration_bound(inertia, moment, strength), field, seconds)
    else allowed_turn(rate, exact_acceleration_bound(inertia, moment, strength), field, seconds)
    else return none

  1 + ((turn / max_substep_turn).to_int() else panic("the turn is a number"))
}

// Returns how far the body could turn, if its coils give it up to this acceleration, or none if
// that's over half a turn. Readings that far apart don't even show which way it's turning.
fn allowed_turn(rate: Vec3<F64>, acceleration: F64, field: Field, seconds: F64) -> F64? {
  turn = (rate.length() + acceleration * seconds + field.max_turn_rate()) * seconds
  if turn > pi { none } else { turn }
}

// Returns a quick bound on the angular acceleration, which supposes that the torque could be in any
// direction. So it has even a coil along a boom spin it about its thin axis.
fn rough_acceleration_bound(inertia: Inertia, moment: Vec3<F64>, strength: F64) -> F64 {
  moment.length() * strength * norm(inertia.inverse)
}

// Returns the most angular acceleration that a field of this strength, pointing any way, could give
// a body with this magnetic moment.
fn exact_acceleration_bound(inertia: Inertia, moment: Vec3<F64>, strength: F64) -> F64 {
  // The strongest torques make a circle at right angles to the moment, so their accelerations make
  // an ellipse. Two that are a quarter turn apart on the circle give its longest radius.
  across = moment.unit_perpendicular() else return 0.0
  a = inertia.inverse.apply(across * moment.length())
  b = inertia.inverse.apply(across.cross(moment))
  mean = (a.length_squared() + b.length_squared()) / 2.0
  swing = vec2((a.length_squared() - b.length_squared()) / 2.0, a.dot(b)).length()
  (mean + swing).sqrt() * strength
}
