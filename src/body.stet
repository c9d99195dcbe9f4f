// The motion of a rigid satellite whose only torque comes from its coils. All units are SI.
import math { pi }
import vectors { Vec3, Vec4, vec2 }
import ./attitude { Attitude }
import ./drift { Conserved, without_drift }
import ./inertia { Inertia, norm }
import ./orbit { Field }

// The radians that the body may turn in one Runge-Kutta step.
const max_substep_turn = 0.05

// Returns a bound on the angular acceleration from a torque of this size, in any direction.
fn acceleration_bound(inertia: Inertia, torque: F64) -> F64 { torque * norm(inertia.inverse) }

// Returns the most angular acceleration that a field of this strength, pointing any way, could give
// a body with this magnetic moment.
fn max_acceleration(inertia: Inertia, moment: Vec3<F64>, strength: F64) -> F64 {
  // The strongest torques make a circle at right angles to the moment, so their accelerations make
  // an ellipse. Two that are a quarter turn apart on the circle give its longest radius.
  across = moment.unit_perpendicular() else return 0.0
  a = inertia.inverse.apply(across * moment.length())
  b = inertia.inverse.apply(across.cross(moment))
  mean = (a.length_squared() + b.length_squared()) / 2.0
  swing = vec2((a.length_squared() - b.length_squared()) / 2.0, a.dot(b)).length()
  (mean + swing).sqrt() * strength
}

// What the integrator combines. Here the attitude may be off unit length. `added` is the coils'
// doing, since the step began.
data State { rate: Vec3<F64>, attitude: Vec4<F64>, added: Conserved }
State is vector

// Euler's equations, and the quaternion's kinematics. `field` is in inertial axes.
fn State.slope(self, inertia: Inertia, moment: Vec3<F64>, field: Vec3<F64>) -> State {
  torque = moment.cross(Attitude.renormalized(@attitude).to_body(field))
  spin = attitude.quaternion(Vec4.of(@rate, 0.0))
  momentum = inertia.tensor.apply(@rate)
  State {
    rate: inertia.inverse.apply(torque - @rate.cross(momentum)),
    attitude: attitude.vector(attitude.quaternion(@attitude).times(spin)) / 2.0,
    added: Conserved { energy: torque.dot(@rate), momentum: torque.dot(momentum) },
  }
}

pub type BodyAxis = x | y | z

// `rate` is in body axes.
pub data Body { inertia: Inertia, rate: Vec3<F64>, attitude: Attitude }

// Moves the body on from `time` by `seconds`, while its coils hold the magnetic moment `moment`.
// Returns false, without moving it, if it could turn over half a turn against the field. Readings
// that far apart don't even show which way it's turning.
pub fn Body.advance(edit self, moment: Vec3<F64>, field: Field, time: F64, seconds: F64) -> Bool {
  // The quick bound does for most steps. It's too loose to refuse one, since it supposes that even
  // a coil along a boom could spin it about its thin axis.
  strength = field.max_strength()
  var turn = @max_turn(acceleration_bound(@inertia, moment.length() * strength), field, seconds)
  if turn > pi {
    turn = @max_turn(max_acceleration(@inertia, moment, strength), field, seconds)
  }

  if turn > pi { return false }

  substeps = 1 + ((turn / max_substep_turn).to_int() else panic("the turn is a number"))
  length = seconds / F64(substeps)
  for i in 0..substeps { @runge_kutta(moment, field, time + F64(i) * length, length) }
  true
}

// How far the body could turn against the field, if its coils give it up to this acceleration.
fn Body.max_turn(self, acceleration: F64, field: Field, seconds: F64) -> F64 {
  (@rate.length() + acceleration * seconds + field.max_turn_rate()) * seconds
}

fn Body.runge_kutta(edit self, moment: Vec3<F64>, field: Field, time: F64, seconds: F64) {
  half = seconds / 2.0
  halfway_field = field.at(time + half)
  added = Conserved { energy: 0.0, momentum: 0.0 }
  start = State { rate: @rate, attitude: @attitude.parts(), added }
  k1 = start.slope(@inertia, moment, field.at(time))
  k2 = (start + k1 * half).slope(@inertia, moment, halfway_field)
  k3 = (start + k2 * half).slope(@inertia, moment, halfway_field)
  k4 = (start + k3 * seconds).slope(@inertia, moment, field.at(time + seconds))
  end = start + (k1 + (k2 + k3) * 2.0 + k4) * (seconds / 6.0)

  @rate = without_drift(@inertia, @rate, end.rate, end.added, seconds)
  @attitude = Attitude.renormalized(end.attitude)
}
