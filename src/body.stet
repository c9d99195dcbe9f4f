// The motion of a rigid satellite whose only torque comes from its coils. All units are SI.
import math { pi }
import vectors { Vec3, Vec4, vec2, vec3 }
import extra/space { Mat3 }
import ./attitude { Attitude }
import ./orbit { Field }

// The radians that the body may turn in one Runge-Kutta step.
const max_substep_turn = 0.05

// A step that turns the body by less than this loses less to drift than it does to rounding.
const min_drifting_turn = 0.003

pub type Inertia { tensor: Mat3<F64>, inverse: Mat3<F64> }

// Returns none if no real body has this tensor, which has to be symmetric.
pub fn Inertia.of(tensor: Mat3<F64>) -> Inertia? {
  if not is_positive_definite(tensor) { return none }
  inverse = try tensor.inverse()

  // No principal moment is more than the other two together. A flat plate is right at that limit,
  // so leave room for figures that were rounded. The room is a share of the smallest moment, which
  // keeps the rate from turning faster than the body does, as `advance` assumes.
  half_trace = (tensor.x.x + tensor.y.y + tensor.z.z) / 2.0
  room = 0.01 / norm(inverse)
  if not is_positive_definite(Mat3.identity<F64>() * (half_trace + room) - tensor) { return none }
  Inertia { tensor, inverse }
}

// The Frobenius norm, which is at least the most that the matrix stretches any vector.
fn norm(m: Mat3<F64>) -> F64 { vec3(m.x.length(), m.y.length(), m.z.length()).length() }

fn is_positive_definite(m: Mat3<F64>) -> Bool {
  m.x.x > 0.0 and m.x.x * m.y.y > m.x.y * m.y.x and m.determinant() > 0.0
}

// Returns a bound on the angular acceleration from a torque of this size, in any direction.
fn Inertia.acceleration_bound(self, torque: F64) -> F64 { torque * norm(@inverse) }

// Returns the most angular acceleration that a field of this strength, pointing any way, could give
// a body with this magnetic moment.
fn Inertia.max_acceleration(self, moment: Vec3<F64>, strength: F64) -> F64 {
  // The strongest torques make a circle at right angles to the moment, so their accelerations make
  // an ellipse. Two that are a quarter turn apart on the circle give its longest radius.
  across = moment.unit_perpendicular() else return 0.0
  a = @inverse.apply(across * moment.length())
  b = @inverse.apply(across.cross(moment))
  mean = (a.length_squared() + b.length_squared()) / 2.0
  swing = vec2((a.length_squared() - b.length_squared()) / 2.0, a.dot(b)).length()
  (mean + swing).sqrt() * strength
}

// What only a torque can change: the energy, and half the square of the angular momentum.
data Conserved { energy: F64, momentum: F64 }
Conserved is vector

// Runge-Kutta steps slowly wear a wobble down, which would look like damping. This returns the
// rate that's nearest to `after`, of those that differ from `before` by just what the coils added.
fn Inertia.without_drift(
  self,
  before: Vec3<F64>,
  after: Vec3<F64>,
  added: Conserved,
  seconds: F64,
) -> Vec3<F64> {
  turn_squared = after.length_squared() * seconds * seconds
  if turn_squared < min_drifting_turn * min_drifting_turn { return after }

  change = @tensor.apply(after - before)
  lost = added - Conserved {
    energy: change.dot(after + before) / 2.0,
    momentum: change.dot(@tensor.apply(after + before)) / 2.0,
  }

  // Restore the energy, and then the momentum, in a direction that leaves the energy alone. There's
  // no such direction in a spin about a principal axis, but then there's no wobble either.
  energy_slope = @tensor.apply(after)
  momentum_slope = @tensor.apply(energy_slope)
  uphill = energy_slope / energy_slope.length_squared()
  across = momentum_slope - uphill * momentum_slope.dot(energy_slope)
  var correction = uphill * lost.energy
  if across.length_squared() > momentum_slope.length_squared() * 1e-10 {
    correction += across
      * ((lost.momentum - correction.dot(momentum_slope)) / across.length_squared())
  }

  // Drift is well under the sixth power of the turn. A larger correction is magnified rounding.
  is_drift = correction.length_squared() <= after.length_squared() * turn_squared.powi(6)
  if is_drift { after + correction } else { after }
}

// What the integrator combines. Here the attitude may be off unit length. `added` is the coils'
// doing, since the step began.
data State { rate: Vec3<F64>, attitude: Vec4<F64>, added: Conserved }
State is vector

// Euler's equations, and the quaternion's kinematics. `field` is in inertial axes.
fn State.slope(self, inertia: Inertia, moment: Vec3<F64>, field: Vec3<F64>) -> State {
  torque = moment.cross(Attitude.renormalized(@attitude).to_body(field))
  spin = attitude.quaternion(Vec4.of(@rate, 0.0))
  momentum = inertia.tensor.apply(@rate)
  State {
    rate: inertia.inverse.apply(torque - @rate.cross(momentum)),
    attitude: attitude.vector(attitude.quaternion(@attitude).times(spin)) / 2.0,
    added: Conserved { energy: torque.dot(@rate), momentum: torque.dot(momentum) },
  }
}

pub type BodyAxis = x | y | z

// `rate` is in body axes.
pub data Body { inertia: Inertia, rate: Vec3<F64>, attitude: Attitude }

// Moves the body on from `time` by `seconds`, while its coils hold the magnetic moment `moment`.
// Returns false, without moving it, if it could turn over half a turn against the field. Readings
// that far apart don't even show which way it's turning.
pub fn Body.advance(edit self, moment: Vec3<F64>, field: Field, time: F64, seconds: F64) -> Bool {
  // The quick bound does for most steps. It's too loose to refuse one, since it supposes that even
  // a coil along a boom could spin it about its thin axis.
  strength = field.max_strength()
  var turn = @max_turn(@inertia.acceleration_bound(moment.length() * strength), field, seconds)
  if turn > pi {
    turn = @max_turn(@inertia.max_acceleration(moment, strength), field, seconds)
  }

  if turn > pi { return false }

  substeps = 1 + ((turn / max_substep_turn).to_int() else panic("the turn is a number"))
  length = seconds / F64(substeps)
  for i in 0..substeps { @runge_kutta(moment, field, time + F64(i) * length, length) }
  true
}

// How far the body could turn against the field, if its coils give it up to this acceleration.
fn Body.max_turn(self, acceleration: F64, field: Field, seconds: F64) -> F64 {
  (@rate.length() + acceleration * seconds + field.max_turn_rate()) * seconds
}

fn Body.runge_kutta(edit self, moment: Vec3<F64>, field: Field, time: F64, seconds: F64) {
  half = seconds / 2.0
  halfway_field = field.at(time + half)
  added = Conserved { energy: 0.0, momentum: 0.0 }
  start = State { rate: @rate, attitude: @attitude.parts(), added }
  k1 = start.slope(@inertia, moment, field.at(time))
  k2 = (start + k1 * half).slope(@inertia, moment, halfway_field)
  k3 = (start + k2 * half).slope(@inertia, moment, halfway_field)
  k4 = (start + k3 * seconds).slope(@inertia, moment, field.at(time + seconds))
  end = start + (k1 + (k2 + k3) * 2.0 + k4) * (seconds / 6.0)

  @rate = @inertia.without_drift(@rate, end.rate, end.added, seconds)
  @attitude = Attitude.renormalized(end.attitude)
}
