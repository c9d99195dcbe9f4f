// The motion of a rigid satellite whose only torque comes from its coils. All units are SI.
import math { pi }
import vectors { Vec3, Vec4, vec3 }
import extra/space { Mat3 }
import ./attitude { Attitude }
import ./orbit { Field }

// Runge-Kutta steps lose energy, which would look like damping. At this many radians each, a
// million of them lose about a ten-thousandth.
const max_substep_turn = 0.05

pub type Inertia { tensor: Mat3<F64>, inverse: Mat3<F64> }

// Returns none if no real body has this tensor, which has to be symmetric.
pub fn Inertia.of(tensor: Mat3<F64>) -> Inertia? {
  if not is_positive_definite(tensor) { return none }
  inverse = try tensor.inverse()

  // No principal moment is more than the other two together. A flat plate is right at that limit,
  // so leave room for figures that were rounded. The room is a share of the smallest moment, which
  // keeps the rate from turning faster than the body does, as `advance` assumes.
  half_trace = (tensor.x.x + tensor.y.y + tensor.z.z) / 2.0
  room = 0.01 / norm(inverse)
  if not is_positive_definite(Mat3.identity<F64>() * (half_trace + room) - tensor) { return none }
  Inertia { tensor, inverse }
}

// The Frobenius norm, which is at least the most that the matrix stretches any vector.
fn norm(m: Mat3<F64>) -> F64 { vec3(m.x.length(), m.y.length(), m.z.length()).length() }

fn is_positive_definite(m: Mat3<F64>) -> Bool {
  m.x.x > 0.0 and m.x.x * m.y.y > m.x.y * m.y.x and m.determinant() > 0.0
}

// Returns a bound on the angular acceleration from a torque of this size, in any direction.
fn Inertia.max_acceleration(self, torque: F64) -> F64 { torque * norm(@inverse) }

// What the integrator combines. Here the attitude may be off unit length.
data State { rate: Vec3<F64>, attitude: Vec4<F64> }
State is vector

// Euler's equations, and the quaternion's kinematics. `field` is in inertial axes.
fn State.slope(self, inertia: Inertia, moment: Vec3<F64>, field: Vec3<F64>) -> State {
  torque = moment.cross(Attitude.renormalized(@attitude).to_body(field))
  spin = attitude.quaternion(Vec4.of(@rate, 0.0))
  State {
    rate: inertia.inverse.apply(torque - @rate.cross(inertia.tensor.apply(@rate))),
    attitude: attitude.vector(attitude.quaternion(@attitude).times(spin)) / 2.0,
  }
}

// `rate` is in body axes.
pub data Body { inertia: Inertia, rate: Vec3<F64>, attitude: Attitude }

// The satellite could turn over half a turn against the field in one step. Readings that far apart
// don't even show which way it's turning.
pub data StepTooLong {}

// Moves the body on from `time` by `seconds`, while its coils hold the magnetic moment `moment`.
pub fn Body.advance(edit self, moment: Vec3<F64>, field: Field, time: F64, seconds: F64) {
  acceleration = @inertia.max_acceleration(moment.length() * field.max_strength())
  turn = (@rate.length() + acceleration * seconds + field.max_turn_rate()) * seconds
  if turn > pi { fail StepTooLong {} }

  substeps = 1 + ((turn / max_substep_turn).to_int() else panic("the turn is a number"))
  length = seconds / F64(substeps)
  for i in 0..substeps { @runge_kutta(moment, field, time + F64(i) * length, length) }
}

fn Body.runge_kutta(edit self, moment: Vec3<F64>, field: Field, time: F64, seconds: F64) {
  half = seconds / 2.0
  halfway_field = field.at(time + half)
  start = State { rate: @rate, attitude: @attitude.parts() }
  k1 = start.slope(@inertia, moment, field.at(time))
  k2 = (start + k1 * half).slope(@inertia, moment, halfway_field)
  k3 = (start + k2 * half).slope(@inertia, moment, halfway_field)
  k4 = (start + k3 * seconds).slope(@inertia, moment, field.at(time + seconds))
  end = start + (k1 + (k2 + k3) * 2.0 + k4) * (seconds / 6.0)

  @rate = end.rate
  @attitude = Attitude.renormalized(end.attitude)
}
