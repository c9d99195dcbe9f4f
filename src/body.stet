// The motion of a rigid satellite whose only torque comes from its coils. All units are SI.
import vectors { Vec3, Vec4 }
import ./attitude { Attitude }
import ./drift { Conserved, without_drift }
import ./inertia { Inertia }
import ./orbit { Field }
import ./turn

// What the integrator combines. Here the attitude may be off unit length. `added` is the coils'
// doing, since the step began.
data State { rate: Vec3<F64>, attitude: Vec4<F64>, added: Conserved }
State is vector

// Euler's equations, and the quaternion's kinematics. `field` is in inertial axes.
fn State.slope(self, inertia: Inertia, moment: Vec3<F64>, field: Vec3<F64>) -> State {
  torque = moment.cross(Attitude.renormalized(@attitude).to_body(field))
  spin = attitude.quaternion(Vec4.of(@rate, 0.0))
  momentum = inertia.tensor.apply(@rate)
  State {
    rate: inertia.inverse.apply(torque - @rate.cross(momentum)),
    attitude: attitude.vector(attitude.quaternion(@attitude).times(spin)) / 2.0,
    added: Conserved { energy: torque.dot(@rate), momentum: torque.dot(momentum) },
  }
}

pub type BodyAxis = x | y | z

// `rate` is in body axes.
pub data Body { inertia: Inertia, rate: Vec3<F64>, attitude: Attitude }

// Moves the body on from `time` by `seconds`, while its coils hold the magnetic moment `moment`.
// Returns false, without moving it, if it could turn over 180° against the field in that time.
pub fn Body.advance(edit self, moment: Vec3<F64>, field: Field, time: F64, seconds: F64) -> Bool {
  substeps = turn.substeps(@inertia, @rate, moment, field, seconds) else return false
  length = seconds / F64(substeps)
  for i in 0..substeps { @runge_kutta(moment, field, time + F64(i) * length, length) }
  true
}

fn Body.runge_kutta(edit self, moment: Vec3<F64>, field: Field, time: F64, seconds: F64) {
  half = seconds / 2.0
  halfway_field = field.at(time + half)
  added = Conserved { energy: 0.0, momentum: 0.0 }
  start = State { rate: @rate, attitude: @attitude.parts(), added }
  k1 = start.slope(@inertia, moment, field.at(time))
  k2 = (start + k1 * half).slope(@inertia, moment, halfway_field)
  k3 = (start + k2 * half).slope(@inertia, moment, halfway_field)
  k4 = (start + k3 * seconds).slope(@inertia, moment, field.at(time + seconds))
  end = start + (k1 + (k2 + k3) * 2.0 + k4) * (seconds / 6.0)

  @rate = without_drift(@inertia, @rate, end.rate, end.added, seconds)
  @attitude = Attitude.renormalized(end.attitude)
}
