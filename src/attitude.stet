// The satellite's orientation, as a quaternion that can't drift from unit length.
import vectors { Vec3, Vec4, vec4 }
import extra/space { Quat }

// The rotation that takes body axes to inertial axes.
pub type Attitude { pub readonly rotation: Quat<F64> }
  claim has_unit_length(@rotation.parts)

// A length is nearer to one than its square is, so this bounds the length by 1e-12 too.
spec fn has_unit_length(q: [F64; 4]) -> Bool {
  (q[0] * q[0] + q[1] * q[1] + q[2] * q[2] + q[3] * q[3] - 1.0).abs() <= 1e-12
}

// Scales a quaternion back to unit length. It has to be roughly there already: one that isn't comes
// from an integration that went wrong, which rescaling would only hide.
pub fn Attitude.renormalized(parts: Vec4<F64>) -> Attitude {
  require parts.x.abs() <= 2.0, parts.y.abs() <= 2.0, parts.z.abs() <= 2.0, parts.w.abs() <= 2.0
  require 0.5 <= parts.length_squared() <= 2.0

  rotation = quaternion(parts).normalize() else panic("a length near one can be normalized")
  Attitude { rotation }
}

// Turns the body about its z axis by `yaw`, its new y axis by `pitch`, and its new x axis by
// `roll`.
pub fn Attitude.from_angles(roll: F64, pitch: F64, yaw: F64) -> Attitude {
  Attitude.renormalized(vector(Quat.from_euler(:zyx, yaw, pitch, roll)))
}

pub fn Attitude.parts(self) -> Vec4<F64> { vector(@rotation) }

pub fn Attitude.to_body(self, inertial: Vec3<F64>) -> Vec3<F64> {
  @rotation.inverse().rotate(inertial)
}

// The integrator adds and scales attitudes, which only a vector can do. These two convert.
pub fn quaternion(v: Vec4<F64>) -> Quat<F64> { Quat { parts: [v.x, v.y, v.z, v.w] } }

pub fn vector(q: Quat<F64>) -> Vec4<F64> { vec4(q.parts[0], q.parts[1], q.parts[2], q.parts[3]) }
