// The moment that the controller asks of the coils in each mode, from its magnetometer alone.
import vectors { Vec3, vec3 }

pub type Mode = damping | pointing

// The body axis that pointing mode turns along the field.
pub const pointing_axis = vec3(0.0, 0.0, 1.0)

pub data Gains {
  damping: F64,   // A·m² for each T/s of change in the field.
  pointing: F64,  // A·m² when the pointing axis is at right angles to the field.
}

// `field` is in body axes, and `field_rate` is how fast it's changing in those axes.
pub fn wanted_moment(
  mode: Mode,
  gains: Gains,
  field: Vec3<F64>,
  field_rate: Vec3<F64>,
) -> Vec3<F64> {
  damping = field_rate * -gains.damping  // The B-dot law.
  match mode {
    :damping => damping
    :pointing => damping + across(field, pointing_axis) * gains.pointing
  }
}

// Returns the part of `v` that's at right angles to the field. The rest would make no torque.
fn across(field: Vec3<F64>, v: Vec3<F64>) -> Vec3<F64> {
  along = field.normalize_or_zero()
  v - along * v.dot(along)
}
