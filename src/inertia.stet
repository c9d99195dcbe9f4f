// A satellite's inertia tensor, in kg·m², once it's known that a real body could have it.
import vectors { vec3 }
import extra/space { Mat3 }

pub type Inertia { pub readonly tensor: Mat3<F64>, pub readonly inverse: Mat3<F64> }

// Returns none if no real body has this tensor, which has to be symmetric.
pub fn Inertia.of(tensor: Mat3<F64>) -> Inertia? {
  if not is_positive_definite(tensor) { return none }
  inverse = try tensor.inverse()

  // No principal moment is more than the other two together. A flat plate is right at that limit,
  // so leave room for figures that were rounded. The room is a share of the smallest moment, which
  // keeps the rate from turning faster than the body does, as turn.stet assumes.
  half_trace = (tensor.x.x + tensor.y.y + tensor.z.z) / 2.0
  room = 0.01 / norm(inverse)
  if not is_positive_definite(Mat3.identity<F64>() * (half_trace + room) - tensor) { return none }
  Inertia { tensor, inverse }
}

// The Frobenius norm, which is at least the most that the matrix stretches any vector.
pub fn norm(m: Mat3<F64>) -> F64 { vec3(m.x.length(), m.y.length(), m.z.length()).length() }

fn is_positive_definite(m: Mat3<F64>) -> Bool {
  m.x.x > 0.0 and m.x.x * m.y.y > m.x.y * m.y.x and m.determinant() > 0.0
}
