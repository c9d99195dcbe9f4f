// Takes integration error out of a step, so that only the coils slow the satellite.
import vectors { Vec3 }
import ./inertia { Inertia }

// A step that turns the body by less than this loses less to drift than it does to rounding.
const min_drifting_turn = 0.003

// In a spin about a principal axis, the energy and the momentum rise in the same direction. Those
// directions count as the same unless the square of the sine between them is over this.
const min_sine_squared = 1e-10

// What only a torque can change: the energy, and half the square of the angular momentum.
pub data Conserved { energy: F64, momentum: F64 }
pub Conserved is vector

// Runge-Kutta steps slowly wear a wobble down, which would look like damping. This returns the
// rate that's nearest to `after`, of those that differ from `before` by just what the coils added.
pub fn without_drift(
  inertia: Inertia,
  before: Vec3<F64>,
  after: Vec3<F64>,
  added: Conserved,
  seconds: F64,
) -> Vec3<F64> {
  turn_squared = after.length_squared() * seconds * seconds
  if turn_squared < min_drifting_turn * min_drifting_turn { return after }

  change = inertia.tensor.apply(after - before)
  lost = added - Conserved {
    energy: change.dot(after + before) / 2.0,
    momentum: change.dot(inertia.tensor.apply(after + before)) / 2.0,
  }

  // Restore the energy, and then the momentum, in a direction that leaves the energy alone. There's
  // no such direction in a spin about a principal axis, but then there's no wobble either.
  energy_slope = inertia.tensor.apply(after)
  momentum_slope = inertia.tensor.apply(energy_slope)
  uphill = energy_slope / energy_slope.length_squared()
  across = momentum_slope - uphill * momentum_slope.dot(energy_slope)
  var correction = uphill * lost.energy
  if across.length_squared() > momentum_slope.length_squared() * min_sine_squared {
    correction += across
      * ((lost.momentum - correction.dot(momentum_slope)) / across.length_squared())
  }

  // Drift is well under the sixth power of the turn. A larger correction is magnified rounding.
  is_drift = correction.length_squared() <= after.length_squared() * turn_squared.powi(6)
  if is_drift { after + correction } else { after }
}
