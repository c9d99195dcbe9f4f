import ./body { diagonal, lopsided }

test "only the inertia of a real body is accepted" {
  expect Inertia.of(lopsided) is not none
  expect Inertia.of(diagonal(0.00333, 0.00333, 0.00667)) is not none  // A flat plate, rounded.
  expect Inertia.of(diagonal(0.0033, 0.0033, 0.0067)) is none  // The same, with too few figures.
  expect Inertia.of(diagonal(1.0, 1.0, 2.1)) is none
  expect Inertia.of(diagonal(1.0, 1.0, 0.0)) is none
  expect Inertia.of(diagonal(-1.0, -1.0, -1.0)) is none

  // The principal moments are 0.4, 1 and 1.6, which the diagonal doesn't show.
  skewed = Mat3 { x: vec3(1.0, 0.6, 0.0), y: vec3(0.6, 1.0, 0.0), z: vec3(0.0, 0.0, 1.0) }
  expect Inertia.of(skewed) is none
}

test "rounded figures get room of about 2% of the smallest moment" {
  expect Inertia.of(diagonal(1.0, 1.00019, 0.000187)) is not none
  expect Inertia.of(diagonal(1.0, 1.00019, 0.000186)) is none
}

test "a thin rod's long moments can't differ by more than its short one" {
  expect Inertia.of(diagonal(1.0, 1.0, 1e-6)) is not none
  expect Inertia.of(diagonal(1.0, 1.005, 1e-6)) is none
}
