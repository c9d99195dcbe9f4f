import vectors { vec3 }
import ./body { diagonal, lopsided, released }

const nothing_added = Conserved { energy: 0.0, momentum: 0.0 }

test "a spin about a principal axis gets its energy back, with no wobble to correct" {
  body = released(diagonal(0.04, 0.03, 0.02), vec3(0.0, 0.0, 1.0))
  restored = without_drift(body.inertia, body.rate, body.rate * (1.0 - 1e-10), nothing_added, 0.04)
  expect (restored - body.rate).length() < 1e-15
}

test "a difference that's too large to be drift is left alone" {
  body = released(lopsided, vec3(0.6, -0.5, 0.7))
  after = body.rate * (1.0 - 1e-6)
  expect without_drift(body.inertia, body.rate, after, nothing_added, 0.04) == after
}
