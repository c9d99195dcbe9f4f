test "each coil stops at its own saturation" {
  var coils = Coils.off(vec3(0.2, 0.1, 0.0), vec3(0.0, 0.0, 0.0))
  coils.drive(vec3(0.15, -0.15, 0.15))
  expect coils.command == vec3(0.15, -0.1, 0.0)

  coils.drive(vec3(F64.infinity(), 0.1, -1.0))
  expect coils.command == vec3(0.2, 0.1, 0.0)
}

// Returns what one coil gives, after checking that it gives the opposite in reverse.
fn given(wanted: F64, saturation: F64, resolution: F64) -> F64 {
  var coils = Coils.off(vec3(saturation, saturation, 0.0), vec3(resolution, resolution, 0.0))
  coils.drive(vec3(wanted, -wanted, 0.0))
  expect coils.command.y == -coils.command.x
  coils.command.x
}

test "a command is rounded to the nearest multiple of the resolution" {
  expect given(0.034, 0.2, 0.01) == 0.03
  expect given(-0.036, 0.2, 0.01) == -0.04
  expect given(0.004, 0.2, 0.01) == 0.0
}

test "each coil has its own resolution, and one of 0 isn't rounded" {
  var coils = Coils.off(vec3(1.0, 1.0, 1.0), vec3(0.25, 0.0, 0.5))
  coils.drive(vec3(0.3, 0.3, 0.3))
  expect coils.command == vec3(0.25, 0.3, 0.5)
}

test "halfway goes away from zero, even where a float isn't quite halfway" {
  expect given(0.125, 1.0, 0.25) == 0.25 and given(0.625, 1.0, 0.25) == 0.75
  expect given(0.15, 1.0, 0.1) == 0.2
  expect given(0.149_999_999_999_999, 1.0, 0.1) == 0.1
}

test "what's rounded off isn't carried to the next step" {
  var coils = Coils.off(vec3(0.2, 0.2, 0.2), vec3(0.01, 0.01, 0.01))
  for _ in 0..5 {
    coils.drive(vec3(0.004, 0.034, -0.036))
    expect coils.command == vec3(0.0, 0.03, -0.04)
  }
}

test "a coil stops at the last multiple within its saturation" {
  wanted = each(0.199, 0.2, 5.0, F64.infinity())
  expect given(wanted, 0.2, 0.03) == 0.18
  expect given(wanted, 0.15, 0.1) == 0.1
  expect given(wanted, 0.149_999_999_999_999, 0.05) == 0.1
}

test "a saturation that's a multiple is reached, even where a float isn't quite one" {
  expect given(1.0, 0.15, 0.05) == 0.15 and given(1.0, 0.3, 0.1) == 0.3
  expect given(1.0, 0.2, 0.2) == 0.2
  expect given(1.0, 0.2, 0.2 / F64(each(1..=255))).is_near(0.2, 1e-16)
}

test "a coil that's dead, or has no level within its saturation, stays off" {
  expect given(1.0, 0.0, 0.01) == 0.0
  expect given(1.0, 0.2, each(0.21, 0.4, 1e12)) == 0.0
}

test "the finest resolution works up to the largest saturation" {
  expect given(1.4e-12, 1e12, 1e-12) == 1e-12
  expect given(1000.0, 1e12, 1e-12) == 1000.0
  expect given(1e30, 1e12, 1e-12) == 1e12
}

type Figure = Int where 0 <= it <= 300
type Gap = Int where 1 <= it <= 40
type Exponent = Int where -12 <= it <= 9

test "decimal figures are rounded as whole numbers would be" (
  saturation: Figure,
  resolution: Gap,
  exponent: Exponent,
) {
  for wanted in 0..=saturation + resolution {
    var nearest = 0
    for level in 0..=saturation by resolution {
      if (level - wanted).abs() <= (nearest - wanted).abs() { nearest = level }
    }

    limit = F64.from_decimal(saturation, exponent)
    expected = F64.from_decimal(nearest, exponent)
    moment =
      given(F64.from_decimal(wanted, exponent), limit, F64.from_decimal(resolution, exponent))
    expect moment <= limit and moment.is_near(expected, expected * 1e-15)
  }
}
