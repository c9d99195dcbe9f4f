test "each coil stops at its own saturation" {
  var coils = Coils.off(vec3(0.2, 0.1, 0.0))
  coils.drive(vec3(0.15, -0.15, 0.15))
  expect coils.command == vec3(0.15, -0.1, 0.0)

  coils.drive(vec3(F64.infinity(), 0.1, -1.0))
  expect coils.command == vec3(0.2, 0.1, 0.0)
}
