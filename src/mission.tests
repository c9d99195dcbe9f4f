import math { pi }
import ./model { Entries }
import ./samples { Entry, cubesat }

fn is_near(a: F64, b: F64) -> Bool { (a - b).abs() <= b.abs() * 1e-12 }

fn refusal(entry: Entry, value: Str) -> Text { verdict(cubesat([(entry, value)])) }

fn verdict(source: Str) -> Text {
  _ = parse(source) catch e {
    return match e {
      json.Error(error) => "{error}"
      Problem(:unreal_inertia) => "unreal_inertia"
      Problem(:idle_coil(axis)) => "idle {axis.name}"
      Problem(:thresholds_reversed) => "thresholds_reversed"
    }
  }

  "accepted"
}

test "the example is converted to SI units and whole steps" {
  mission = parse(cubesat())
  expect (mission.body.rate - vec3(6.0, -4.0, 7.0) * (pi / 180.0)).length() < 1e-15
  expect mission.coils.saturation == vec3(0.2, 0.2, 0.15)
  expect is_near(mission.field.orbit.altitude, 500e3)
  expect is_near(mission.field.orbit.inclination, 97.4 * pi / 180.0)
  expect is_near(mission.field.dipole.strength, 29.7e-6)
  expect is_near(mission.field.dipole.tilt, 9.2 * pi / 180.0)
  expect is_near(mission.gains.damping, 1.2e5) and mission.gains.pointing == 0.02
  expect is_near(mission.rule.settle_below, pi / 360.0 * 0.999_999_999)
  expect is_near(mission.rule.resume_above, pi / 90.0)
  expect mission.rule.hold_steps == 3000 and mission.steps == 72_000
}

test "the optional angles are read" {
  mission = parse(cubesat([
    (:roll_pitch_yaw_deg, "[0, 0, 90]"),
    (:start_deg, "90"),
    (:pole_longitude_deg, "-180"),
  ]))

  expect is_near(mission.body.attitude.to_body(vec3(0.0, 1.0, 0.0)).x, 1.0)
  expect is_near(mission.field.orbit.start, pi / 2.0)
  expect is_near(mission.field.dipole.pole_longitude, -pi)
}

test "a hold that isn't a whole number of steps is rounded up" {
  expect parse(cubesat([(:hold_s, "0.21")])).rule.hold_steps == 3
  expect parse(cubesat([(:hold_s, "3e-1")])).rule.hold_steps == 3
}

test "a bad value is refused by name" {
  expect refusal(:step_s, "0") == `"step_s": must be from 0.000001 to 1e12`
  expect refusal(:coil_saturation_a_m2, "[0.2, 0.2, -0.15]")
    == `"satellite.coil_saturation_a_m2[2]": must be from 0 to 1e12`
  expect refusal(:inclination_deg, "197.4") == `"orbit.inclination_deg": must be from 0 to 180`
  expect refusal(:damping_gain, `"NaN"`) == `"controller.damping_gain": must be from 0 to 1e12`
  expect verdict(
    cubesat([(:pole_longitude_deg, "3")]).replace("pole_longitude_deg", "pole_longitude")
  ).ends_with("isn't allowed here. Did you mean pole_longitude_deg?")
  expect refusal(:zz, "0.07") == "unreal_inertia"
  expect refusal(:xy, "0.01") == "unreal_inertia"
  expect refusal(:resume_above_deg_s, "0.4") == "thresholds_reversed"
  expect refusal(:resume_above_deg_s, "0.5") == "accepted"
}

test "a number is accepted at its limit, and refused past it" {
  expect refusal(:spin_deg_s, "[{each("-1e12", "1e12")}, -4, 7]") == "accepted"
  expect refusal(:spin_deg_s, "[{each("-1.1e12", "1.1e12")}, -4, 7]")
    .ends_with("must be from -1e12 to 1e12")
  expect refusal(:equator_microtesla, "1e-12") == "accepted"
    and refusal(:equator_microtesla, "1e12") == "accepted"
  expect refusal(:equator_microtesla, each("9e-13", "1.1e12"))
    .ends_with("must be from 1e-12 to 1e12")
  expect refusal(:damping_gain, "1.1e12").ends_with("must be from 0 to 1e12")
}

test "a hold that's negative or finer than a microsecond is refused, and not cut short" {
  expect refusal(:hold_s, "-1") == `"controller.hold_s": must be from 0 to 1e12`
  expect refusal(:hold_s, "0.1000004")
    == `"controller.hold_s": must have at most 6 digits after the point`
}

test "the resolutions are read in order, and are 0 if they're left out" {
  mission = parse(cubesat([(:coil_resolution_a_m2, "[0.01, 0, 0.075]")]))
  expect mission.coils.resolution == vec3(0.01, 0.0, 0.075)
  expect parse(cubesat()).coils.resolution == vec3(0.0, 0.0, 0.0)
}

test "a resolution is 0, or from 1e-12 to 1e12" {
  expect verdict(cubesat([
    (:coil_saturation_a_m2, "[0.2, 0.2, {each("0", "1e12")}]"),
    (:coil_resolution_a_m2, "[0, 1e-12, 1e12]"),
  ])) == "accepted"
  expect refusal(
    :coil_resolution_a_m2,
    "[0, {each("-0.01", "9e-13", "1e-300", "1.1e12", `"NaN"`)}, 0]",
  ) == `"satellite.coil_resolution_a_m2[1]": must be 0, or from 1e-12 to 1e12`
}

test "anything but a list of three resolutions is refused by name" {
  entry = each("[]", "[1, 1]", "[1, 1, 1, 1]", "1", "null", `{}`, "[1, null, 1]", `[1, "1", 1]`)
  expect refusal(:coil_resolution_a_m2, entry).starts_with(`"satellite.coil_resolution_a_m2`)
}

test "a resolution may equal its saturation, and not be a last digit over it" {
  expect refusal(:coil_resolution_a_m2, "[0.2, 0.2, 0.15]") == "accepted"
  expect refusal(:coil_resolution_a_m2, "[0.2, 0.20000000000000004, 1]") == "idle y"
}

type Figure = Int where 0 <= it <= 6
type Exponent = Int where -12 <= it <= 11

fn decimals(figures: [Figure; 3], exponent: Exponent) -> Vec3<F64> {
  scaled = figures.map(figure => F64.from_decimal(figure, exponent))
  vec3(scaled[0], scaled[1], scaled[2])
}

test "a mission is accepted just if each of its working coils can turn on" (
  saturations: [Figure; 3],
  resolutions: [Figure; 3],
  exponent: Exponent,
) {
  saturation = decimals(saturations, exponent)
  resolution = decimals(resolutions, exponent)
  var driven = Coils.off(saturation, resolution)
  driven.drive(vec3(1e30, 1e30, 1e30))
  is_idle = [0, 1, 2].map(i => saturations[i] > 0 and driven.command.component(i) == 0.0)

  source = Entries { ..model.askew, saturation, resolution }.file()
  if is_idle.find(true) is some(first) {
    expect parse(source) fails Problem(:idle_coil(axis)) and Int(axis) == first
  } else {
    expect parse(source) succeeds
  }
}
