// A slow, plain model of a run, written from README.md. It shares no code with the program, and
// keeps the attitude as the body's three axes, where the program has a quaternion.
import vectors { Vec3, vec3 }

// A mission file's entries, in that file's units.
pub data Entries {
  moments: Vec3<F64>,   // xx, yy and zz.
  products: Vec3<F64>,  // xy, xz and yz.
  spin: Vec3<F64>,
  roll_pitch_yaw: Vec3<F64>,
  saturation: Vec3<F64>,
  resolution: Vec3<F64> = vec3(0.0, 0.0, 0.0),
  altitude: F64,
  inclination: F64,
  start: F64,
  strength: F64,
  tilt: F64,
  pole_longitude: F64,
  damping_gain: F64,
  pointing_gain: F64,
  settle_below: F64,
  hold: F64,
  resume_above: F64,
  step: F64,
  duration: F64,
}

pub fn Entries.file(self) -> Text {
  """
    \{
      "satellite": \{
        "inertia_kg_m2": \{
          "xx": {@moments.x}, "yy": {@moments.y}, "zz": {@moments.z},
          "xy": {@products.x}, "xz": {@products.y}, "yz": {@products.z}
        },
        "spin_deg_s": {listed(@spin)},
        "roll_pitch_yaw_deg": {listed(@roll_pitch_yaw)},
        "coil_saturation_a_m2": {listed(@saturation)},
        "coil_resolution_a_m2": {listed(@resolution)}
      },
      "orbit": \{ "altitude_km": {@altitude}, "inclination_deg": {@inclination}, "start_deg": {@start} },
      "field": \{
        "equator_microtesla": {@strength}, "tilt_deg": {@tilt}, "pole_longitude_deg": {@pole_longitude}
      },
      "controller": \{
        "damping_gain": {@damping_gain}, "pointing_gain": {@pointing_gain},
        "settle_below_deg_s": {@settle_below}, "hold_s": {@hold}, "resume_above_deg_s": {@resume_above}
      },
      "step_s": {@step},
      "duration_s": {@duration}
    }
    """
}

fn listed(v: Vec3<F64>) -> Text { "[{v.x}, {v.y}, {v.z}]" }

// The mission with release k's entries in place of its own.
pub fn Entries.release(self, k: Int) -> Entries {
  polar = (1.0 - 2.0 * fraction(k, 2)).acos().to_degrees()
  axis = turned(turned(unit_z, unit_y, polar), unit_z, 360.0 * fraction(k, 3))
  pitch = 90.0 - (2.0 * fraction(k, 11) - 1.0).acos().to_degrees()
  Entries {
    ..self,
    spin: axis * @spin.length(),
    start: 360.0 * fraction(k, 5),
    roll_pitch_yaw: vec3(360.0 * fraction(k, 7), pitch, 360.0 * fraction(k, 13)),
    pole_longitude: 360.0 * fraction(k, 17),
  }
}

// The last digit of k comes first after the point.
fn fraction(k: Int, base: Int) -> F64 {
  if k == 0 { 0.0 } else { (F64(k % base) + fraction(k / base, base)) / F64(base) }
}

// The state at the start of a step, in degrees and degrees a second.
pub data Row { rate: Vec3<F64>, command: Vec3<F64>, is_pointing: Bool, off_field: F64 }

pub fn Entries.rows(self) -> List<Row> {
  hold_steps = whole_steps(@hold, @step)
  var motion = @released(), rows = List<Row>(), is_pointing = false
  var previous = motion.in_body(@microteslas(0.0))
  for i in 0..=whole_steps(@duration, @step) {
    time = F64(i) * @step
    rate = motion.rate.map(radians => radians.to_degrees())
    is_pointing = if is_pointing {
      rate.length() <= @resume_above
    } else {
      i >= hold_steps
        and rate.length() < @settle_below
        and rows.last_items(hold_steps).all(row => row.rate.length() < @settle_below)
    }

    field = motion.in_body(@microteslas(time))
    along = field / field.length()
    var wanted = (previous - field) * (@damping_gain / @step)
    if is_pointing { wanted += along.cross(unit_z).cross(along) * @pointing_gain }
    command = vec3(
      given(wanted.x, @saturation.x, @resolution.x),
      given(wanted.y, @saturation.y, @resolution.y),
      given(wanted.z, @saturation.z, @resolution.z),
    )

    rows.push(Row { rate, command, is_pointing, off_field: along.z.acos().to_degrees() })

    previous = field
    motion = @moved(motion, command, time)
  }

  rows
}

// The steps at which the mode isn't what it was before. A run starts in damping mode.
pub fn switch_steps(rows: [Row]) -> List<Int> {
  steps = List.filled_by(rows.size, i => i)
  steps.filter(i => rows[i].is_pointing != (i > 0 and rows[i - 1].is_pointing))
}

// Goes out from zero a level at a time, while the next is within the saturation and no further from
// what's wanted. The tests use figures of a few decimal places.
fn given(wanted: F64, saturation: F64, resolution: F64) -> F64 {
  if resolution == 0.0 { return max(min(wanted, saturation), -saturation) }

  var level = 0.0
  loop {
    next = (level + resolution.copysign(wanted)).round_to(9)
    if next.abs() > saturation or (next - wanted).abs() > (level - wanted).abs() { return level }
    level = next
  }
}

// The line that the report adds for a run that ends with these rows, if any.
pub fn Entries.added_line(self, rows: [Row]) -> Text? {
  if rows[rows.size - 1].is_pointing { @rise_line(rows) } else { @hold_line(rows) }
}

fn Entries.rise_line(self, rows: [Row]) -> Text? {
  switched = (rows.find_last_where(row => not row.is_pointing) else -1) + 1
  rates = rows[switched..].map(row => row.rate.length())
  first = switched + try rates.find_where(rate => rate >= @settle_below)
  peak = try rates.max()
  "While pointing, the rate rose to the settle threshold again at {F64(first) * @step} s, "
    + "and peaked at {peak.to_fixed(3)} deg/s."
}

fn Entries.hold_line(self, rows: [Row]) -> Text? {
  start = (rows.find_last_where(row => row.rate.length() >= @settle_below) else -1) + 1
  if start == rows.size { return none }
  end = start + whole_steps(@hold, @step)
  "The rate has been under the settle threshold since {F64(start) * @step} s, "
    + "and the hold would end at {F64(end) * @step} s."
}

// The tests use steps that a float holds exactly.
fn whole_steps(span: F64, step: F64) -> Int { (span / step).ceil().to_int() else panic("too long") }

const unit_x = vec3(1.0, 0.0, 0.0)
const unit_y = vec3(0.0, 1.0, 0.0)
const unit_z = vec3(0.0, 0.0, 1.0)

// Turns `v` about a unit vector, by the right-hand rule.
fn turned(v: Vec3<F64>, axis: Vec3<F64>, degrees: F64) -> Vec3<F64> {
  angle = degrees.to_radians()
  v * angle.cos() + axis.cross(v) * angle.sin() + axis * (axis.dot(v) * (1.0 - angle.cos()))
}

// The field in inertial axes. Earth's dipole points south.
fn Entries.microteslas(self, time: F64) -> Vec3<F64> {
  radius = 6371.2 + @altitude
  past_node = @start + ((398_600.4418 / radius).sqrt() / radius * time).to_degrees()
  up = turned(turned(unit_x, unit_z, past_node), unit_x, @inclination)
  east = @pole_longitude + 360.0 * time / 86_164.09
  dipole = -turned(turned(unit_z, unit_y, @tilt), unit_z, east)
  (up * (3.0 * dipole.dot(up)) - dipole) * (@strength * (6371.2 / radius).powi(3))
}

// The body's axes in inertial terms, and its rate about them in radians a second.
data Motion { x: Vec3<F64>, y: Vec3<F64>, z: Vec3<F64>, rate: Vec3<F64> }
Motion is vector

fn Motion.in_body(self, v: Vec3<F64>) -> Vec3<F64> { vec3(@x.dot(v), @y.dot(v), @z.dot(v)) }

fn Motion.turned_about(self, axis: Vec3<F64>, degrees: F64) -> Motion {
  Motion {
    x: turned(@x, axis, degrees),
    y: turned(@y, axis, degrees),
    z: turned(@z, axis, degrees),
    rate: @rate,
  }
}

fn Entries.released(self) -> Motion {
  level = Motion { x: unit_x, y: unit_y, z: unit_z, rate: @spin.map(rate => rate.to_radians()) }
  yawed = level.turned_about(level.z, @roll_pitch_yaw.z)
  pitched = yawed.turned_about(yawed.y, @roll_pitch_yaw.y)
  pitched.turned_about(pitched.x, @roll_pitch_yaw.x)
}

// One step, by many small ones of the midpoint method.
fn Entries.moved(self, start: Motion, command: Vec3<F64>, time: F64) -> Motion {
  tick = @step / 200.0
  var motion = start
  for i in 0..200 {
    field = @microteslas(time + (F64(i) + 0.5) * tick) * 1e-6
    halfway = motion + @slope(motion, command, field) * (tick / 2.0)
    motion += @slope(halfway, command, field) * tick
  }

  motion
}

fn Entries.slope(self, motion: Motion, command: Vec3<F64>, field: Vec3<F64>) -> Motion {
  // These are the tensor's columns.
  a = vec3(@moments.x, @products.x, @products.y)
  b = vec3(@products.x, @moments.y, @products.z)
  c = vec3(@products.y, @products.z, @moments.z)

  rate = motion.rate
  momentum = a * rate.x + b * rate.y + c * rate.z
  torque = command.cross(motion.in_body(field)) + momentum.cross(rate)
  spin = motion.x * rate.x + motion.y * rate.y + motion.z * rate.z
  Motion {
    x: spin.cross(motion.x),
    y: spin.cross(motion.y),
    z: spin.cross(motion.z),

    // Cramer's rule.
    rate: vec3(torque.dot(b.cross(c)), torque.dot(c.cross(a)), torque.dot(a.cross(b)))
      / a.dot(b.cross(c)),
  }
}

// No entry that's given here is 0, and no two are alike, so a swap or a wrong sign changes the run.
pub const askew = Entries {
  moments: vec3(0.0040, 0.0031, 0.0023),
  products: vec3(0.0002, -0.0001, 0.0003),
  spin: vec3(3.0, -2.0, 2.5),
  roll_pitch_yaw: vec3(25.0, -40.0, 110.0),
  saturation: vec3(0.21, 0.17, 0.12),
  altitude: 620.0,
  inclination: 63.0,
  start: 35.0,
  strength: 30.4,
  tilt: 11.0,
  pole_longitude: -72.0,
  damping_gain: 0.15,
  pointing_gain: 0.3,
  settle_below: 2.705,
  hold: 4.2,
  resume_above: 2.9,
  step: 0.5,
  duration: 119.8,
}

// Here x's saturation is a multiple of its resolution, y's rounds up past it and z's rounds down.
pub const rounded = Entries { ..askew, resolution: vec3(0.07, 0.03, 0.05) }
