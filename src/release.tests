import ./model

test "every release has the figures that the plain model gives it" {
  for number in 1..=10_000 {
    expected = model.askew.release(number)
    figures = numbered(number, model.askew.spin.length())
    expect (figures.spin_deg_s - expected.spin).length() < 1e-12
    expect (figures.roll_pitch_yaw_deg - expected.roll_pitch_yaw).length() < 1e-9
    expect (figures.start_deg - expected.start).abs() < 1e-12
    expect (figures.pole_longitude_deg - expected.pole_longitude).abs() < 1e-12
  }
}

test "every release spins at the mission's total rate" {
  for number in 1..=10_000 {
    expect (numbered(number, 7.0).spin_deg_s.length() - 7.0).abs() < 1e-14
  }
}
