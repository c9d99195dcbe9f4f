fn labels(low: F64, high: F64) -> Text {
  axis = Axis(low, high)
  axis.ticks.map(tick => axis.label(tick)).join(" ")
}

expect labels(0.0, 7200.0) == "0 1000 2000 3000 4000 5000 6000 7000"
expect labels(-0.21, 0.21) == "-0.20 -0.15 -0.10 -0.05 0 0.05 0.10 0.15 0.20"
expect labels(-11.0, 0.0) == "-10 -8 -6 -4 -2 0"
expect labels(0.0, 2.1e-7) == "0 5e-8 10e-8 15e-8 20e-8"
expect labels(0.0, 2.1e7) == "0 5e6 10e6 15e6 20e6"
expect labels(0.0, 0.0) == "0 0.2 0.4 0.6 0.8 1.0"

type Exponent = Int where -20 <= it <= 20

test "labels read back as increasing, evenly spaced numbers that sit where they belong" (
  below: u16,
  above: u16,
  exponent: Exponent,
) {
  low = -F64(below) * power_of_ten(exponent)
  high = F64(above) * power_of_ten(exponent)
  axis = Axis(low, high)
  expect axis.fraction(low) == 0.0 and axis.fraction(high) <= 1.0
  expect 3 <= axis.ticks.size <= 10

  values = axis.ticks.map(tick => axis.label(tick).to_float() else panic("a label is a number"))
  spacing = values[1] - values[0]
  expect spacing > 0.0
  for i, value in values {
    expect (value - values[0] - F64(i) * spacing).abs() <= spacing * 1e-9
    expect (axis.fraction(value) - axis.fraction(axis.value(axis.ticks[i]))).abs() <= 1e-9
    expect -1e-9 <= axis.fraction(value) <= 1.0 + 1e-9
  }
}
