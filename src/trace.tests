fn numbered(values: [i8]) -> List<Point> {
  List.filled_by(values.size, i => Point { time: F64(i), value: F64(values[i]) })
}

fn thinned(points: [Point], column_count: Int) -> List<Point> {
  var trace = Trace(points.size, column_count)
  for point in points { trace.add(point) }
  trace.points()
}

test "a short series is kept whole" {
  points = numbered([3, 3, -1, 4])
  expect thinned(points, 4) == points
}

test "one spike in a long series survives" {
  var values = List.filled(10_000, i8(0))
  values[4321] = each(100, -100)
  expect thinned(numbered(values), 10).has(Point { time: 4321.0, value: F64(values[4321]) })
}

type Columns = Int where 1 <= it <= 4
type Values = List<i8> where it.size > 0

test "thinning keeps the ends, and nearby extremes that bound every point" (
  values: Values,
  columns: Columns,
) {
  points = numbered(values)
  kept = thinned(points, columns)
  expect kept.size <= 4 * columns and kept.all(point => points.has(point))
  expect kept.first() == points.first() and kept.last() == points.last()
  for i in 1..kept.size { expect kept[i - 1].time < kept[i].time }

  width = F64(values.size.ceil_div(columns))
  for point in points {
    near = kept.filter(other => (other.time - point.time).abs() < width)
    expect near.any(other => other.value >= point.value)
    expect near.any(other => other.value <= point.value)
  }
}
