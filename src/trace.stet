// Thins a long series down to what a plot can show, in fixed memory and without losing a peak.

pub data Point { time: F64, value: F64 }

// A run of consecutive points, narrow enough that these four draw the same line as all of them.
data Column { first: Point, lowest: Point, highest: Point, last: Point, size: Size }

pub type Trace { points_per_column: Int, columns: List<Column> = [] }

pub fn Trace.new(point_count: Int, column_count: Int) -> Trace {
  require point_count > 0, column_count > 0

  Trace { points_per_column: point_count.ceil_div(column_count) }
}

// Points have to be added in order of time.
pub fn Trace.add(edit self, point: Point) {
  if edit @columns.last() is some(column) and column.size < @points_per_column {
    if point.value < column.lowest.value { column.lowest = point }
    if point.value > column.highest.value { column.highest = point }
    column.last = point
    column.size += 1
    return
  }

  @columns.push(Column { first: point, lowest: point, highest: point, last: point, size: 1 })
}

pub fn Trace.points(self) -> List<Point> {
  var points = List<Point>()
  for column in @columns {
    points.extend([column.first, column.lowest, column.highest, column.last])
  }

  points.sort_by(point => point.time)
  points.dedup()
  points
}
