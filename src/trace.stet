// Thins a long series down to what a plot can show, in fixed memory and without losing a peak.

pub data Point { time: F64, value: F64 }

// A run of consecutive points, narrow enough that these four draw the same line as all of them.
data Column { first: Point, lowest: Point, highest: Point, last: Point, size: Size }

pub type Trace {
  points_per_column: Int,
  columns: List<Column> = [],
  added: ProofOnly<List<List<Point>>> = proof_only([]),  // All the points of each column.
}
  claim @added.size == @columns.size
  claim every i, column in @columns { stands_for(column, @added[i]) }
  claim every column in @columns { column.size <= @points_per_column }
  claim @points_per_column > 0

spec fn stands_for(column: Column, points: [Point]) -> Bool {
  column.size == points.size
    and points.has(column.lowest)
    and points.has(column.highest)
    and every point in points { column.lowest.value <= point.value <= column.highest.value }
}

pub fn Trace.new(point_count: Int, column_count: Int) -> Trace {
  require point_count > 0, column_count > 0

  Trace { points_per_column: point_count.ceil_div(column_count) }
}

// Points have to be added in order of time.
pub fn Trace.add(edit self, point: Point) {
  require not point.time.is_nan(), not point.value.is_nan()
  claim identical(
    @added.flat_map(points => points),
    (old @added).flat_map(points => points) + [point],
  )

  if edit @columns.last() is some(column) and column.size < @points_per_column {
    if point.value < column.lowest.value { column.lowest = point }
    if point.value > column.highest.value { column.highest = point }
    column.last = point
    column.size += 1
    @added = proof_only(@added[..@added.size - 1] + [@added[@added.size - 1] + [point]])
    return
  }

  @columns.push(Column { first: point, lowest: point, highest: point, last: point, size: 1 })
  @added = proof_only(@added + [[point]])
}

pub fn Trace.points(self) -> List<Point> {
  // However many points a column has, its highest and its lowest are kept.
  claim every column in @added {
    any kept in result {
      column.has(kept) and every point in column { point.value <= kept.value }
    }
  }

  claim every column in @added {
    any kept in result {
      column.has(kept) and every point in column { point.value >= kept.value }
    }
  }

  var points = List<Point>()
  for column in @columns {
    points.extend([column.first, column.lowest, column.highest, column.last])
  }

  points.sort_by(point => point.time)
  points.dedup()
  points
}
