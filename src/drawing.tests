// Reads a saved plot as a person would, by its tick labels, and compares it with what it should
// show.

// Places are in pixels, and are saved to a hundredth of one.
const slack = 0.03

data Tick { value: F64, place: F64 }

// An axis, as its labels give it.
pub data Scale { first: Tick, last: Tick }

fn Scale.place_of(self, value: F64) -> F64 {
  share = (value - @first.value) / (@last.value - @first.value)
  @first.place + share * (@last.place - @first.place)
}

pub data Spot { x: F64, y: F64 }

pub data Level { y: F64, label: Text }

pub data Panel {
  label: Text,
  top_left: Spot,
  bottom_right: Spot,
  values: Scale,
  curve: List<Spot>,
  levels: List<Level>,
}

pub data Mark { x: F64, top: F64, bottom: F64 }

pub data Drawing { time: Scale, panels: List<Panel>, marks: List<Mark> }

// This expects the ticks to be in order, the panels to be apart and inside the picture, and nothing
// to be painted over a curve.
pub fn read_plot(svg: Str) -> Drawing {
  time = read_scale(between(svg, `<g class="ticks" text-anchor="middle">`, "</g>"), "x")
  expect time.last.place > time.first.place

  // Later elements cover earlier ones, so only curves may follow the first curve.
  curves = after_each(svg.trim_suffix("</svg>\n"), "<polyline")
  for curve in curves { expect not curve.contains("<") }

  frames = after_each(svg, "<rect x=")
  expect curves.size == frames.size
  panels = List.filled_by(frames.size, i => read_panel(" x={frames[i]}", curves[i]))
  expect between(svg, `viewBox="`, `"`)
    == "0 0 {between(svg, ` width="`, `"`)} {between(svg, ` height="`, `"`)}"
  var free_from = 0.0
  for panel in panels {
    expect panel.top_left.x > 0.0 and panel.bottom_right.x < size(svg, "width")
    expect panel.top_left.y > free_from and panel.bottom_right.y < size(svg, "height")
    free_from = panel.bottom_right.y
  }

  marks = after_each(svg, "<path class='mark'").map(source => Mark {
    x: number(between(source, "d='M", " ")),
    top: number(between(between(source, "d='M", "'"), " ", "V")),
    bottom: number(between(source, "V", "'")),
  })

  Drawing { time, panels, marks }
}

fn read_panel(source: Str, polyline: Str) -> Panel {
  top_left = Spot { x: size(source, "x"), y: size(source, "y") }
  values = read_scale(between(source, `<g class="ticks" text-anchor="end">`, "</g>"), "y")
  expect values.last.place < values.first.place

  curve = between(polyline, "points='", "'").split(' ').map(pair => {
    (x, y) = pair.cut(',')
    Spot { x: number(x), y: number(y else "") }
  })

  levels = after_each(source, `<path class="level"`).map(level => Level {
    y: number(between(between(level, `d="M`, `"`), " ", "H")),
    label: between(level, `dy="4">`, "<"),
  })

  Panel {
    label: between(source, `font-size="14">`, "<"),
    top_left,
    bottom_right: Spot {
      x: top_left.x + size(source, "width"),
      y: top_left.y + size(source, "height"),
    },
    values,
    curve,
    levels,
  }
}

// The labels have to rise in even steps, and be evenly placed along `direction`.
fn read_scale(labels: Str, direction: Str) -> Scale {
  ticks = after_each(labels, "<text").map(label => Tick {
    value: number(between(label, ">", "<")),
    place: number(between(label, " {direction}='", "'")),
  })

  expect ticks.size >= 3
  scale = Scale { first: ticks[0], last: ticks[ticks.size - 1] }
  spacing = ticks[1].value - ticks[0].value
  expect spacing > 0.0
  for i, tick in ticks {
    expect (tick.value - ticks[0].value - F64(i) * spacing).abs() <= spacing * 1e-9
    expect (tick.place - scale.place_of(tick.value)).abs() <= slack
  }

  scale
}

// `series` has the time and value at every step of the run.
pub fn Drawing.expect_curve(self, label: Str, series: [(F64, F64)]) {
  panel = @panel(label)
  curve = panel.curve
  spots =
    series.map(((time, value)) => Spot { x: @time.place_of(time), y: panel.values.place_of(value) })

  // It crosses the panel from side to side, stays inside, and shows only what happened.
  expect curve[0].x == panel.top_left.x and curve[curve.size - 1].x == panel.bottom_right.x
  expect curve.map(spot => spot.x).is_sorted()
  for spot in curve {
    expect panel.top_left.y <= spot.y <= panel.bottom_right.y
    expect near(spots, spot.x, slack).any(other => (other.y - spot.y).abs() <= slack)
  }

  // No peak is hidden: within two pixels of each step, the curve goes as high and as low.
  for spot in spots {
    drawn = near(curve, spot.x, 2.0)
    expect drawn.any(other => other.y <= spot.y + slack)
    expect drawn.any(other => other.y >= spot.y - slack)
  }

  // Nor is one flattened by an axis that's far longer than the curve.
  zero = panel.values.place_of(0.0)
  heights = curve.map(spot => spot.y) + [zero]
  expect panel.top_left.y - slack <= zero <= panel.bottom_right.y + slack
  if series.any(((_, value)) => value.abs() >= 1e-12) {
    reach = (heights.max() else zero) - (heights.min() else zero)
    expect reach >= (panel.bottom_right.y - panel.top_left.y) * 0.8
  }
}

// `times` has each release's settling time, if any. The curve has to be level or upright
// throughout.
pub fn Drawing.expect_stairs(self, label: Str, times: [F64?], duration: F64) {
  panel = @panel(label)
  expect panel.values.first.value == 0.0 and panel.values.last.value == 100.0
  expect panel.top_left.y <= panel.values.last.place

  curve = panel.curve
  expect (curve[0].x - @time.place_of(0.0)).abs() <= slack
  expect (curve[curve.size - 1].x - @time.place_of(duration)).abs() <= slack
  for i in 1..curve.size {
    (from, to) = (curve[i - 1], curve[i])
    expect (to.x == from.x and to.y <= from.y) or (to.y == from.y and to.x > from.x)
  }

  // At each settling and each corner, the stairs reach the share that had settled by then.
  places = times.filter_map(time => time.map(seconds => @time.place_of(seconds)))
  for x in places + curve.map(spot => spot.x) {
    share = F64(places.count(place => place <= x + slack)) / F64(times.size)
    top = curve.last_where(spot => spot.x <= x + slack) else panic("the curve starts at 0 s")
    expect (top.y - panel.values.place_of(100.0 * share)).abs() <= slack
  }
}

pub fn Drawing.expect_levels(self, label: Str, levels: [(Str, F64)]) {
  panel = @panel(label)
  expect panel.levels.size == levels.size
  for i, (name, value) in levels {
    expect panel.levels[i].label == name
    expect (panel.levels[i].y - panel.values.place_of(value)).abs() <= slack
  }
}

pub fn Drawing.expect_marks(self, times: [F64]) {
  expect @marks.size == times.size
  for i, mark in @marks {
    expect (mark.x - @time.place_of(times[i])).abs() <= slack
    expect @panels.all(
      panel => mark.top <= panel.top_left.y and mark.bottom >= panel.bottom_right.y
    )
  }
}

fn Drawing.panel(self, label: Str) -> Panel {
  @panels.first_where(panel => panel.label == label) else panic("no panel is labeled {label}")
}

// `spots` are in order from left to right.
fn near(spots: [Spot], x: F64, reach: F64) -> [Spot] {
  from = spots.partition_point(spot => spot.x < x - reach)
  spots[from..spots.partition_point(spot => spot.x <= x + reach)]
}

fn after_each(text: Str, start: Str) -> List<Text> {
  text.split_text(start).list()[1..].map(part => Text(part))
}

fn between(text: Str, start: Str, end: Str) -> Text {
  (_, some(rest)) = text.cut_text(start) else panic("the plot has no {start}")
  rest.cut_text(end).0
}

fn size(element: Str, name: Str) -> F64 { number(between(element, " {name}=\"", `"`)) }

fn number(text: Str) -> F64 { text.to_float() else panic("{text} isn't a number") }
