// Draws curves over time as SVG, in panels that are stacked on one time axis.
import markup
import ./axis { Axis }
import ./trace { Point }

pub const curve_width = 760

const width = 980.0
const left = 84.0
const right = left + F64(curve_width)
const top = 72.0
const panels_height = 480.0  // This includes the gap below each panel.
const panel_gap = 20.0
const bottom = top + panels_height - panel_gap
const height = bottom + 56.0
const line_height = 14.0
const char_width = 7.0  // A generous guess, for keeping labels apart.

// A horizontal line, which is left out if it's beyond the curve's range.
pub data Level { value: F64, label: Text }

// A vertical line through all the panels.
pub data Mark { time: F64, label: Text, color: Text }

// `levels` go from the lowest to the highest.
pub data Panel {
  label: Text,
  color: Text,
  points: List<Point>,
  levels: List<Level> = [],
  reach: F64 = 0.0,  // The axis goes at least this high, however low the curve stays.
} where reach >= 0.0

// `marks` are in order of time.
pub data Plot { title: Text, duration: F64, panels: List<Panel>, marks: List<Mark> }

pub fn Plot.svg(self) -> Text {
  time = Axis(0.0, @duration)
  pitch = panels_height / F64(@panels.size)
  var backgrounds = List<Html>(), curves = List<Html>()
  for i, panel in @panels {
    panel_top = top + F64(i) * pitch
    frame = Frame {
      time,
      values: panel.axis(),
      top: panel_top,
      bottom: panel_top + pitch - panel_gap,
    }

    backgrounds.append([frame.grid(panel.label), frame.levels(panel.levels)])
    curves.push(frame.curve(panel))
  }

  // The curves go on top, so that nothing hides a peak.
  image: Html = """
    <svg xmlns="http://www.w3.org/2000/svg" width="{width}" height="{height}" viewBox="0 0 {width} {height}" font-family="sans-serif" font-size="12" fill="#333">
    <title>{@title}</title>
    <rect width="{width}" height="{height}" fill="white"/>
    <text x="{left}" y="32" font-size="18" font-weight="bold">{@title}</text>
    {backgrounds}{time_labels(time)}{draw_marks(time, @marks)}{curves}</svg>
    """
  image.xml() + "\n"
}

// Covers the curve, zero and the panel's reach, with a margin.
fn Panel.axis(self) -> Axis {
  require @points.all(point => not point.value.is_nan())
  claim result.covers(0.0) and result.covers(@reach)
  claim every point in @points { result.covers(point.value) }

  var low = 0.0, high = @reach
  for at, point in @points {
    invariant low <= 0.0 <= @reach <= high
    invariant every seen in @points[..at] { low <= seen.value <= high }

    low = min(low, point.value)
    high = max(high, point.value)
  }

  prove if low * 1.1 >= -1e100 { low * 1.1 <= low }
  prove if high * 1.1 <= 1e100 { high * 1.1 >= high }
  Axis(low * 1.1, high * 1.1)
}

fn x_at(time: Axis, seconds: F64) -> F64 {
  (left + time.fraction(seconds) * (right - left)).round_to(2)
}

fn time_labels(time: Axis) -> Html {
  var labels = List<Html>()
  for tick in time.ticks {
    labels.push(
      "<text x='{x_at(time, time.value(tick))}' y='{bottom + 18.0}'>{time.label(tick)}</text>"
    )
  }

  """
    <g class="ticks" text-anchor="middle">{labels}</g>
    <text x="{(left + right) / 2.0}" y="{bottom + 42.0}" text-anchor="middle" font-size="14">Time since release (s)</text>\n
    """
}

// A mark goes without its label if that would run into the one before.
fn draw_marks(time: Axis, marks: [Mark]) -> Html {
  var lines = List<Html>(), labels = List<Html>(), free_from = -F64.infinity()
  for mark in marks {
    x = x_at(time, mark.time)
    lines.push(
      "<path class='mark' d='M{x} {top - 6.0}V{bottom}' stroke='{mark.color}' stroke-width='1.5' stroke-dasharray='7 3'/>\n"
    )
    half_width = F64(mark.label.size) * char_width / 2.0
    if x - half_width < free_from { continue }
    labels.push(
      "<text x='{x}' y='{top - 12.0}' text-anchor='middle' fill='{mark.color}'>{mark.label}</text>\n"
    )
    free_from = x + half_width
  }

  // The lines are faded as one, so that a curve stands out however many of them overlap.
  "<g opacity='0.4'>{lines}</g>\n{labels}"
}

// Where one panel is drawn, and at what scales.
data Frame { time: read Axis, values: Axis, top: F64, bottom: F64 }

fn Frame.y_at(self, value: F64) -> F64 {
  (@bottom - @values.fraction(value) * (@bottom - @top)).round_to(2)
}

fn Frame.grid(self, label: Str) -> Html {
  var lines = "", labels = List<Html>()
  for tick in @time.ticks {
    lines.add("M{x_at(@time, @time.value(tick))} {@top}V{@bottom}")
  }

  for tick in @values.ticks {
    y = @y_at(@values.value(tick))
    lines.add("M{left} {y}H{right}")
    labels.push("<text x='{left - 8.0}' y='{y}' dy='4'>{@values.label(tick)}</text>")
  }

  """
    <path d="{lines}" stroke="#e6e6e6"/>
    <rect x="{left}" y="{@top}" width="{right - left}" height="{@bottom - @top}" fill="none" stroke="#999"/>
    <g class="ticks" text-anchor="end">{labels}</g>
    <text transform="translate(22 {(@top + @bottom) / 2.0}) rotate(-90)" text-anchor="middle" font-size="14">{label}</text>\n
    """
}

fn Frame.curve(self, panel: Panel) -> Html {
  points = panel.points.map(point => "{x_at(@time, point.time)},{@y_at(point.value)}").join(" ")
  "<polyline points='{points}' fill='none' stroke='{panel.color}' stroke-width='1.3' stroke-linejoin='round'/>\n"
}

// A label is moved up if it would cover the one below.
fn Frame.levels(self, levels: [Level]) -> Html {
  var parts = List<Html>(), label_y = F64.infinity()
  for level in levels {
    if not 0.0 <= @values.fraction(level.value) <= 1.0 { continue }
    y = @y_at(level.value)
    label_y = min(y, label_y - line_height)
    parts.push("""
      <path class="level" d="M{left} {y}H{right}" stroke="#555" stroke-dasharray="3 3"/>
      <text x="{right + 8.0}" y="{label_y}" dy="4">{level.label}</text>\n
      """)
  }

  "{parts}"
}
