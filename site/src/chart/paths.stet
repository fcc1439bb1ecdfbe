// The outlines of what the charts draw, as SVG path data.
import ../rules/floor { Plateau }
import ../rules/ramp { Ramp }
import ../rules/recording { Span }
import ./frame { Frame, height, width }
import ./trace { Mark, Trace, column_count }

pub fn point(x: F64, y: F64) -> Text { "{x.to_fixed(0)},{y.to_fixed(1)}" }

// The last step goes nowhere, so that a lone point still shows as a dot.
pub fn line(points: [Text]) -> Text {
  if points.is_empty() { "" } else { "M{points.join(" ")}h0" }
}

pub fn dots(points: [Text]) -> Text { points.map(at => "M{at}h0").join("") }

pub fn uprights(xs: [F64]) -> Text { xs.map(x => "M{x.to_fixed(0)},0V100").join("") }

pub fn box(left: F64, right: F64, top: F64, bottom: F64) -> Text {
  "M{point(left, top)}H{right.to_fixed(0)}V{bottom.to_fixed(1)}H{left.to_fixed(0)}Z"
}

fn means(run: [Mark], frame: Frame) -> List<Text> {
  run.map(mark => point(mark.x, frame.y(mark.mean)))
}

pub fn mean_line(trace: Trace, frame: Frame) -> Text {
  trace.runs.map(run => line(means(run, frame))).join("")
}

// Single probes are marked once there's room to tell them apart.
pub fn mean_dots(trace: Trace, frame: Frame) -> Text {
  marks = trace.runs.flatten()
  if marks.size > 150 { "" } else { dots(means(marks, frame)) }
}

pub fn area_under_mean(trace: Trace, frame: Frame) -> Text {
  trace.runs
    .filter_map(run => {
      (left, right) = ((try run.first()).x, (try run.last()).x)
      "M{point(left, height)} {means(run, frame).join(" ")} {point(right, height)}Z"
    })
    .join("")
}

// The band from each column's lowest value to its highest.
pub fn spread(trace: Trace, frame: Frame) -> Text {
  trace.runs
    .map(run => {
      highs = run.map(mark => point(mark.x, frame.y(mark.high)))
      lows = run.reversed().map(mark => point(mark.x, frame.y(mark.low)))
      "M{(highs + lows).join(" ")}Z"
    })
    .join("")
}

pub fn area_under_floor(floor: [Plateau], frame: Frame) -> Text {
  floor
    .filter(plateau => plateau.span.overlaps(frame.span))
    .map(it => box(frame.x(it.span.from), frame.x(it.span.to), frame.y(it.beyond), height))
    .join("")
}

pub fn fitted_line(ramp: Ramp, frame: Frame) -> Text {
  line(
    [ramp.climb.from, ramp.climb.to].map(at => point(frame.x(at), frame.y(ramp.line.delay_at(at))))
  )
}

// Shades the times at which the trace reached a value.
pub fn times_reaching(value: Int, trace: Trace, span: Span, pace: Int) -> Text {
  half = width * max(1.0 / F64(column_count), F64(pace) / F64(span.length())) / 2.0
  reaching = trace.runs.flatten().filter(mark => mark.high >= value)
  reaching.map(mark => box(mark.x - half, mark.x + half, 0.0, height)).join("")
}
