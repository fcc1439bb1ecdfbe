// The plot of delay against speed.
import ../rules/knee { Curve, Point }
import ../rules/quantiles { steady_peak }
import ./frame { height, round_top, width }
import ./paths

// Points that share a cell of this grid are drawn as one dot.
const grid_columns = 200
const grid_rows = 100

// A line that never slows would otherwise have its jitter blown up to fill the plot.
const least_delay_shown = 19_000

pub data Axes { top_speed: Int, top_delay: Int }

pub fn Axes.new(curve: Curve) -> Axes {
  highest = steady_peak(curve.points.map(point => point.delay)) else 0
  Axes {
    top_speed: round_top(curve.top_speed),
    top_delay: round_top(max(highest, least_delay_shown)),
  }
}

pub fn Axes.x(self, speed: Int) -> F64 { width * F64(min(speed, @top_speed)) / F64(@top_speed) }

// Delay is on a square-root scale, so that a tall queue doesn't flatten the start of the climb.
pub fn Axes.y(self, delay: Int) -> F64 {
  height * (1.0 - (F64(min(delay, @top_delay)) / F64(@top_delay)).sqrt())
}

pub fn Axes.place(self, speed: Int, delay: Int) -> Text { paths.point(@x(speed), @y(delay)) }

pub fn Axes.speed_at(self, share: F64) -> Int {
  (share * F64(@top_speed)).to_int_clamped(0, @top_speed)
}

pub fn cloud(points: [Point], axes: Axes) -> Text {
  var is_drawn = List.filled((grid_columns + 1) * (grid_rows + 1), false)
  var places = List<Text>()
  for point in points {
    column = min(point.speed * grid_columns / axes.top_speed, grid_columns)
    row = (axes.y(point.delay) / height * F64(grid_rows)).to_int_clamped(0, grid_rows)
    if not replace(edit is_drawn[row * (grid_columns + 1) + column], true) {
      places.push(axes.place(point.speed, point.delay))
    }
  }

  paths.dots(places)
}

// The point nearest to a place that's given as shares of the plot's width and height.
pub fn point_near(points: [Point], axes: Axes, across: F64, down: F64) -> Point? {
  points.min_by(
    point => (axes.x(point.speed) / width - across).abs()
      + (axes.y(point.delay) / height - down).abs()
  )
}
