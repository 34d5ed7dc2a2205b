// Where things go in the picture. The honeycomb is draped over a dome, and grows toward the viewer.
import ../rules/plots { Plot, all_plots, column_count }

pub const width = 1000.0
pub const height = 750.0

pub data Point { x: F64 = 0.0, y: F64 = 0.0 }

pub fn Point.moved(self, x: F64, y: F64) -> Point { Point { x: @x + x, y: @y + y } }

pub fn Point.toward(self, goal: Point, part: F64) -> Point {
  @moved((goal.x - @x) * part, (goal.y - @y) * part)
}

pub fn Point.svg(self) -> Text { "{@x.to_fixed(1)} {@y.to_fixed(1)}" }

// The path data for a line through these points.
pub fn line_through(points: [Point]) -> Text { "M" + points.map(point => point.svg()).join("L") }

// A spot on the ground, so many columns across and half plots down from the middle of a plot.
pub fn ground(plot: Plot, across: F64 = 0.0, down: F64 = 0.0) -> Point {
  from_middle = F64(plot.column - column_count / 2) + across
  depth = F64(plot.depth()) + down
  droop = from_middle * from_middle * (2.4 - 0.17 * depth)
  Point {
    x: width / 2.0 + from_middle * (69.0 + 1.15 * depth),
    y: 176.0 + depth * (34.0 + 0.3 * depth) + droop,
  }
}

// They go clockwise from the top left.
pub fn corners(plot: Plot, size: F64 = 1.0) -> List<Point> {
  [(-1.0, -1.0), (1.0, -1.0), (2.0, 0.0), (1.0, 1.0), (-1.0, 1.0), (-2.0, 0.0)].map(
    ((thirds, down)) => ground(plot, across: size * thirds / 3.0, down: size * down)
  )
}

pub fn outline(plot: Plot, size: F64 = 1.0) -> Text {
  line_through(corners(plot, size: size)) + "Z"
}

pub fn scale_at(plot: Plot) -> F64 { 0.98 + 0.014 * F64(plot.depth()) }

// The transform that stands a drawing on a plot.
pub fn standing_on(plot: Plot) -> Text {
  "translate({ground(plot).svg()}) scale({scale_at(plot).to_fixed(2)})"
}

// The plot at a point in the picture, or none in the sky or the margins.
pub fn plot_at(point: Point) -> Plot? {
  all_plots.first_where(plot => surrounds(corners(plot), point))
}

// A point is inside a clockwise outline if it's to the right of every side.
fn surrounds(ends: [Point], point: Point) -> Bool {
  for i, from in ends {
    to = ends[(i + 1) % ends.size]
    if (to.x - from.x) * (point.y - from.y) < (to.y - from.y) * (point.x - from.x) { return false }
  }

  true
}
