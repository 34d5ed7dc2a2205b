// Path data for the shapes that are easier to work out than to draw by hand.
import math { tau }
import ./perspective { Point }

fn on_ellipse(turn: F64, across: F64, up: F64) -> Point {
  Point { x: across * (turn * tau).sin(), y: -up * (turn * tau).cos() }
}

// An ellipse with a bumpy edge, which makes both a treetop and a flower.
pub fn scalloped(center: Point, across: F64, up: F64, bumps: Int, bump_radius: F64) -> Text {
  var path = "M{center.moved(0.0, -up).svg()}"
  for bump in 1..=bumps {
    edge = on_ellipse(F64(bump) / F64(bumps), across, up)
    path.add("A{bump_radius} {bump_radius} 0 0 1 {center.moved(edge.x, edge.y).svg()}")
  }

  path + "Z"
}

// Spreads things out as a sunflower does its seeds, so that any number of them look evenly packed.
pub fn seed_spot(index: Int, spacing: F64) -> Point {
  golden_turn = 0.381966
  radius = spacing * (F64(index) + 0.5).sqrt()
  on_ellipse(F64(index) * golden_turn, radius, radius)
}

pub const crown_center = Point { y: -17.0 }

// Where an apple hangs in its tree.
pub fn bough(number: Int) -> Point { seed_spot(number, 6.6).moved(0.0, crown_center.y) }
