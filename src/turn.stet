// A rotation about the middle of the page, as when a sheet is fed in crooked.
import ./shape { Point, pixel_mm }
import ./sheet { Side }

pub type Turn { center: Point, cos: F64, sin: F64 }

// The sides are in pixels. Positive degrees turn clockwise.
pub fn Turn.new(width: Side, height: Side, degrees: F64) -> Turn {
  center = Point { x: F64(width) * pixel_mm / 2.0, y: F64(height) * pixel_mm / 2.0 }
  Turn { center, cos: degrees.to_radians().cos(), sin: degrees.to_radians().sin() }
}

// Returns where a point ends up.
pub fn Turn.apply(self, point: Point) -> Point {
  (dx, dy) = (point.x - @center.x, point.y - @center.y)
  Point { x: @center.x + dx * @cos - dy * @sin, y: @center.y + dx * @sin + dy * @cos }
}

// Returns where a point came from.
pub fn Turn.undo(self, point: Point) -> Point { Turn { ..self, sin: -@sin }.apply(point) }
