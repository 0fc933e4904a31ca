// A rotation about the middle of the page, as when a sheet is fed in crooked.
import ./shape { Point, Rect, pixel_mm }
import ./sheet { Side }

pub type Turn { center: Point, cos: F64, sin: F64 }

// The sides are in pixels. Positive degrees turn clockwise.
pub fn Turn.new(width: Side, height: Side, degrees: F64) -> Turn {
  center = Point { x: F64(width) * pixel_mm / 2.0, y: F64(height) * pixel_mm / 2.0 }
  Turn { center, cos: degrees.to_radians().cos(), sin: degrees.to_radians().sin() }
}

// Returns where a point ends up.
pub fn Turn.apply(self, point: Point) -> Point {
  (dx, dy) = (point.x - @center.x, point.y - @center.y)
  Point { x: @center.x + dx * @cos - dy * @sin, y: @center.y + dx * @sin + dy * @cos }
}

// Returns where a point came from.
pub fn Turn.undo(self, point: Point) -> Point { Turn { ..self, sin: -@sin }.apply(point) }

// How the page has been turned on each copy so far.
pub type Course { sheet: Rect, turns: List<Turn> }

// `skews` are the degrees since the original, on each copy.
pub fn Course.new(width: Side, height: Side, skews: [F64]) -> Course {
  Course {
    sheet: Rect {
      left: 0.0,
      top: 0.0,
      right: F64(width) * pixel_mm,
      bottom: F64(height) * pixel_mm,
    },
    turns: skews.map(skew => Turn(width, height, skew)),
  }
}

// Says whether a point of the original has ever failed to stay `margin` millimeters inside the
// sheet.
pub fn Course.has_lost(self, point: Point, margin: F64) -> Bool {
  inside = @sheet.grown(-margin)
  @turns.any(turn => inside.distance(turn.apply(point)) > 0.0)
}
