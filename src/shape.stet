// The geometry of marks, in millimeters from the top left of the page.
import ./sheet { pixels_per_mm }

pub const pixel_mm = 1.0 / F64(pixels_per_mm)

// Lengths are rounded on their way to binary, so a sum or a difference may be off by this much.
pub const rounding_mm = 1e-9

pub data Point { x: F64, y: F64 }
pub data Rect { left: F64, top: F64, right: F64, bottom: F64 }

pub type Shape =
  | stroke(from: Point, to: Point, width: F64)  // Its ends are cut square, and have to differ.
  | frame(outside: Rect, width: F64)
  | disc(center: Point, diameter: F64)
  | area(Rect)

pub fn pixel_center(x: Int, y: Int) -> Point {
  Point { x: (F64(x) + 0.5) * pixel_mm, y: (F64(y) + 0.5) * pixel_mm }
}

// Returns the row or column that holds a position, which may be off the sheet.
pub fn pixel_at(mm: F64) -> Int {
  (mm * F64(pixels_per_mm)).floor().to_int() else panic("positions are on or near the page")
}

pub fn Point.distance(self, other: Point) -> F64 {
  ((@x - other.x).powi(2) + (@y - other.y).powi(2)).sqrt()
}

pub fn Rect.around(a: Point, b: Point) -> Rect {
  Rect { left: min(a.x, b.x), top: min(a.y, b.y), right: max(a.x, b.x), bottom: max(a.y, b.y) }
}

pub fn Rect.grown(self, margin: F64) -> Rect {
  Rect {
    left: @left - margin,
    top: @top - margin,
    right: @right + margin,
    bottom: @bottom + margin,
  }
}

// Returns them clockwise, from the top left.
pub fn Rect.corners(self) -> [Point; 4] {
  [
    Point { x: @left, y: @top },
    Point { x: @right, y: @top },
    Point { x: @right, y: @bottom },
    Point { x: @left, y: @bottom },
  ]
}

pub fn Rect.shorter_side(self) -> F64 { min(@right - @left, @bottom - @top) }

pub fn Rect.distance(self, point: Point) -> F64 {
  max(max(@left - point.x, point.x - @right), max(@top - point.y, point.y - @bottom))
}

pub fn Shape.bounds(self) -> Rect {
  match self {
    :stroke(from, to, width) => Rect.around(from, to).grown(width / 2.0)
    :frame(rect, _) | :area(rect) => rect
    :disc(center, diameter) => Rect.around(center, center).grown(diameter / 2.0)
  }
}

// Moves every edge outward. A frame's inner edges move too.
pub fn Shape.grown(self, margin: F64) -> Shape {
  match self {
    :stroke(from, to, width) => {
      share = margin / from.distance(to)
      (dx, dy) = ((to.x - from.x) * share, (to.y - from.y) * share)
      (start, end) =
        (Point { x: from.x - dx, y: from.y - dy }, Point { x: to.x + dx, y: to.y + dy })
      :stroke(start, end, width + 2.0 * margin)
    }
    :frame(outside, width) => :frame(outside.grown(margin), width + 2.0 * margin)
    :disc(center, diameter) => :disc(center, diameter + 2.0 * margin)
    :area(rect) => :area(rect.grown(margin))
  }
}

pub fn Shape.thickness(self) -> F64 {
  match self {
    :stroke(_, _, width) | :frame(_, width) | :disc(_, width) => width
    :area(rect) => rect.shorter_side()
  }
}

// Returns the inside of a frame, unless its sides fill it. Other shapes have none.
pub fn Shape.opening(self) -> Rect? {
  :frame(outside, width) = self else return none
  if outside.shorter_side() > 2.0 * width { outside.grown(-width) } else { none }
}

// Returns a frame's four sides, which overlap at its corners. Other shapes have none.
pub fn Shape.sides(self) -> List<Shape> {
  :frame(outside, width) = self else return []
  [
    :area(Rect { ..outside, bottom: outside.top + width }),
    :area(Rect { ..outside, top: outside.bottom - width }),
    :area(Rect { ..outside, right: outside.left + width }),
    :area(Rect { ..outside, left: outside.right - width }),
  ]
}

// Returns how far a point is from the shape's edge, which is negative inside it. Near a corner the
// answer may be too small, but it's never too large, which the searches below rely on.
pub fn Shape.distance(self, point: Point) -> F64 {
  match self {
    :stroke(from, to, width) => {
      length = from.distance(to)
      (dx, dy) = ((to.x - from.x) / length, (to.y - from.y) / length)
      along = (point.x - from.x) * dx + (point.y - from.y) * dy
      across = (point.y - from.y) * dx - (point.x - from.x) * dy
      max(max(-along, along - length), across.abs() - width / 2.0)
    }
    :frame(outside, width) => max(outside.distance(point), -outside.distance(point) - width)
    :disc(center, diameter) => center.distance(point) - diameter / 2.0
    :area(rect) => rect.distance(point)
  }
}

// Visits each pixel that the shape covers, even past the sheet's edge, with the share it covers.
pub fn Shape.each_pixel(self, visit: fn(Int, Int, F64)) {
  bounds = @bounds().grown(pixel_mm)
  last_x = pixel_at(bounds.right)
  for y in pixel_at(bounds.top)..=pixel_at(bounds.bottom) {
    var x = pixel_at(bounds.left)
    while x <= last_x {
      gap = @distance(pixel_center(x, y))
      share = min(0.5 - gap / pixel_mm, 1.0)
      if share > 0.0 { visit(x, y, share) }

      // Striding over empty paper keeps long diagonals and large boxes cheap.
      x += max(pixel_at(gap), 1)
    }
  }
}

// Shapes that come this close to one point count as touching.
const touch_mm = 0.01

pub fn Shape.touches(self, other: Shape) -> Bool {
  (a, b) = (@bounds().grown(touch_mm), other.bounds().grown(touch_mm))
  (left, right) = (max(a.left, b.left), min(a.right, b.right))
  (top, bottom) = (max(a.top, b.top), min(a.bottom, b.bottom))
  if left > right or top > bottom { return false }

  center = Point { x: (left + right) / 2.0, y: (top + bottom) / 2.0 }
  @touches_in_square(other, center, max(right - left, bottom - top) / 2.0)
}

// Quarters the square until it's clear of either shape, or its center is on both.
fn Shape.touches_in_square(self, other: Shape, center: Point, half_side: F64) -> Bool {
  gap = max(@distance(center), other.distance(center))
  if gap <= touch_mm { return true }
  if gap > half_side * 1.5 { return false }

  step = half_side / 2.0
  [(-step, -step), (step, -step), (-step, step), (step, step)].any(((dx, dy)) => {
    @touches_in_square(other, Point { x: center.x + dx, y: center.y + dy }, step)
  })
}
