// How the page has been turned on its way from the original to one copy.
import ./machine { Machine }
import ./shape { Point, Rect, pixel_center, pixel_mm }
import ./sheet { Side }
import ./turn { Turn }

// Each turn leads all the way from the original to a copy.
pub type Course {
  width: Side,
  height: Side,
  pub readonly skew: F64,  // in degrees, since the original
  turn: Turn,              // to this copy
  turns: List<Turn>,       // to each copy so far
}

// The original's course, which hasn't begun. The sides are in pixels.
pub fn Course.new(width: Side, height: Side) -> Course {
  Course { width, height, skew: 0.0, turn: Turn(width, height, 0.0), turns: [] }
}

pub fn Course.after(self, machine: Machine) -> Course {
  skew = @skew + machine.skew
  turn = Turn(@width, @height, skew)
  Course { width: @width, height: @height, skew, turn, turns: (copy @turns) + [turn] }
}

// Returns where a point of the original is on the copy.
pub fn Course.on_copy(self, point: Point) -> Point { @turn.apply(point) }

// Returns where a pixel of the copy was on the original.
pub fn Course.on_original(self, x: Int, y: Int) -> Point { @turn.undo(pixel_center(x, y)) }

// Says whether a point of the original has ever failed to stay `margin` millimeters inside the
// sheet.
pub fn Course.has_lost(self, point: Point, margin: F64) -> Bool {
  (right, bottom) = (F64(@width) * pixel_mm, F64(@height) * pixel_mm)
  inside = Rect { left: 0.0, top: 0.0, right, bottom }.grown(-margin)
  @turns.any(turn => inside.distance(turn.apply(point)) > 0.0)
}
