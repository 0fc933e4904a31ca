// What's known of each mark from the original, and is needed to judge its copies.
import parallel
import ./owners { Owners }
import ./page { Mark, Page }
import ./shape { Point, Rect }
import ./sheet { Sheet }

// Ink this close to a heavier mark may be just that mark's ragged edge.
const fringe_mm = 0.35

// The share of ink at which a box or a gray area counts as solid.
pub const solid_share = 0.98

pub type Placed {
  pub readonly mark: Mark,
  pub readonly touching: Set<Int>,  // the marks that it was drawn touching
  heavier: List<Mark>,              // those of them that should outlast it
  pub readonly original_ink: Int,
}

pub fn lay_out(page: Page, sheet: Sheet, owners: Owners) -> List<Placed> {
  var ink = List.filled(page.marks.size, 0)
  for y in 0..sheet.height {
    for x, pixel in sheet.row(y) {
      if owners.at(x, y) is some(owner) { ink[owner] += pixel }
    }
  }

  parallel.filled_by(page.marks.size, index => {
    mark = page.marks[index]
    var touching = Set<Int>(), heavier = List<Mark>()
    for other_index, other in page.marks {
      if other_index == index or not mark.shape.touches(other.shape) { continue }
      touching.add(other_index)
      if is_heavier(other, mark) { heavier.push(other) }
    }

    Placed { mark, touching, heavier, original_ink: ink[index] }
  })
}

fn is_heavier(a: Mark, b: Mark) -> Bool {
  if a.tone == b.tone { a.shape.thickness() > b.shape.thickness() } else { a.tone > b.tone }
}

// When a hairline vanishes, it leaves stubs where it met a frame. They lie in the frame's fringe.
pub fn Placed.is_in_fringe(self, point: Point) -> Bool {
  @heavier.any(other => other.shape.distance(point) <= fringe_mm)
}

// Returns the part of the mark that can clog: the inside of a box, or a gray area less its rim.
pub fn Placed.opening(self) -> Rect? {
  match @mark.shape {
    :frame(outside, width) if outside.shorter_side() > 2.0 * width => outside.grown(-width)
    :area(rect) if @mark.tone < solid_share =>
      rect.grown(-min(fringe_mm, rect.shorter_side() / 4.0))
    :frame(_, _) | :area(_) | :stroke(_, _, _) | :disc(_, _) => none
  }
}
