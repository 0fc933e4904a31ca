// What a mend has to leave as it was in the original, so that it can't hide damage by drawing it.
import ./faces { Face }
import ./generation { Generation }
import ./page { Mark }
import ./shape { Point, Rect, pixel_at, pixel_center, rounding_mm }
import ./tables { gaps_in }

type Tie =
  | touches(Int)
  | joined(Int)                                 // Black joins it to that mark, touching or not.
  | gap(table_box: Int, inner: Int, side: Int)  // It's one of these two, and they have this gap.
  | bridges                                     // It's a gray whose black joins the marks on it.

// One mark in the original. `opening` is the part that can still clog, and `rim` is a gray's.
pub type Traits { pub readonly is_visible: Bool, ties: Set<Tie>, opening: Rect?, rim: Int? }

pub fn traits_of(original: Generation) -> List<Traits> {
  var traits = List.filled_by(original.layout.marks.size, index => {
    (placed, condition) = (original.layout.marks[index], original.survey.conditions[index])
    var ties = Set.of(placed.touching.map(other => Tie.touches(other)))
    if placed.mark.kind == :gray and condition.pieces > 0 and ties.size > 1 { ties.add(:bridges) }
    face = original.baseline.faces.get(index)
    opening = if condition.is_clogged { none } else { open_part(placed.mark, face) }
    Traits { is_visible: condition.is_visible, ties, opening, rim: face?.rim }
  })

  for contact in original.survey.contacts {
    traits[contact.first].ties.add(:joined(contact.second))
    traits[contact.second].ties.add(:joined(contact.first))
  }

  for index, placed in original.layout.marks {
    for (inner, side) in gaps_in(placed, original.layout) {
      for mark in [index, inner] { traits[mark].ties.add(:gap(index, inner, side)) }
    }
  }

  traits
}

// Returns a box's inside, or the core of a gray that wasn't drawn solid.
fn open_part(mark: Mark, face: read Face?) -> Rect? {
  if face is some(gray) {
    return if mark.has_solid_tone() { none } else { gray.core() }
  }

  opening = try mark.shape.opening()
  if opening.shorter_side() > rounding_mm { opening } else { none }
}

pub fn Traits.is_true_to(self, before: Traits) -> Bool {
  @is_visible == before.is_visible and @ties == before.ties and @is_as_open_as(before)
}

// An opening that's narrower than a pixel can print solid, and would then never be said to clog.
fn Traits.is_as_open_as(self, before: Traits) -> Bool {
  if before.opening is none or @opening == before.opening { return true }
  opening = @opening else return false
  middle = Point {
    x: (opening.left + opening.right) / 2.0,
    y: (opening.top + opening.bottom) / 2.0,
  }

  opening.distance(pixel_center(pixel_at(middle.x), pixel_at(middle.y))) < -rounding_mm
}

// Says whether so little of a gray shows now that it's judged closer to its edges than before.
pub fn Traits.is_narrower_than(self, before: Traits) -> Bool {
  @rim is some(now) and before.rim is some(was) and now < was
}
