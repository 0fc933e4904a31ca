// Reads from a picture how much of a line or a box is left, for tests. The mark is really alone on
// its page, so all the black there is its own.
import ./description
import ./generation { Generation }
import ./page { Page }
import ./shape { Point, Shape }
import ./turn { Turn }

// Returns the places along the middle of a line or of a box's sides, 0.05 mm apart, each with the
// direction that the mark runs in there.
fn places_along(shape: Shape) -> List<(Point, Point)> {
  var ends = List<(Point, Point)>()
  if shape is :stroke(from, to, _) { ends.push((from, to)) }
  if shape is :frame(outside, width) {
    middle = outside.grown(-min(width / 2.0, outside.shorter_side() / 4.0))
    for y in [middle.top, middle.bottom] {
      ends.push((Point { x: middle.left, y }, Point { x: middle.right, y }))
    }

    for x in [middle.left, middle.right] {
      ends.push((Point { x, y: middle.top }, Point { x, y: middle.bottom }))
    }
  }

  ends.flat_map(((from, to)) => {
    (dx, dy, length) = (to.x - from.x, to.y - from.y, from.distance(to))
    count = (length * 20.0).round().to_int_clamped(1, 100_000)
    List.filled_by(count, at => {
      share = (F64(at) + 0.5) / F64(count)
      (
        Point { x: from.x + share * dx, y: from.y + share * dy },
        Point { x: dx / length, y: dy / length },
      )
    })
  })
}

// How far `point` is ahead of `place` in this direction.
fn ahead(point: Point, place: Point, direction: Point) -> F64 {
  (point.x - place.x) * direction.x + (point.y - place.y) * direction.y
}

// Says whether the described mark has black along four fifths of what stays on the sheet. A dot or
// a gray has no length to lose.
pub fn keeps_four_fifths(text: Str, mark: Int, seed: u64) -> Bool {
  plan = description.parse(text)
  (page, shape) = (plan.page, plan.page.marks[mark].shape)
  var latest = Generation.original(Page { ..page, marks: [page.marks[mark]] })
  var places = places_along(shape), turn = Turn(page.width, page.height, 0.0)
  for machine in plan.machines {
    latest = latest.through(machine, seed)
    turn = Turn(page.width, page.height, latest.course.skew)
    places.retain(((place, _)) => {
      point = turn.apply(place)
      0.0 <= point.x * 20.0 <= F64(page.width) and 0.0 <= point.y * 20.0 <= F64(page.height)
    })
  }

  // The corners and the center of each black pixel, where they'd be on the original.
  var blacks = List<List<Point>>()
  for at, ink in latest.sheet.ink {
    if ink < 128 { continue }
    (x, y) = (F64(at % page.width), F64(at / page.width))
    blacks.push([(0.5, 0.5), (0.0, 0.0), (1.0, 0.0), (0.0, 1.0), (1.0, 1.0)].map(((dx, dy)) => {
      turn.undo(Point { x: (x + dx) / 20.0, y: (y + dy) / 20.0 })
    }))
  }

  bounds = shape.bounds()
  heart = Point { x: (bounds.left + bounds.right) / 2.0, y: (bounds.top + bounds.bottom) / 2.0 }
  covered = places.count(((place, along)) => blacks.any(pixel => {
    across = Point { x: along.y, y: along.x }
    pixel.any(point => ahead(point, place, along) <= 1e-9)
      and pixel.any(point => ahead(point, place, along) >= -1e-9)
      and (shape is :stroke(_, _, _)
        or ahead(pixel[0], heart, across) * ahead(place, heart, across) >= 0.0)
  }))

  5 * covered >= 4 * places.size
}
