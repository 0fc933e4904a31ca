// Measures how much of a line or a box is left when it's copied by itself. One speck is still one
// piece, so to have survived isn't enough for a mend.
import parallel
import ./course { Course }
import ./crowds { crowds }
import ./description { Description }
import ./generation { last_sheet }
import ./page { Mark }
import ./scanner { mix }
import ./shape { Point, Shape, pixel_at, pixel_center, pixel_mm, rounding_mm }
import ./sheet { Sheet, is_black }
import ./tries { tries_at_once }
import ./wear { greatest_reach }

// Returns the lines and boxes among `marks` that keep less than four fifths of themselves in some
// try. Marks share a copy if no machine could carry one's ink to another.
pub fn worn_in_any_try(plan: Description, marks: [Int], seeds: [u64]) -> List<Int> {
  drawn = marks.filter(mark => has_length(plan.page.marks[mark]))
  carry = plan.machines.sum(machine => machine.reach())
  crowding = crowds(
    Description { page: plan.page.with_only(drawn), machines: plan.machines },
    List.filled(drawn.size, carry),
  )

  var course = Course(plan.page.width, plan.page.height)
  for machine in plan.machines { course = course.after(machine) }

  var worn = Set<Int>()
  for group in groups_apart(crowding) {
    apart = group.map(at => drawn[at])
    page = plan.page.with_only(apart)
    for batch in seeds.chunks(tries_at_once(page)) {
      found = parallel.map(batch, seed => {
        worn_on(last_sheet(page, plan.machines, seed), course, plan, apart)
      })

      for in_try in found { worn.extend(in_try) }
    }
  }

  worn.keys()
}

// Puts each mark in the first group that has none of those that crowd it.
fn groups_apart(crowding: [Set<Int>]) -> List<List<Int>> {
  var groups = List<Set<Int>>()
  for mark, crowd in crowding {
    if edit groups.first_where(group => not crowd.has_any(group)) is some(group) {
      group.add(mark)
    } else {
      groups.push(Set.of([mark]))
    }
  }

  groups.map(group => group.keys())
}

// Returns those of the lines and boxes among `marks` that have too little black on the page's last
// `sheet`. Other marks' black counts too, if it's close.
pub fn worn_on(sheet: Sheet, course: Course, plan: Description, marks: [Int]) -> List<Int> {
  last = LastCopy { sheet, course, reach: greatest_reach(plan.machines) }
  marks.filter(
    mark => has_length(plan.page.marks[mark]) and last.has_worn(plan.page.marks[mark].shape)
  )
}

fn has_length(mark: Mark) -> Bool { mark.kind is :line | :box }

// The middle of a line, or of one side of a box. A side runs clockwise, and black that's more than
// `depth` to its right is the opposite side's.
data Stretch { from: Point, to: Point, depth: F64 = F64.infinity() }

fn stretches_of(shape: Shape) -> List<Stretch> {
  if shape is :stroke(from, to, _) { return [Stretch { from, to }] }

  outside = shape.bounds()
  corners = outside.grown(-min(shape.thickness(), outside.shorter_side() / 2.0) / 2.0).corners()
  List.filled_by(4, side => {
    (from, to) = (corners[side], corners[(side + 1) % 4])
    Stretch { from, to, depth: to.distance(corners[(side + 2) % 4]) / 2.0 }
  })
}

// `reach` is how far an edge may have moved.
type LastCopy { sheet: read Sheet, course: read Course, reach: F64 }

fn LastCopy.has_worn(self, shape: Shape) -> Bool {
  places = stretches_of(shape).flat_map(stretch => @black_along(stretch, shape.thickness()))
  5 * places.count(has_black => has_black) < 4 * places.size
}

// Cuts the stretch into steps of about a pixel, and says of each that has stayed on the sheet
// whether there's black across from it.
fn LastCopy.black_along(self, stretch: Stretch, width: F64) -> List<Bool> {
  (from, to) = (@course.on_copy(stretch.from), @course.on_copy(stretch.to))
  length = from.distance(to)
  (dx, dy) = ((to.x - from.x) / length, (to.y - from.y) / length)
  steps = max(pixel_at(length + pixel_mm / 2.0), 1)
  step = length / F64(steps)

  // A pixel casts a longer shadow on a slanted line.
  half_shadow = (dx.abs() + dy.abs()) * pixel_mm / 2.0 + rounding_mm
  var has_black = List.filled(steps, false)
  Shape.stroke(from, to, width + 2.0 * @reach).each_pixel((x, y, _) => {
    center = pixel_center(x, y)
    along = (center.x - from.x) * dx + (center.y - from.y) * dy
    across = (center.y - from.y) * dx - (center.x - from.x) * dy
    if not is_black(@sheet.at(x, y)) or across > stretch.depth { return }

    first = ((along - half_shadow) / step - 0.5).ceil().to_int_clamped(0, steps)
    end = ((along + half_shadow) / step + 0.5).floor().to_int_clamped(0, steps)
    for at in first..end { has_black[at] = true }
  })

  var kept = List<Bool>()
  for at, is_found in has_black {
    share = (F64(at) + 0.5) / F64(steps)
    place = Point {
      x: mix(stretch.from.x, stretch.to.x, share),
      y: mix(stretch.from.y, stretch.to.y, share),
    }

    if not @course.has_lost(place, -rounding_mm) { kept.push(is_found) }
  }

  kept
}
