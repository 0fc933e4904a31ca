// A table is a box with a mark that touches it, reaches inside it, and misses one of its sides. The
// two have a gap to lose there, which is judged as if the box had been drawn as four lines.
import ./layout { Layout, Placed }
import ./page { Mark }
import ./shape { Point, Shape, pixel_mm }

// `lined` is the page with each table drawn that way. Its marks are called parts, so a part is one
// side of a table, or the whole of any other mark.
pub type Tables {
  pub readonly lined: Layout,
  pub readonly marks: List<Int>,  // the mark that each part belongs to
  parts: List<List<Int>>,         // each mark's parts
  gaps: Set<(Int, Int)>,          // a mark, and a side that it misses
  inner_marks: Set<Int>,          // the marks in `gaps`
  missed_sides: Set<Int>,         // the sides in `gaps`
}

// Returns none if the page has no tables.
pub fn Tables.find(layout: Layout) -> Tables? {
  gaps_by_mark = layout.marks.map(placed => gaps_in(placed, layout))
  if gaps_by_mark.all(found => found.is_empty()) { return none }

  var lined = List<Mark>(), marks = List<Int>(), parts = List<List<Int>>()
  var gaps = Set<(Int, Int)>(), inner_marks = Set<Int>(), missed_sides = Set<Int>()
  for index, placed in layout.marks {
    for (other, side) in gaps_by_mark[index] {
      gaps.add((other, lined.size + side))
      inner_marks.add(other)
      missed_sides.add(lined.size + side)
    }

    whole = placed.mark.shape
    shapes: List<Shape> = if gaps_by_mark[index].is_empty() { [whole] } else { whole.sides() }
    parts.push(List.filled_by(shapes.size, side => lined.size + side))
    for shape in shapes {
      lined.push(Mark { ..placed.mark, shape })
      marks.push(index)
    }
  }

  Tables { lined: Layout(lined), marks, parts, gaps, inner_marks, missed_sides }
}

// Returns each mark that touches a box and reaches inside it, with the index of each side it
// misses.
pub fn gaps_in(box: Placed, layout: Layout) -> List<(Int, Int)> {
  opening = box.mark.shape.opening() else return []

  // Without the margin, a mark that's only flush with the opening would count.
  inside = Shape.area(opening.grown(-pixel_mm / 2.0))
  var gaps = List<(Int, Int)>()
  for other in box.touching {
    shape = layout.marks[other].mark.shape
    if not shape.touches(inside) { continue }
    for index, side in box.mark.shape.sides() {
      if not shape.touches(side) { gaps.push((other, index)) }
    }
  }

  gaps
}

// Returns the mark's parts that border one of the gaps. No others need to be searched from.
pub fn Tables.parts_with_gaps(self, mark: Int) -> List<Int> {
  @parts[mark].filter(part => @inner_marks.has(mark) or @missed_sides.has(part))
}

// Returns the mark's part that was drawn nearest to a point of the original.
pub fn Tables.part_at(self, mark: Int, point: Point) -> Int {
  if @parts[mark] is [only] { return only }
  @parts[mark].min_by(part => @lined.marks[part].mark.shape.distance(point))
    else panic("every mark has a part")
}

// Says whether one part is a table's side, and the other belongs to a mark that misses it.
pub fn Tables.has_gap(self, part: Int, other: Int) -> Bool {
  @gaps.has((@marks[part], other)) or @gaps.has((@marks[other], part))
}
