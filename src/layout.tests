import ./description
import ./shape { Rect }

fn laid_out(marks: Str) -> Layout { Layout(description.parse("page 10 10\n{marks}").page.marks) }

test "marks touch when they cross or abut, but not when one is inside a box" {
  layout = laid_out("""
    box frame at 1 1 size 8 8 width 0.5
    line abuts from 1.5 3 to 6 3 width 0.1
    line crosses from 3 2 to 7 6 width 0.2
    line beside from 3 2.4 to 3.3 2.7 width 0.1
    dot inside at 3 7 size 1
    """)
  expect layout.marks.map(placed => placed.touching.keys()) == [[1], [0, 2], [1], [], []]
}

test "two dots touch just when their radii span the distance" (x: u8, y: u8, size: u8) {
  center = Point { x: F64(x) / 50.0, y: F64(y) / 50.0 }
  diameter = 0.1 + F64(size) / 25.0
  gap = center.distance(Point { x: 1.0, y: 2.0 }) - 0.5 - diameter / 2.0
  touches = Shape.disc(center, diameter).touches(:disc(Point { x: 1.0, y: 2.0 }, 1.0))
  if gap <= 0.0 { expect touches }
  if gap > 0.021 { expect not touches }
}

test "only the bolder of two marks has a fringe" {
  layout = laid_out("line heavy from 1 1 to 1 9 width 0.6\nline thin from 1 5 to 9 5 width 0.1")
  expect layout.is_in_fringe(layout.marks[1], Point { x: 1.6, y: 5.0 })
  expect not layout.is_in_fringe(layout.marks[1], Point { x: 1.7, y: 5.0 })
  expect not layout.is_in_fringe(layout.marks[0], Point { x: 1.0, y: 5.0 })
}

test "a mark that's solid as drawn has nothing to clog" {
  layout = laid_out("""
    box open at 1 1 size 2 2 width 0.5
    box solid at 4 1 size 1 2 width 0.5
    gray bar at 1 5 size 2 2 tone 100
    """)
  expect layout.marks.map(placed => placed.mark.shape.opening())
    == [Rect { left: 1.5, top: 1.5, right: 2.5, bottom: 2.5 }, none, none]
  expect layout.marks[2].mark.has_solid_tone()
}

test "the tiles miss no part of a fringe" (x: u8, y: u8) {
  layout = laid_out(
    "gray ground at 0 0 size 10 10 tone 5\nline a from 3.5 3.55 to {F64(x) / 26.0} {4.0 + F64(y) / 50.0}"
  )
  for at in 0..10_000 {
    point = Point { x: F64(at % 100) / 10.0, y: F64(at / 100) / 10.0 }
    expect layout.is_in_fringe(layout.marks[0], point)
      == (layout.marks[1].mark.shape.distance(point) <= 0.35)
  }
}

test "the tiles miss no mark that touches, and none within a millimeter" (places: [u8; 10]) {
  mm = places.map(place => F64(place) / 26.0)
  layout = laid_out("""
    line a from {mm[0]} 0 to {mm[1]} {0.1 + mm[2]} width {0.05 + mm[3]}
    dot b at {mm[4]} {mm[5]} size {0.1 + mm[6]}
    box c at {mm[7] / 2.0} {mm[8] / 2.0} size 5 {0.1 + mm[9] / 2.0}
    """)
  for index, placed in layout.marks {
    for other_index, other in layout.marks {
      expect placed.touching.has(other_index)
        == (other_index != index and placed.mark.shape.touches(other.mark.shape))
    }

    for at in 0..2500 {
      point = Point { x: F64(at % 50) / 5.0, y: F64(at / 50) / 5.0 }
      expect layout.has_mark_within(1.0, point, other => other == index)
        == (placed.mark.shape.distance(point) <= 1.0)
    }
  }
}
