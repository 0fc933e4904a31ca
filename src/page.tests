import ./shape { Point, Rect, pixel_center }
import ./sketches { sketch }

fn point(x: F64, y: F64) -> Point { Point { x, y } }

fn printed(shape: Shape) -> Sheet {
  Page { width: 7, height: 5, marks: [Mark { name: "a", kind: :line, shape }] }.print()
}

test "a line that half covers a row of pixels leaves it gray" {
  expect sketch(printed(:stroke(point(0.05, 0.125), point(0.3, 0.125), 0.1)))
    == [".......", ".+++++.", ".#####.", ".+++++.", "......."]
}

test "a box's outline lies inside its size" {
  expect sketch(printed(:frame(Rect.around(point(0.05, 0.05), point(0.3, 0.25)), 0.05)))
    == [".......", ".#####.", ".#...#.", ".#...#.", ".#####."]
}

test "a dot is cut off at the edge, and doesn't wrap around" {
  expect sketch(printed(:disc(point(0.025, 0.125), 0.15)))
    == [".......", "#+.....", "##.....", "#+.....", "......."]
}

test "the darker of two marks shows, in either order" {
  gray = Mark {
    name: "gray",
    kind: :gray,
    shape: :area(Rect.around(point(0.0, 0.0), point(0.15, 0.05))),
    tone: 0.2,
  }

  dot = Mark { name: "dot", kind: :dot, shape: :disc(point(0.075, 0.025), 0.05) }
  expect Page { width: 4, height: 1, marks: [gray, dot] }.print().ink == [51, 255, 51, 0]
  expect Page { width: 4, height: 1, marks: [dot, gray] }.print().ink == [51, 255, 51, 0]
}

test "striding over empty paper misses no pixel" (x: u8, y: u8, weight: u8) {
  from = point(1.234, 0.777)
  to = point(F64(x) / 100.0, F64(y) / 100.0)
  width = 0.05 + F64(weight) / 200.0
  shapes: List<Shape> = [
    :stroke(from, to, width),
    :frame(Rect.around(from, to), width),
    :disc(to, width),
  ]
  for shape in shapes {
    sheet = Page { width: 50, height: 50, marks: [Mark { name: "a", kind: :line, shape }] }.print()
    expect sheet.ink == List.filled_by(
      2500,
      at => ink_of(0.5 - shape.distance(pixel_center(at % 50, at / 50)) * 20.0),
    )
  }
}
