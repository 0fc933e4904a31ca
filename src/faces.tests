import ./description
import ./sheet { ink_of }

fn face_of(marks: Str) -> Face {
  page = description.parse("page 12 8\n{marks}").page
  Face(page.marks[0].shape.bounds(), ink_of(page.marks[0].tone), page.print())
}

// Returns the rim of the first mark's face, and its area in square millimeters.
fn measured(marks: Str) -> (Int, F64) {
  face = face_of(marks)
  (face.rim, F64(area_of(face.spans)) / 400.0)
}

const tint = "gray tint at 1 1 size 10.7 5.7 tone 40\n"

test "a face leaves out a darker mark and its rim, even one that's only close by" {
  expect measured(tint) == (7, 50.0)
  expect measured(tint + "line rule from 6 0 to 6 8 width 0.3") == (7, 45.0)
  expect measured(tint + "gray panel at 0 0 size 6 8 tone 41") == (7, 25.0)
  expect measured("gray strip at 1 1 size 10.2 0.4 tone 40") == (7, 2.0)
  expect measured("gray strip at 1 1 size 10.2 0.4 tone 40\ngray bar at 0 0 size 12 0.85 tone 100")
    == (7, 1.0)
}

test "a mark that's no darker hides nothing" {
  expect measured(tint + "gray panel at 0 0 size 8 8 tone {each(30, 40)}") == (7, 50.0)
}

test "the rim is narrowed only as far as leaves a square millimeter, or a tenth of what shows" {
  for (shown, rim) in [(0.9, 7), (0.75, 6), (0.4, 3), (0.05, 0)] {
    expect measured(tint + "gray banner at 0 0 size 12 {6.7 - shown} tone 100").0 == rim
  }

  for (inside, rim) in [(1.1, 7), (1.0, 6)] {
    side = inside + 0.4
    expect measured(
      "gray tint at 1 1 size {side} {side} tone 40\nbox a at 1 1 size {side} {side} width 0.2"
    ).0 == rim
  }
}

test "a gray that's wholly covered has no face" {
  expect measured(tint + "gray banner at 0 0 size 12 8 tone 100").1 == 0.0
}

test "a face is a sliver if it shows less than about 0.5 mm wide" {
  for (marks, is_sliver) in [
    ("gray strip at 1 1.1 size 10 0.5 tone 40", false),
    ("gray strip at 1 1.1 size 10 0.45 tone 40", true),
    (tint + "gray banner at 0 0 size 12 6.2 tone 100", false),
    (tint + "gray banner at 0 0 size 12 6.3 tone 100", true),
  ] {
    expect face_of(marks).is_sliver() == is_sliver
  }
}
