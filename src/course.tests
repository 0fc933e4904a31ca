import ./machine { Model }

// The page is 4 mm across and 2 mm down.
fn turned_by(skews: [F64]) -> Course {
  var course = Course(80, 40)
  for skew in skews {
    course = course.after(Machine { ..Model.office.machine(), skew })
  }

  course
}

test "skews add up, and a pixel leads back to where it was drawn" {
  (course, drawn) = (turned_by([45.0, 45.0]), Point { x: 2.525, y: 0.975 })
  expect course.skew == 90.0
  expect course.on_copy(drawn).distance(pixel_center(40, 30)) < 1e-9
  expect course.on_original(40, 30).distance(drawn) < 1e-9
}

test "a place that has left the sheet is still lost when the page is turned back" {
  corner = Point { x: 0.1, y: 0.1 }
  expect turned_by([30.0, -30.0]).has_lost(corner, 0.0)
  expect not turned_by([0.0]).has_lost(corner, 0.0) and turned_by([0.0]).has_lost(corner, 0.2)
  expect not turned_by([]).has_lost(corner, 0.2)
}
