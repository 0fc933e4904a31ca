// These tests follow marks through made-up copies, to see whose each patch of black becomes.
import ./description
import ./machine { Model }

// Takes `marks` through made-up copies, each of which looks like its text printed on a fresh page.
// Returns every mark's count of pieces on the last, and the pairs that are in contact there.
fn after_copies(marks: Str, copies: [Text]) -> (List<Int>, List<(Int, Int)>) {
  machine = Machine { ..Model.office.machine(), skew: 0.0 }
  var latest = Generation.original(description.parse("page 6 4\n{marks}").page)
  for text in copies {
    sheet = description.parse("page 6 4\n{text}").page.print()
    course = latest.course.after(machine)
    owners = latest.owners_on(sheet, machine, course)
    scene = Scene { layout: latest.layout, baseline: latest.baseline, sheet, owners, course }
    measured = survey(scene, latest.tables, latest.wear.after(machine))
    latest = Generation { ..latest, sheet, course, survey: measured, owners }
  }

  (
    latest.survey.conditions.map(condition => condition.pieces),
    latest.survey.contacts.map(contact => (contact.first, contact.second)),
  )
}

// A block of ink, whose name only has to differ from the others'.
fn block(left: F64, top: F64, right: F64, bottom: F64, tone: Int = 100) -> Text {
  "gray \"{left} {top} {tone}\" at {left} {top} size {right - left} {bottom - top} tone {tone}\n"
}

const post = block(0.5, 0.5, 1.5, 3.5)

test "an edge that swells over a neighbor's blur is its own, however far it goes" {
  far = block(3.5, 0.5, 4.5, 3.5)
  blurred = post + far + block(1.5, 0.5, 3.5, 3.5, 30)
  swollen = block(0.5, 0.5, each(2.6, 3.4), 3.5)
  expect after_copies(post + far, [blurred, swollen + far]) == ([1, 1], [])
}

test "a bridge that stays behind on one mark is that mark's" {
  near = block(1.9, 0.5, 2.9, 3.5)
  (bridge, left_behind) = (block(1.5, 2.0, 1.9, 2.2), block(1.5, 2.0, 1.85, 2.2))
  expect after_copies(post + near, [post + near + bridge]) == ([1, 1], [(0, 1)])
  expect after_copies(post + near, [post + near + bridge, post + near + left_behind])
    == ([1, 1], [])
}

test "a row stays in contact with its table until it has parted from every side" {
  page = "box table at 0.5 0.5 size 5 2.1 width 0.5\nline row from 0.5 1.55 to 5.5 1.55 width 0.5\n"
  (above, below) = (page + block(2.0, 1.0, 2.3, 1.3), page + block(3.5, 1.8, 3.8, 2.1))
  expect after_copies(page, [above]) == ([1, 1], [(0, 1)])
  expect after_copies(page, [above, below]) == ([1, 1], [(0, 1)])
  expect after_copies(page, [above, below, page]) == ([1, 1], [])
  expect after_copies(page, [above, below, page, above]) == ([1, 1], [(0, 1)])
}

test "a loose speck between two marks is one mark's, and doesn't merge them" {
  near = block(1.9, 0.5, 2.9, 3.5)
  blurred = post + near + block(1.5, 0.5, 1.9, 3.5, 30)
  expect after_copies(post + near, [blurred, post + near + block(1.65, 2.0, 1.85, 2.2)])
    == ([1, 2], [])
}

test "a line that breaks just as one of its pieces joins a neighbor has done both" {
  arm = block(1.6, 2.0, 5.5, 2.1)
  joined_piece = block(1.5, 2.0, each(1.7, 2.5), 2.1)
  expect after_copies(post + arm, [post + joined_piece + block(3.0, 2.0, 5.5, 2.1)])
    == ([1, 2], [(0, 1)])
}

test "a hairline beside a heavy mark merges only if its own place is black" {
  hair = block(1.7, 0.5, 1.85, 3.5)
  first_copy = post + each(hair, block(1.7, 0.5, 1.85, 3.5, 40))
  expect after_copies(post + hair, [first_copy, block(0.5, 0.5, 1.85, 3.5)]) == ([1, 1], [(0, 1)])
  expect after_copies(post + hair, [first_copy, block(0.5, 0.5, 1.75, 3.5)]) == ([1, 0], [])
}

test "a gray that turns to dots merges with a line that a long chain of them joins" {
  shade = block(1.7, 0.5, 5.5, 3.5, 40)
  expect after_copies(post + shade, [post + block(1.5, 2.0, 3.0, 2.1)]) == ([1, 1], [(0, 1)])
  expect after_copies(post + shade, [post + block(1.5, 2.0, 1.8, 2.1)]) == ([1, 0], [])
}

test "the dots of a gray stay its own when they touch a line that was drawn on it" {
  ground = block(0.0, 0.0, 6.0, 4.0, 40)
  (touching, loose) = (block(1.5, 2.0, 1.8, 2.1), block(1.7, 2.0, 1.8, 2.1))
  expect after_copies(post + ground, [post + ground + touching, post + ground + loose]).0[0] == 1
}

test "a stray speck is no mark's piece, but joins the marks that come to touch it" {
  far = block(4.5, 0.5, 5.5, 3.5)
  speck = post + far + block(2.9, 2.0, 3.1, 2.2)
  expect after_copies(post + far, [speck, speck]) == ([1, 1], [])
  expect after_copies(post + far, [speck, post + far + block(1.5, 2.0, 4.5, 2.2)])
    == ([1, 1], [(0, 1)])
}
