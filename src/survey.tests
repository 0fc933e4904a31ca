import ./baseline { Baseline }
import ./course { Course }
import ./description
import ./layout { Layout }
import ./machine { Machine, Model }
import ./owners { Owners }
import ./shape { Point }
import ./turn { Turn }

// Surveys a made-up copy of `marks`, which looks like `copied` printed on a fresh page.
fn surveyed(marks: Str, copied: Str) -> Survey {
  page = description.parse("page 8 6\n{marks}").page
  original = page.print()
  owners = Owners.original(page, original)
  sheet = description.parse("page 8 6\n{copied}").page.print()
  machine = Machine { ..Model.office.machine(), skew: 0.0 }
  (layout, baseline) = (Layout(page.marks), Baseline(page, original, owners))
  followed =
    owners.follow(sheet, Turn(page.width, page.height, 0.0), 0.2, page.marks.map(_ => false))
  course = Course(page.width, page.height).after(machine)
  scene = Scene { layout, baseline, sheet, owners: followed, course }
  survey(scene, Tables.find(layout), Wear {}.after(machine))
}

fn Survey.pieces(self) -> List<Int> { @conditions.map(condition => condition.pieces) }

fn Survey.pairs(self) -> List<(Int, Int)> {
  @contacts.map(contact => (contact.first, contact.second))
}

const frame = "box frame at 1 1 size 6 4 width 0.5\n"
const row = "line row from 1 3 to 7 3 width 0.1\n"

test "lines that cross are each in one piece, and have no contact to report" {
  marks = frame + row + "line column from 4 1 to 4 5 width 0.3"
  expect surveyed(marks, marks).pieces() == [1, 1, 1]
  expect surveyed(marks, marks).contacts == []
}

test "a gap splits a line, though a frame still joins its ends" {
  gapped = "line a from 1 3 to 3 3 width 0.1\nline b from 3.2 3 to 7 3 width 0.1"
  expect surveyed(frame + row, frame + gapped).pieces() == [1, 2]
}

test "stubs on a frame don't keep a line alive" {
  thicker_frame = "box frame at 0.9 0.9 size 6.2 4.2 width 0.7"
  expect surveyed(frame + row, thicker_frame).conditions[1]
    == Condition { pieces: 0, is_visible: false, is_clogged: false }
}

test "a dot on a heavier line is visible for as long as it keeps its ink" {
  marks = frame + "dot bump at 1.55 3 size 0.3"
  expect surveyed(marks, marks).pieces() == [1, 1]
}

test "a line that turns gray is visible, but has no pieces" {
  expect surveyed(row, "gray a at 1 2.95 size 6 0.1 tone 30").conditions
    == [Condition { pieces: 0, is_visible: true, is_clogged: false }]
}

const rules = "line a from 1 2 to 7 2 width 0.2\nline b from 1 2.5 to 7 2.5 width 0.2\n"
const blot = "dot blot at 5 2.25 size 0.5\n"

test "a blot across a gap is a contact, on white paper or on gray" {
  ground = each("", "gray ground at 0 0 size 8 6 tone 20")
  expect surveyed(rules + ground, rules + ground).contacts == []
  found = surveyed(rules + ground, rules + blot + ground)
  expect found.pairs() == [(0, 1)]
  expect found.contacts[0].place.distance(Point { x: 5.0, y: 2.25 }) < 0.4
  expect found.pieces().sum() == 2
}

test "a box is clogged when its inside is all but solid" {
  box = "box a at 1 1 size 2 2 width 0.2"
  expect not surveyed(box, "box a at 1 1 size 2 2 width 0.7").conditions[0].is_clogged
  expect surveyed(box, "box a at 1 1 size 2 2 width 0.9").conditions[0].is_clogged
}

test "a gray area that goes solid swallows the line on it" {
  found = surveyed(row + "gray a at 0 2 size 8 2 tone 60", "gray a at 0 2 size 8 2 tone 100")
  expect found.conditions[1].is_clogged
  expect found.pairs() == [(0, 1)]
  expect found.pieces() == [1, 1]
}

test "a gray's loose dot is a piece however close it is to a frame, but the frame's edge isn't" {
  tint = "gray tint at 1 1 size 6 4 tone 30\n"
  dots = "dot far at 4 3 size 0.2\ndot near at 1.75 3 size 0.12\n"
  thicker_frame = "box frame at 0.9 0.9 size 6.2 4.2 width 0.7\n"
  expect surveyed(frame + tint, thicker_frame + dots + each("", tint)).pieces() == [1, 2]
}

test "a gray that splits has no loose pieces while its parts stay stuck to other marks" {
  posts = "line a from 1 1 to 1 5 width 0.5\nline b from 7 1 to 7 5 width 0.5\n"
  halves = "gray left at 1 2.5 size 2 1 tone 100\ngray right at 5 2.5 size 2 1 tone 100\n"
  for (middle, pieces, loose) in [("", 2, 0), ("dot middle at 4 3 size 0.5", 3, 1)] {
    found = surveyed(posts + "gray band at 1 2.5 size 6 1 tone 70", posts + halves + middle)
    expect found.pieces() == [1, 1, pieces]
    expect found.conditions.map(condition => condition.loose_pieces) == [none, none, loose]
  }
}

// The tests from here on try both sides of a figure that README.md or NOTES.md gives.

test "a box is clogged when 1% of its inside is open, and not when 3% is" {
  for (width, is_clogged) in [(1.1, true), (1.025, false)] {
    found =
      surveyed("box a at 1 1 size 2.4 2.4 width 0.2", "box a at 1 1 size 2.4 2.4 width {width}")
    expect found.conditions[0].is_clogged == is_clogged
  }
}

test "a box that a line crosses holds its pieces together only within 1 mm of it" {
  gapped = "line a from 1 3 to 3.8 3 width 0.1\nline b from 4.2 3 to 7 3 width 0.1"
  for (distance, pieces) in [(0.9, 1), (1.1, 2)] {
    box = "box around at 3 {2.75 - distance} size 2 {0.5 + 2.0 * distance} width 0.2\n"
    expect surveyed(box + row, box + gapped).pieces() == [1, pieces]
  }
}

test "a line's stub on a frame shows it at 0.5 mm long, and not at 0.3 mm" {
  for (end, is_visible) in [(2.0, true), (1.8, false)] {
    found = surveyed(frame + row, frame + "line stub from 1 3 to {end} 3 width 0.1")
    expect found.conditions[1].is_visible == is_visible
  }
}

test "loose black beside a frame shows a gray only if it covers 1/200 of it" {
  // The gray shows on 15 square millimeters, so that takes a speck 0.75 mm long.
  for (length, is_visible) in [(0.9, true), (0.6, false)] {
    speck = "gray speck at 1.65 2.5 size 0.1 {length} tone 100"
    found = surveyed(frame + "gray tint at 1 1 size 6 4 tone 30", frame + speck)
    expect found.conditions[1].is_visible == is_visible
  }
}
