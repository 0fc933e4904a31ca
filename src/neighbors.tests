// The claims on breaks trust each mark's count of pieces. These tests tie that count to the picture
// where marks have neighbors, and read the picture without the owners' help.
import ./copies { faithful, generations, machine_lines }
import ./description
import ./findings { Finding }
import ./generation { Generation }
import ./machine { Model }
import ./pictures { Pieces, black_pieces }
import ./shape { Shape, pixel_center }
import ./turn { Turn }

// How many millimeters each pixel of a generation is from a mark as it was drawn.
type Distances { width: Int, mm: List<F64> }

fn Distances.new(copied: Generation, shape: Shape) -> Distances {
  (width, height) = (copied.sheet.width, copied.sheet.height)
  turn = Turn(width, height, copied.course.skew)
  mm = List.filled_by(width * height, at => {
    shape.distance(turn.undo(pixel_center(at % width, at / width)))
  })

  Distances { width, mm }
}

fn Distances.at(self, x: Int, y: Int) -> F64 { @mm[y * @width + x] }

fn shapes_in(text: Str) -> List<Shape> {
  description.parse(text).page.marks.map(mark => mark.shape)
}

fn counts(copied: Generation) -> List<Int> {
  copied.survey.conditions.map(condition => condition.pieces)
}

// A stock machine moves an edge by up to about 0.1 mm.
fn most_swell(copied: Generation) -> F64 { 0.1 * F64(copied.number) }

// Stock machines often break lines of these widths, and seldom wipe them out at once.
fn frail_width(weight: u8) -> F64 { 0.09 + F64(weight % 12) / 100.0 }

test "a hairline beside a rule has just the pieces on its side of the gap" (
  models: [Model; 3],
  weight: u8,
  seed: u8,
) {
  set_time_limit(120s)
  width = frail_width(weight)
  for gap in [0.3, 0.55] {
    level = 0.9 + gap + width / 2.0
    page = """
      page 4 2
      line rule from 0.3 0.6 to 3.7 0.6 width 0.6
      line hair from 0.3 {level} to 3.7 {level + 0.1} width {width}

      """
    for copied in generations(page + machine_lines(models), seed) {
      [rule, hair] = shapes_in(page).map(shape => Distances(copied, shape)) else panic("two marks")
      pieces = Pieces.of(copied.sheet)
      above = pieces.count_where((x, y) => rule.at(x, y) < hair.at(x, y) + 0.1)
      below = pieces.count_where((x, y) => hair.at(x, y) < rule.at(x, y) + 0.1)

      // Once black has reached the middle of the gap, a side no longer says whose a piece is.
      if above + below > pieces.count() { break }
      expect counts(copied) == [above, below]
      expect not copied.findings.any(finding => finding.event is :merged(_, _))
    }
  }
}

test "lines that cross each have the pieces along them, and never merge" (
  models: [Model; 3],
  weight: u8,
  is_hair_first: Bool,
  seed: u8,
) {
  set_time_limit(120s)
  hair = "line hair from 0.3 1.4 to 3.7 1.6 width {frail_width(weight)}\n"
  for width in [0.6, frail_width(weight / 12)] {
    post = "line post from 1.8 0.3 to 2.2 2.7 width {width}\n"
    page = "page 4 3\n" + if is_hair_first { hair + post } else { post + hair }
    for copied in generations(page + machine_lines(models), seed) {
      distances = shapes_in(page).map(shape => Distances(copied, shape))
      for mark, count in counts(copied) {
        (own, other) = (distances[mark], distances[1 - mark])
        pieces = Pieces.within(copied.sheet, (x, y) => own.at(x, y) <= 1.0)

        // A piece may be either's if it ends within README.md's limit of the other's swollen edge.
        limit = 0.35 + most_swell(copied)
        least = pieces.count_where((x, y) => other.at(x, y) > max(own.at(x, y), 0.0) + limit)
        most = pieces.count_where((x, y) => own.at(x, y) <= max(other.at(x, y), 0.0) + limit)
        expect least <= count <= most
      }

      expect not copied.findings.any(finding => finding.event is :merged(_, _))
    }
  }
}

test "a line that comes away from a post, and leaves no stub, has only shortened" {
  made = generations("""
    page 5 4
    line post from 1 0.5 to 1 3.5 width 0.6
    line arm from 1 2 to 4.5 1.9 width 0.1
    fax fine
    """)
  expect made.map(copied => black_pieces(copied.sheet)) == [1, 2]
  expect made[1].findings == []
}

fn line_on_gray(tone: Int, width: F64) -> Text {
  "page 4 3\ngray ground at 0 0 size 4 3 tone {tone}\nline rule from 0.3 1.4 to 3.7 1.55 width {width}\n"
}

test "a gray that turns to dots has all that are loose, and a line on it only those in its place" (
  model: Model,
  tone: u8,
  weight: u8,
  seed: u8,
) {
  set_time_limit(120s)
  for width in [0.6, frail_width(weight)] {
    page = line_on_gray(15 + tone % 30, width)
    for copied in generations(page + machine_lines([:photo, model]), seed) {
      [dots, line] = counts(copied) else panic("two marks")
      (rule, pieces) = (Distances(copied, shapes_in(page)[1]), Pieces.of(copied.sheet))
      on_line = pieces.count_where((x, y) => rule.at(x, y) <= most_swell(copied))
      expect line <= on_line and dots <= pieces.count()
      if width == 0.6 { expect line >= 1 }

      // Until it has black that's clear of the line, a light gray has no pieces.
      if pieces.count_where((x, y) => rule.at(x, y) > 0.6) > 0 {
        expect dots >= pieces.count() - on_line
        expect dots + line >= pieces.count()
      }
    }
  }
}

test "a gray hasn't broken again when one of its dots only drifts away from a line" {
  page =
    "page 4 2\ngray ground at 0 0 size 4 2 tone 22\nline rule from 0.3 0.9 to 3.7 1.05 width 0.6\n"
  made = generations(page + machine_lines([:photo, :fine, :office]), 137)
  expect made[2..].map(copied => Pieces.of(copied.sheet).count()) == [15, 15]
  expect made[2..].map(copied => counts(copied)) == [[14, 1], [14, 1]]
  expect made[3].findings == []
}

// Marks that are too sturdy to break, for a gray that covers a page of 6 by 4 mm.
const sturdy_marks = [
  "line rule from 0.3 1.9 to 5.7 2.05 width 0.75",
  "box field at 0.3 1 size 5.4 2 width 0.6",
  "dot stop at 3 2 size 1.5",
]

test "a gray never breaks on a copy that only makes its black grow" (
  models: [Model; 2],
  tone: u8,
  seed: u8,
) {
  set_time_limit(120s)
  swelling = faithful(spread: 0.05).repeat(3)
  for mark in sturdy_marks {
    for gray in ["0.3 0.3 size 5.4 3.4", "0.3 1.25 size 5.4 1.5"] {
      page = "page 6 4\ngray tint at {gray} tone {10 + tone % 36}\n{mark}\n"
      made = generations(page + machine_lines(models) + swelling, seed)
      for number in 3..made.size {
        expect Pieces.of(made[number].sheet).count() <= Pieces.of(made[number - 1].sheet).count()
        expect not made[number].findings.any(
          finding => finding is Finding { mark: 0, event: :broke(_, _) }
        )
      }
    }
  }
}

test "a gray's loose pieces are those that the picture shows clear of the mark on it" (
  model: Model,
  tone: u8,
  seed: u8,
) {
  set_time_limit(120s)
  for mark in sturdy_marks {
    page = "page 6 4\ngray tint at 0.3 0.3 size 5.4 3.4 tone {15 + tone % 40}\n{mark}\n"
    for copied in generations(page + machine_lines([:photo, model]), seed) {
      tint = copied.survey.conditions[0]
      if not tint.is_visible { break }

      // A speck that's loose, but overlaps the mark's swollen edge, may be either's.
      (sturdy, pieces) = (Distances(copied, shapes_in(page)[1]), Pieces.of(copied.sheet))
      on_mark = pieces.count_where((x, y) => sturdy.at(x, y) <= most_swell(copied))
      expect tint.loose_pieces is some(loose) and pieces.count() - on_mark <= loose < pieces.count()
    }
  }
}

test "a gray's dots beside its box haven't come loose when the box's edge grows into a piece" {
  made = generations("""
    page 11.2 5.2
    gray tint at 1.5 1.5 size 8.2 2.23 tone 30
    box field at 1.5 1.5 size 8.2 2.23 width 0.75
    fax photo
    copier light
    copier dark
    copier office
    """)
  expect made[3..].map(copied => counts(copied)) == [[0, 1], [2, 1]]
  expect Pieces.of(made[4].sheet).count() <= Pieces.of(made[3].sheet).count()
  expect made[4].findings == []
}

test "a gray bar's pieces are loose though their edges lie on a tint that has no black" {
  made = generations("""
    page 10.3 4.7
    gray bar at 1.5 2 size 7.33 0.37 tone 60
    gray tint at 1.5 1.5 size 7.33 1.65 tone 25
    fax photo
    fax standard
    """)
  expect made[2].findings.map(finding => finding.event) == [:broke(1, 9), :disappeared]
}
