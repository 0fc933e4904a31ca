// These tests set the findings beside the pictures, which they read without the owners' help.
import ./copies { events_in, faithful, generations, history, machine_lines }
import ./description
import ./findings { Event }
import ./machine { Model }
import ./pictures { Pieces, black_pieces }
import ./shape { Point, pixel_at }
import ./sheet { is_black, is_visible }

test "a lone line breaks or disappears just when the pictures show it" (
  models: [Model; 3],
  weight: u8,
  slope: u8,
  seed: u8,
) {
  set_time_limit(120s)
  made = generations(
    "page 4 1.5\nline a from 0.4 0.5 to 3.6 {0.5 + F64(slope) / 500.0} width {0.08 + F64(weight % 16) / 80.0}\n"
      + machine_lines(models),
    seed,
  )
  for number in 1..made.size {
    (before, after) = (made[number - 1].sheet, made[number].sheet)
    (was, now) = (black_pieces(before), black_pieces(after))
    (had_ink, has_ink) =
      (before.ink.any(ink => is_visible(ink)), after.ink.any(ink => is_visible(ink)))
    var expected = List<Event>()
    if now > max(was, 1) { expected.push(:broke(was, now)) }
    if had_ink and not has_ink { expected.push(:disappeared) }
    if was > 0 and now == 0 and has_ink { expected.push(:faded) }
    expect events_in(made[number]) == expected
  }
}

test "two dots merge just when the picture shows one piece" (model: Model, gap: u8, seed: u8) {
  set_time_limit(120s)
  made = generations(
    "page 2 3\ndot a at 1 0.8 size 1\ndot b at 1 {1.9 + F64(gap % 16) / 50.0} size 1\n"
      + machine_lines([model, :dark]),
    seed,
  )
  for number in 1..made.size {
    (was, now) = (black_pieces(made[number - 1].sheet), black_pieces(made[number].sheet))
    has_merged = events_in(made[number]).any(event => event is :merged(1, _))
    if was == 2 and now == 1 { expect has_merged }
    if has_merged {
      expect made[number].survey.conditions.sum(condition => condition.pieces) > now
    }
  }
}

// Each of these is too heavy for a few stock machines to break.
type Sturdy = bar | box | dot

// Some marks side by side, and for each a place that's deep in its black.
data Row { text: Text, hearts: List<Point> }

fn row_of(kinds: [Sturdy], gap: F64, runs_down: Bool) -> Row {
  var text = "page {pair(6.0, 2.4, runs_down)}\n", hearts = List<Point>(), start = 0.4
  for index, kind in kinds {
    (size, heart) = match kind {
      :bar => (0.7, 0.35)
      :box => (1.5, 0.33)
      :dot => (1.2, 0.6)
    }

    text.add(match kind {
      :bar => "line m{index} from {pair(start + heart, 0.4, runs_down)} to {pair(start + heart, 2.0, runs_down)} width {size}\n"
      :box => "box m{index} at {pair(start, 0.45, runs_down)} size {size} {size} width 0.65\n"
      :dot => "dot m{index} at {pair(start + heart, 1.2, runs_down)} size {size}\n"
    })

    hearts.push(
      if runs_down {
        Point { x: 1.2, y: start + heart }
      } else {
        Point { x: start + heart, y: 1.2 }
      }
    )
    start += size + gap
  }

  Row { text, hearts }
}

fn pair(along: F64, across: F64, runs_down: Bool) -> Text {
  if runs_down { "{across} {along}" } else { "{along} {across}" }
}

// Counts the picture's pieces that hold these places of the original.
fn Generation.pieces_at(self, places: [Point]) -> Int {
  turn = Turn(@sheet.width, @sheet.height, @course.skew)
  seeds = places.map(place => {
    point = turn.apply(place)
    (pixel_at(point.x), pixel_at(point.y))
  })

  expect seeds.all(((x, y)) => is_black(@sheet.at(x, y)))
  Pieces.of(@sheet).count_where((x, y) => seeds.has((x, y)))
}

test "neighbors merge just when the picture first joins them, and break only by shedding a speck" (
  kinds: [Sturdy; 3],
  runs_down: Bool,
  models: [Model; 2],
  seed: u8,
) {
  set_time_limit(120s)

  // A dark copy closes about this much, so some gaps shut and others only just stay open.
  for gap in [0.17, 0.24, 0.31] {
    row = row_of(kinds, gap, runs_down)
    made = generations(row.text + machine_lines([models[0], :dark, models[1]]), seed)
    for number in 1..made.size {
      (before, after) = (made[number - 1], made[number])
      newly_joined = [(0, 1), (1, 2)].filter(((a, b)) => {
        before.pieces_at(row.hearts[a..=b]) == 2 and after.pieces_at(row.hearts[a..=b]) == 1
      })

      var merged = List<(Int, Int)>()
      for finding in after.findings {
        if finding.event is :merged(other, _) { merged.push((finding.mark, other)) }
      }

      expect merged.sorted() == newly_joined
      specks = black_pieces(after.sheet) - after.pieces_at(row.hearts)
      expect after.survey.conditions.sum(condition => condition.pieces) <= kinds.size + specks
      if specks == 0 {
        expect not events_in(after).any(event => event is :broke(_, _))
      }
    }
  }
}

test "a sturdy table takes no damage, however far it's turned" {
  made = generations("""
    page 12 12
    box frame at 3 3 size 6 6 width 0.7
    line row from 3 6 to 9 6 width 0.6
    line column from 6 3 to 6 9 width 0.6
    fax standard skew 7 times 3
    copier office skew -30
    """)
  expect made.all(copied => copied.findings.is_empty())
}

test "marks that touched, and part again, are still whole" {
  made = generations("""
    page 12 12
    line a from 2.325 2 to 2.325 10 width 0.61
    line b from 3.2 2 to 3.2 10 width 0.6
    fax photo threshold 25
    fax photo
    copier dark threshold 80
    """)
  expect made.map(copied => black_pieces(copied.sheet)) == [2, 2, 1, 2]
  expect made.map(copied => copied.findings.size) == [0, 0, 1, 0]
  expect events_in(made[2]) is [:merged(1, _)]
}

test "a line that comes away from a post, and leaves no stub, has only shortened" {
  made = generations("""
    page 5 4
    line post from 1 0.5 to 1 3.5 width 0.6
    line arm from 1 2 to 4.5 1.9 width 0.1
    fax fine
    """)
  expect made.map(copied => black_pieces(copied.sheet)) == [1, 2]
  expect made[1].findings == []
}

test "a line that swells over the edge of a pale gray doesn't merge with it" {
  made = generations("""
    page 5 4
    line rule from 1 0.5 to 1 3.5 width 0.6
    gray pale at 1.4 1 size 3 2 tone 20
    copier dark times 3
    """)
  expect made.all(copied => black_pieces(copied.sheet) == 1)
  expect made.flat_map(copied => events_in(copied)) == [:faded_to_almost_nothing]
}

test "a thin bar that two faxes have shifted hasn't faded to almost nothing" {
  made = generations("page 11 5\ngray a at 1.65 1.21 size 1 0.15 tone 100\nfax standard times 2")
  expect made[2].survey.conditions[0].ink == 0.0
    and made[2].sheet.ink.count(ink => is_black(ink)) == 50
  expect made[2].findings == []
}

test "a tint that has faded to almost nothing is still followed" {
  expect history("page 24 12\ngray band at 3 3 size 18 6 tone 25\ncopier office times 5")
    == "4 faded, 5 disappeared"
}

test "a tint is judged without the part that skew has taken off the sheet" {
  expect history("page 16 3\ngray pale at 0 0 size 16 3 tone 5\n{faithful(skew: 45)}") == ""
}

test "a tint that has clogged stays clogged, however much its box goes on swelling" {
  expect history("""
    page 6 6
    box tick at 2.3 2.3 size 1.4 1.4 width 0.1
    gray tint at 2.3 2.3 size 1.4 1.4 tone 45
    copier dark threshold 10 softness 0 spread 0.2 times 6
    """)
    == "1 clogged, 1 merged"
}

// Takes `marks` through made-up copies, each of which looks like its text printed on a fresh page.
// Returns every mark's count of pieces on the last, and the pairs that are in contact there.
fn after_copies(marks: Str, copies: [Text]) -> (List<Int>, List<(Int, Int)>) {
  machine = Machine { ..Model.office.machine(), skew: 0.0 }
  var latest = Generation.original(description.parse("page 6 4\n{marks}").page)
  for text in copies {
    sheet = description.parse("page 6 4\n{text}").page.print()
    course = latest.course.after(machine)
    owners = latest.owners_on(sheet, machine, course)
    scene = Scene { layout: latest.layout, baseline: latest.baseline, sheet, owners, course }
    measured = survey(scene, latest.tables, latest.wear.after(machine))
    latest = Generation { ..latest, sheet, course, survey: measured, owners }
  }

  (
    latest.survey.conditions.map(condition => condition.pieces),
    latest.survey.contacts.map(contact => (contact.first, contact.second)),
  )
}

// A block of ink, whose name only has to differ from the others'.
fn block(left: F64, top: F64, right: F64, bottom: F64, tone: Int = 100) -> Text {
  "gray \"{left} {top} {tone}\" at {left} {top} size {right - left} {bottom - top} tone {tone}\n"
}

const post = block(0.5, 0.5, 1.5, 3.5)

test "an edge that swells over a neighbor's blur is its own, however far it goes" {
  far = block(3.5, 0.5, 4.5, 3.5)
  blurred = post + far + block(1.5, 0.5, 3.5, 3.5, 30)
  swollen = block(0.5, 0.5, each(2.6, 3.4), 3.5)
  expect after_copies(post + far, [blurred, swollen + far]) == ([1, 1], [])
}

test "a bridge that stays behind on one mark is that mark's" {
  near = block(1.9, 0.5, 2.9, 3.5)
  (bridge, left_behind) = (block(1.5, 2.0, 1.9, 2.2), block(1.5, 2.0, 1.85, 2.2))
  expect after_copies(post + near, [post + near + bridge]) == ([1, 1], [(0, 1)])
  expect after_copies(post + near, [post + near + bridge, post + near + left_behind])
    == ([1, 1], [])
}

test "a row stays in contact with its table until it has parted from every side" {
  page = "box table at 0.5 0.5 size 5 2.1 width 0.5\nline row from 0.5 1.55 to 5.5 1.55 width 0.5\n"
  (above, below) = (page + block(2.0, 1.0, 2.3, 1.3), page + block(3.5, 1.8, 3.8, 2.1))
  expect after_copies(page, [above]) == ([1, 1], [(0, 1)])
  expect after_copies(page, [above, below]) == ([1, 1], [(0, 1)])
  expect after_copies(page, [above, below, page]) == ([1, 1], [])
  expect after_copies(page, [above, below, page, above]) == ([1, 1], [(0, 1)])
}

test "a loose speck between two marks is one mark's, and doesn't merge them" {
  near = block(1.9, 0.5, 2.9, 3.5)
  blurred = post + near + block(1.5, 0.5, 1.9, 3.5, 30)
  expect after_copies(post + near, [blurred, post + near + block(1.65, 2.0, 1.85, 2.2)])
    == ([1, 2], [])
}

test "a line that breaks just as one of its pieces joins a neighbor has done both" {
  arm = block(1.6, 2.0, 5.5, 2.1)
  joined_piece = block(1.5, 2.0, each(1.7, 2.5), 2.1)
  expect after_copies(post + arm, [post + joined_piece + block(3.0, 2.0, 5.5, 2.1)])
    == ([1, 2], [(0, 1)])
}

test "a hairline beside a heavy mark merges only if its own place is black" {
  hair = block(1.7, 0.5, 1.85, 3.5)
  first_copy = post + each(hair, block(1.7, 0.5, 1.85, 3.5, 40))
  expect after_copies(post + hair, [first_copy, block(0.5, 0.5, 1.85, 3.5)]) == ([1, 1], [(0, 1)])
  expect after_copies(post + hair, [first_copy, block(0.5, 0.5, 1.75, 3.5)]) == ([1, 0], [])
}

test "a gray that turns to dots merges with a line that a long chain of them joins" {
  shade = block(1.7, 0.5, 5.5, 3.5, 40)
  expect after_copies(post + shade, [post + block(1.5, 2.0, 3.0, 2.1)]) == ([1, 1], [(0, 1)])
  expect after_copies(post + shade, [post + block(1.5, 2.0, 1.8, 2.1)]) == ([1, 0], [])
}

test "the dots of a gray stay its own when they touch a line that was drawn on it" {
  ground = block(0.0, 0.0, 6.0, 4.0, 40)
  (touching, loose) = (block(1.5, 2.0, 1.8, 2.1), block(1.7, 2.0, 1.8, 2.1))
  expect after_copies(post + ground, [post + ground + touching, post + ground + loose]).0[0] == 1
}

test "a hairline doesn't live on inside a bar that was described after it" {
  made = generations("""
    page 8 4
    line hair from 1 2 to 7 2 width 0.15
    gray bar at 2 1 size 4 2 tone 100
    copier light times 4
    """)
  expect made[3..].map(copied => events_in(copied)) == [[:faded], [:disappeared]]
}

test "a dot that a later bar wholly covers isn't visible" {
  made = generations("page 4 3\ndot stop at 2 1.5 size 1\ngray bar at 1 0.5 size 2 2 tone 100")
  expect made[0].survey.conditions.map(condition => condition.is_visible) == [false, true]
}

test "a dot doesn't pass for the edge of a thin box that was described before it" {
  expect history("""
    page 12 8
    box thin at 3.6 2.42 size 5.16 1.17 width 0.12
    dot stop at 8.47 3.39 size 0.5
    copier worn
    """)
    == ""
}

test "a stray speck is no mark's piece, but joins the marks that come to touch it" {
  far = block(4.5, 0.5, 5.5, 3.5)
  speck = post + far + block(2.9, 2.0, 3.1, 2.2)
  expect after_copies(post + far, [speck, speck]) == ([1, 1], [])
  expect after_copies(post + far, [speck, post + far + block(1.5, 2.0, 4.5, 2.2)])
    == ([1, 1], [(0, 1)])
}
