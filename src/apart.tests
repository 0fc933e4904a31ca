// Sets the breaks and merges of marks that were drawn apart beside the pictures, which it reads
// without the owners' help.
import ./copies { events_in, generations, machine_lines }
import ./findings { Event }
import ./generation { Generation }
import ./machine { Model }
import ./pictures { Pieces, black_pieces }
import ./shape { Point, pixel_at }
import ./sheet { is_black, is_visible }
import ./turn { Turn }

test "a lone line breaks or disappears just when the pictures show it" (
  models: [Model; 3],
  weight: u8,
  slope: u8,
  seed: u8,
) {
  set_time_limit(120s)
  made = generations(
    "page 4 1.5\nline a from 0.4 0.5 to 3.6 {0.5 + F64(slope) / 500.0} width {0.08 + F64(weight % 16) / 80.0}\n"
      + machine_lines(models),
    seed,
  )
  for number in 1..made.size {
    (before, after) = (made[number - 1].sheet, made[number].sheet)
    (was, now) = (black_pieces(before), black_pieces(after))
    (had_ink, has_ink) =
      (before.ink.any(ink => is_visible(ink)), after.ink.any(ink => is_visible(ink)))
    var expected = List<Event>()
    if now > max(was, 1) { expected.push(:broke(was, now)) }
    if had_ink and not has_ink { expected.push(:disappeared) }
    if was > 0 and now == 0 and has_ink { expected.push(:faded) }
    expect events_in(made[number]) == expected
  }
}

test "two dots merge just when the picture shows one piece" (model: Model, gap: u8, seed: u8) {
  set_time_limit(120s)
  made = generations(
    "page 2 3\ndot a at 1 0.8 size 1\ndot b at 1 {1.9 + F64(gap % 16) / 50.0} size 1\n"
      + machine_lines([model, :dark]),
    seed,
  )
  for number in 1..made.size {
    (was, now) = (black_pieces(made[number - 1].sheet), black_pieces(made[number].sheet))
    has_merged = events_in(made[number]).any(event => event is :merged(1, _))
    if was == 2 and now == 1 { expect has_merged }
    if has_merged {
      expect made[number].survey.conditions.sum(condition => condition.pieces) > now
    }
  }
}

test "marks that touched, and part again, are still whole" {
  made = generations("""
    page 12 12
    line a from 2.325 2 to 2.325 10 width 0.61
    line b from 3.2 2 to 3.2 10 width 0.6
    fax photo threshold 25
    fax photo
    copier dark threshold 80
    """)
  expect made.map(copied => black_pieces(copied.sheet)) == [2, 2, 1, 2]
  expect made.map(copied => copied.findings.size) == [0, 0, 1, 0]
  expect events_in(made[2]) is [:merged(1, _)]
}

test "a line that swells over the edge of a pale gray doesn't merge with it" {
  made = generations("""
    page 5 4
    line rule from 1 0.5 to 1 3.5 width 0.6
    gray pale at 1.4 1 size 3 2 tone 20
    copier dark times 3
    """)
  expect made.all(copied => black_pieces(copied.sheet) == 1)
  expect made.flat_map(copied => events_in(copied)) == [:faded_to_almost_nothing]
}

// Each of these is too heavy for a few stock machines to break.
type Sturdy = bar | box | dot

// Some marks side by side, and for each a place that's deep in its black.
data Row { text: Text, hearts: List<Point> }

fn row_of(kinds: [Sturdy], gap: F64, runs_down: Bool) -> Row {
  var text = "page {pair(6.0, 2.4, runs_down)}\n", hearts = List<Point>(), start = 0.4
  for index, kind in kinds {
    (size, heart) = match kind {
      :bar => (0.7, 0.35)
      :box => (1.5, 0.33)
      :dot => (1.2, 0.6)
    }

    text.add(match kind {
      :bar => "line m{index} from {pair(start + heart, 0.4, runs_down)} to {pair(start + heart, 2.0, runs_down)} width {size}\n"
      :box => "box m{index} at {pair(start, 0.45, runs_down)} size {size} {size} width 0.65\n"
      :dot => "dot m{index} at {pair(start + heart, 1.2, runs_down)} size {size}\n"
    })

    hearts.push(
      if runs_down {
        Point { x: 1.2, y: start + heart }
      } else {
        Point { x: start + heart, y: 1.2 }
      }
    )
    start += size + gap
  }

  Row { text, hearts }
}

fn pair(along: F64, across: F64, runs_down: Bool) -> Text {
  if runs_down { "{across} {along}" } else { "{along} {across}" }
}

// Counts the picture's pieces that hold these places of the original.
fn Generation.pieces_at(self, places: [Point]) -> Int {
  turn = Turn(@sheet.width, @sheet.height, @course.skew)
  seeds = places.map(place => {
    point = turn.apply(place)
    (pixel_at(point.x), pixel_at(point.y))
  })

  expect seeds.all(((x, y)) => is_black(@sheet.at(x, y)))
  Pieces.of(@sheet).count_where((x, y) => seeds.has((x, y)))
}

test "neighbors merge just when the picture first joins them, and break only by shedding a speck" (
  kinds: [Sturdy; 3],
  runs_down: Bool,
  models: [Model; 2],
  seed: u8,
) {
  set_time_limit(120s)

  // A dark copy closes about this much, so some gaps shut and others only just stay open.
  for gap in [0.17, 0.24, 0.31] {
    row = row_of(kinds, gap, runs_down)
    made = generations(row.text + machine_lines([models[0], :dark, models[1]]), seed)
    for number in 1..made.size {
      (before, after) = (made[number - 1], made[number])
      newly_joined = [(0, 1), (1, 2)].filter(((a, b)) => {
        before.pieces_at(row.hearts[a..=b]) == 2 and after.pieces_at(row.hearts[a..=b]) == 1
      })

      var merged = List<(Int, Int)>()
      for finding in after.findings {
        if finding.event is :merged(other, _) { merged.push((finding.mark, other)) }
      }

      expect merged.sorted() == newly_joined
      specks = black_pieces(after.sheet) - after.pieces_at(row.hearts)
      expect after.survey.conditions.sum(condition => condition.pieces) <= kinds.size + specks
      if specks == 0 {
        expect not events_in(after).any(event => event is :broke(_, _))
      }
    }
  }
}
