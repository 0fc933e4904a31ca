// The claims on merges allow one to be missed, and are met by any black path, even through a third
// mark. These tests tie merges to the gap in the picture, which they read without the owners' help.
import ./copies { generations, machine_lines }
import ./findings { Finding }
import ./generation { Generation }
import ./machine { Model }
import ./pictures { Pieces }
import ./sheet { Sheet }

test "rules merge when black bridges the pale strip between them" {
  made = generations("""
    page 8 7
    line a from 1 2.5 to 7 2.5 width 0.6
    line b from 1 3.5 to 7 3.5 width 0.6
    gray strip at 1 2.83 size 6 0.34 tone 35
    copier worn
    """)
  expect made.map(copied => Pieces.of(copied.sheet).count()) == [2, 1]
  expect made[1].findings is [Finding { mark: 0, event: :merged(1, _) }]
}

fn Generation.has_contact(self, first: Int, second: Int) -> Bool {
  @survey.contacts.any(contact => contact.first == first and contact.second == second)
}

// Says whether black joins two places in the middle column, which are given by their rows.
fn Generation.joins(self, rows: [Int]) -> Bool {
  Pieces.of(@sheet).count_where((x, y) => x == 30 and rows.has(y)) == 1
}

test "rules that the picture joins are in contact, whatever pale gray lies between them" (
  models: [Model; 2],
  width: u8,
  seed: u8,
) {
  set_time_limit(120s)
  gap = 0.3 + F64(width % 5) / 10.0
  for tone in [25, 35, 40] {
    for (above, below) in [(0.04, 0.04), (0.0, 0.04), (0.0, 0.0)] {
      page = """
        page 3 2.5
        line a from 0.3 0.6 to 2.7 0.6 width 0.6
        line b from 0.3 {1.2 + gap} to 2.7 {1.2 + gap} width 0.6
        gray strip at 0.3 {0.9 + above} size 2.4 {gap - above - below} tone {tone}

        """
      for copied in generations(page + machine_lines([:worn, models[0], models[1]]), seed) {
        is_linked =
          copied.has_contact(0, 1) or (copied.has_contact(0, 2) and copied.has_contact(1, 2))
        if copied.joins([12, 30 + 2 * Int(width % 5)]) { expect is_linked }
      }
    }
  }
}

test "rules in a tinted box don't merge along the box's swollen edge" {
  made = generations("""
    page 10 7
    box frame at 1 1 size 8 5 width 0.6
    line a from 4 1 to 4 6 width 0.3
    line b from 5 1 to 5 6 width 0.3
    gray tint at 1 1 size 8 5 tone {each(10, 25)}
    {each("copier dark", "fax standard")}
    """)
  expect made[1].findings.filter(finding => finding.event is :merged(_, _)) == []
}

test "rules don't merge along the swollen edge of the line that they hang from" {
  made = generations(
    """
      page 3 3
      line a from 0.7 0.5 to 0.7 2.8 width 0.6
      line b from 1.5 0.5 to 1.5 2.8 width 0.6
      line top from 0.2 0.5 to 2.8 0.5 width 0.6
      fax standard
      copier dark
      """,
    0,
  )
  expect not bridges(made[2].sheet, 14, 30, 21)
  expect made[2].findings == []
}

test "rules that hang from a bar merge when the gap between them clogs" {
  made = generations("""
    page 7 6
    line a from 3 1 to 3 5 width 0.5
    line b from 3.7 1 to 3.7 5 width 0.5
    gray bar at 1 0.5 size 5 1 tone 100
    copier dark
    """)
  expect made[1].findings is [Finding { mark: 0, event: :merged(1, _) }]
}

// Says whether one piece of the picture reaches both of these columns, below `top`, in pixels.
fn bridges(sheet: Sheet, left: Int, right: Int, top: Int) -> Bool {
  pieces = Pieces.within(sheet, (x, y) => left <= x <= right and y >= top)
  pieces.count_where((x, _) => x == left) + pieces.count_where((x, _) => x == right)
    > pieces.count_where((x, _) => x == left or x == right)
}

fn narrowest_gap(sheet: Sheet, left: Int, right: Int, top: Int) -> Int {
  widths = List.filled_by(sheet.height - top, row => {
    sheet.row(top + row)[left..=right].count(ink => ink < 128)
  })

  widths.min() else panic("there are rows below the top")
}

test "rules that hang from a third mark are in contact when their gap clogs, and not before" (
  models: [Model; 2],
  width: u8,
  tone: u8,
  seed: u8,
) {
  set_time_limit(120s)
  tint = "gray tint at 0.2 0.5 size 2.6 2.3 tone {10 + tone % 25}\n"
  for top in [
    "line top from 0.2 0.5 to 2.8 0.5 width 0.6\n",
    "gray top at 0.2 0.2 size 2.6 0.6 tone {70 + tone % 4 * 10}\n",
  ] {
    for (gap, ground) in [(4, ""), (4, tint), (6 + Int(width % 12), tint)] {
      right = 1.3 + F64(gap) / 20.0
      page = """
        page 3 3
        line a from 0.7 0.5 to 0.7 2.8 width 0.6
        line b from {right} 0.5 to {right} 2.8 width 0.6
        {top}{ground}
        """
      var has_stayed_wide = true
      for copied in generations(page + machine_lines([models[0], :dark, models[1]]), seed) {
        // The third mark ends at row 16. Between a quarter and a whole millimeter from it, black
        // may be its edge or a bridge.
        if bridges(copied.sheet, 14, 26 + gap, 37) { expect copied.has_contact(0, 1) }

        // By README.md's limit, a gap that has been under 0.15 mm wide may count as shut.
        if narrowest_gap(copied.sheet, 14, 26 + gap, 21) < 3 { has_stayed_wide = false }
        if has_stayed_wide and not bridges(copied.sheet, 14, 26 + gap, 21) {
          expect not copied.has_contact(0, 1)
        }
      }
    }
  }
}

test "the lines of a fine mesh merge when its cells clog, though all its black is near a crossing" {
  spacing = each(0.5, 0.7)
  var page = "page 4 4\n"
  for line in 0..4 {
    (at, end) = (1.0 + spacing * F64(line), 1.0 + 3.0 * spacing)
    page.add("line row{line} from 1 {at} to {end} {at} width 0.2\n")
    page.add("line column{line} from {at} 1 to {at} {end} width 0.2\n")
  }

  page.add(each("", "gray tint at 1 1 size {3.0 * spacing} {3.0 * spacing} tone 30\n"))
  made = generations(page + "copier dark times 4")
  expect made[0].survey.contacts == []
  expect made.any(copied => copied.has_contact(2, 4) or copied.has_contact(3, 5))
}

test "a row merges with its table once, in the generation that first shows them as one bar" {
  made = generations("""
    page 30 14
    box table at 3 3 size 24 8 width 0.5
    line row from 3 4 to 27 4 width 0.5
    copier dark times 3
    """)
  expect made.map(copied => copied.findings.size) == [0, 0, 1, 0]
  expect made[2].findings is [Finding { mark: 0, event: :merged(1, _) }]
}

test "a sturdy table takes no damage, however far it's turned" {
  made = generations("""
    page 12 12
    box frame at 3 3 size 6 6 width 0.7
    line row from 3 6 to 9 6 width 0.6
    line column from 6 3 to 6 9 width 0.6
    fax standard skew 7 times 3
    copier office skew -30
    """)
  expect made.all(copied => copied.findings.is_empty())
}

// The tables below are described with a gap at their left side. A Facing turns or mirrors the page,
// so that the gap is at this side instead.
type Facing = left | right | top | bottom

// Returns a rectangle's "at" and "size", on a page that's 4.4 by 5.6 mm when it faces left.
fn Facing.rect(self, left: F64, top: F64, right: F64, bottom: F64) -> Text {
  near = if self is :left | :top { left } else { 4.4 - right }
  "at {@pair(near, top)} size {@pair(right - left, bottom - top)}"
}

fn Facing.point(self, x: F64, y: F64) -> Text {
  @pair(if self is :left | :top { x } else { 4.4 - x }, y)
}

fn Facing.pair(self, x: F64, y: F64) -> Text {
  if self is :left | :right { "{x} {y}" } else { "{y} {x}" }
}

// Returns the rows that are more than `margin` pixels inside the table, as they'd be if it faced
// left.
fn Facing.view(self, sheet: Sheet, margin: Int) -> Sheet {
  (width, height) = (88, 72 - 2 * margin)
  ink = List.filled_by(width * height, at => {
    (x, y) =
      (if self is :left | :top { at % width } else { 87 - at % width }, 20 + margin + at / width)
    if self is :left | :right { sheet.at(x, y) } else { sheet.at(y, x) }
  })

  Sheet { width, height, ink }
}

// The frame is 0.6 mm thick, and its inside begins at (1, 1).
fn Facing.box(self) -> Text { "box table {@rect(0.4, 0.4, 4.0, 5.2)} width 0.6\n" }

fn Facing.four_lines(self) -> Text {
  """
    line near from {@point(0.7, 0.4)} to {@point(0.7, 5.2)} width 0.6
    line far from {@point(3.7, 0.4)} to {@point(3.7, 5.2)} width 0.6
    line head from {@point(0.4, 0.7)} to {@point(4.0, 0.7)} width 0.6
    line foot from {@point(0.4, 4.9)} to {@point(4.0, 4.9)} width 0.6

    """
}

// Each of these touches the frame and reaches inside it.
type Inmate = row | stub | bar | cell

// Describes a page whose first mark stops `gap` pixels short of one side of the frame.
fn Inmate.page(self, facing: Facing, gap: Int) -> Text {
  edge = 1.0 + F64(gap) / 20.0
  "page {facing.pair(4.4, 5.6)}\n" + match self {
    :row =>
      "line a from {facing.point(edge + 0.3, 0.4)} to {facing.point(edge + 0.3, 5.2)} width 0.6\n"
    :stub => "line a from {facing.point(edge, 2.8)} to {facing.point(4.0, 2.8)} width 0.6\n"
    :bar => "gray a {facing.rect(edge, 0.4, edge + 0.8, 5.2)} tone 100\n"
    :cell => "box a {facing.rect(edge, 0.4, 4.0, 3.4)} width 0.55\n"
  }
}

test "a mark in a table is in contact with it when their gap clogs, and not before" (
  facing: Facing,
  models: [Model; 2],
  width: u8,
  tone: u8,
  seed: u8,
) {
  set_time_limit(120s)
  machines = machine_lines([models[0], :dark, models[1]])
  tint = "gray tint {facing.rect(0.4, 0.4, 4.0, 5.2)} tone {10 + tone % 25}\n"
  for inmate in Inmate.all {
    for (gap, ground) in [(4, ""), (6 + Int(width % 8), if tone % 2 == 0 { tint } else { "" })] {
      var has_stayed_wide = true
      for copied in generations(inmate.page(facing, gap) + facing.box() + ground + machines, seed) {
        // The limits are those for a pair on a third mark, which here is the side at the gap's end.
        if bridges(facing.view(copied.sheet, 21), 14, 26 + gap, 0) {
          expect copied.has_contact(0, 1)
        }

        view = facing.view(copied.sheet, 5)
        if narrowest_gap(view, 14, 26 + gap, 0) < 3 { has_stayed_wide = false }
        if has_stayed_wide and not bridges(view, 14, 26 + gap, 0) {
          expect not copied.has_contact(0, 1)
        }
      }
    }
  }
}

test "a mark merges with a side of its table just as with a line in that side's place" {
  (facing, inmate) = (each(Facing.all), each(Inmate.all))
  (gap, machines) =
    each((6, "copier dark times 3"), (5, "fax fine\nfax standard\ncopier dark times 2"))
  [boxed, lined] = [facing.box(), facing.four_lines()].map(frame => {
    generations(inmate.page(facing, gap) + frame + machines).map(copied => {
      copied.findings.filter(finding => finding is Finding { mark: 0, event: :merged(1, _) })
    })
  }) else panic("there are two pages")

  expect boxed.any(merges => not merges.is_empty())
  expect boxed == lined
}

test "marks that meet a box only where they were drawn touching never merge with it" (
  facing: Facing,
  models: [Model; 2],
  seed: u8,
) {
  set_time_limit(120s)
  machines = machine_lines([:dark, models[0], :dark, models[1]])
  for mark in [
    "line across from {facing.point(0.1, 2.8)} to {facing.point(4.3, 2.8)} width 0.3",
    "line wedge from {facing.point(0.7, 2.3)} to {facing.point(1.25, 3.3)} width 0.3",
    "line brace from {facing.point(0.7, 1.9)} to {facing.point(1.9, 0.7)} width 0.3",
    "dot corner at {facing.point(1.5, 1.5)} size 1",
    "gray band {facing.rect(0.4, 2.3, 4.0, 3.3)} tone 100",
  ] {
    for copied in generations(
      "page {facing.pair(4.4, 5.6)}\n{facing.box()}{mark}\n{machines}",
      seed,
    ) {
      expect copied.survey.contacts == []
    }
  }
}

fn merges_in(text: Str) -> List<Int> {
  generations(text).map(copied => copied.findings.count(finding => finding.event is :merged(_, _)))
}

// This machine only moves each edge, by its `spread`.
const exact = "copier office skew 0 blur 0 threshold 50 grain 0 softness 0 spread"

test "a mark merges with its table once, however many sides join" {
  // The row's gaps are 0.2 mm above it, and 0.4 mm below.
  page =
    "page 7 4\nbox table at 1 1 size 5 2.1 width 0.5\nline row from 1 1.95 to 6 1.95 width 0.5\n"
  expect merges_in(page + "{exact} 0.1 times 2") == [0, 1, 0]
  expect merges_in(page + "{exact} 0.25") == [0, 1]
}

test "a mark that doesn't reach inside a box doesn't merge with it, even when the box clogs" {
  beside = each(
    "box next at 2.4 1 size 1.9 1.9 width 0.5",
    "box next at 2.9 1 size 1.9 1.9 width 0.5",
    "line lead from 2.4 1.95 to 5 1.95 width 0.3",
  )
  made =
    generations("page 6 4\nbox tick at 1 1 size 1.9 1.9 width 0.5\n{beside}\n{exact} 0.25 times 2")
  expect made[2].survey.conditions[0].is_clogged
  expect made.all(copied => copied.survey.contacts == [])
}

test "a side that swells over the edge of a light gray in its table doesn't merge with it" {
  expect merges_in("""
    page 8.4 8.6
    box table at 1.5 1.5 size 5.44 5.61 width 0.35
    gray tint at 1.5 1.95 size 5.44 5.16 tone 10
    fax photo
    """)
    == [0, 0]
}

test "a light gray in a table merges when their gap closes, and not again when it clogs" {
  expect merges_in("""
    page 8 7
    box table at 1 1 size 6 5 width 0.5
    gray tint at 1 1.75 size 6 3 tone 40
    copier dark times 3
    """)
    == [0, 0, 1, 0]
}
