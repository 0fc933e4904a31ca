import ./mend { mend }
import ./rows { rows }

test "a mark that has moved keeps its move when it's evened" {
  page = """
    page 12 4
    box outer at 0.5 0.5 size 3 3 width 0.5
    box inner at 1.15 1.15 size 1.7 1.7
    dot bead at 6.35 2 size 1
    box other at 7 0.5 size 3 3 width 0.5
    copier office spread 0.12
    """
  expect rows(page)[3] == "other survived 0 of 2, moved right 0.1"
  expect rows(page, is_even: true)
    == rows(page)[..3] + ["other survived 0 of 2, width 0.5 to 0.35, moved right 0.1"]
}

// Without evening, the first line gets 0.3 and the second 0.15.
const hairlines = """
  page 9 6
  line hair from 1 1 to 7 1 width 0.1
  line far from 6 3 to 6 5 width 0.1
  fax standard skew 0

  """

const evened_hairlines: List<Text> = [
  "hair survived 0 of 2, width 0.1 to 0.3",
  "far survived 1 of 2, width 0.1 to 0.3",
]

test "a line that would merge if it were evened keeps its own mend" {
  page = hairlines + "line near from 3 3 to 3 5 width 0.1\ndot bead at 3.75 4 size 1"
  expect rows(page, is_even: true) == evened_hairlines + ["near survived 1 of 2, width 0.1 to 0.15"]
}

test "a hidden line isn't evened" {
  page = hairlines + "gray bar at 2 2.5 size 2 3 tone 100\nline under from 3 3 to 3 5 width 0.1"
  expect rows(page, is_even: true) == evened_hairlines
  expect mend(page, [1, 2], is_even: true).text.ends_with("3 5 width 0.1")
}

test "where there's room to even only one of two lines, it's the later" {
  page = hairlines + "line left from 3 3 to 3 5 width 0.1\nline right from 3.4 3 to 3.4 5 width 0.1"
  expect rows(page, is_even: true)
    == evened_hairlines
      + ["left survived 1 of 2, width 0.1 to 0.15", "right survived 0 of 2, width 0.1 to 0.3"]
}

// Gives the first marks these weights, as a search might, and returns every weight after evening.
fn evened_after(weights: [F64], text: Str) -> List<F64> {
  var drafts = Drafts(text, [1])
  drafts.allow_sturdy_changes()
  found = List.filled_by(weights.size, mark => (mark, Change { weight: weights[mark] }))
  if not drafts.adopt(found).is_empty() { panic("those weights work") }
  even_out(edit drafts)
  drafts.latest.plan.page.marks.map(mark => mark.shape.thickness())
}

test "a mark that the evened weight doesn't save is left as drawn" {
  expect evened_after([0.1], """
    page 6 4
    line upright from 5 1 to 5 3 width 0.05
    line level from 1 1 to 3 1 width 0.05
    copier office skew 0 softness 0 grain 0 blur 0 dpi 508x50
    """)
    == [0.1, 0.05]
}

test "a mark that was mended by thinning isn't widened until it merges again" {
  expect evened_after([0.5, 0.9], """
    page 8 4
    dot near at 1 2 size 0.7
    dot far at 6 2 size 0.7
    dot bead at 2 2 size 1
    copier office spread 0.12
    """)
    == [0.5, 0.9, 1.0]
}

test "an evened weight can't pull marks apart" {
  expect evened_after([0.2], """
    page 6 4
    line lone from 5 1 to 5 3 width 0.5
    line stuck from 1 1 to 1 3 width 0.5
    dot bead at 1.7 2 size 1
    line free from 4 1 to 4 3 width 0.5
    """)
    == [0.2, 0.5, 1.0, 0.2]
}

test "weights that only work together are given together" {
  expect evened_after([0.2, 0.7], """
    page 8 4
    line thinned from 6 1 to 6 3 width 0.5
    line widened from 7 1 to 7 3 width 0.4
    line a from 1 1 to 1 3 width 0.5
    line b from 1.5 1 to 1.5 3 width 0.4
    """)
    == [0.2, 0.7, 0.2, 0.7]
}

test "a mark isn't left out for its neighbor's fault, and has another turn when room is made" {
  expect evened_after([0.2, 0.6, 1.1], """
    page 10 4
    line thinned from 6 1 to 6 3 width 0.5
    line widened from 7 1 to 7 3 width 0.3
    dot swollen at 9 2 size 0.2
    dot faulty at 1.4 2 size 0.2
    line middle from 2 1 to 2 3 width 0.5
    line last from 2.55 1 to 2.55 3 width 0.3
    """)
    == [0.2, 0.6, 1.1, 0.2, 0.2, 0.6]
}

test "a line that would survive the evened weight only as a speck is left as drawn" {
  expect evened_after([0.15], """
    page 24 8
    line upright from 1 5 to 1 7 width 0.3
    line level from 2 3 to 22 3 width 0.3
    fax standard
    """)
    == [0.15, 0.3]
}
