import ./description

fn traits_in(marks: Str) -> List<Traits> {
  traits_of(Generation.original(description.parse("page 6 6\n{marks}").page))
}

// Returns the marks that aren't true to the original when its `?` is one number and then another.
fn altered(marks: Str, from: F64, to: F64) -> List<Int> {
  (before, after) = (traits_in(marks.replace("?", "{from}")), traits_in(marks.replace("?", "{to}")))
  List.filled_by(before.size, mark => mark).filter(mark => not after[mark].is_true_to(before[mark]))
}

test "marks can't be drawn together, or apart" {
  rules = "line a from 1 2 to 5 2 width 0.5\nline b from 1 2.6 to 5 2.6 width ?"
  expect altered(rules, 0.2, 0.5) == []
  expect altered(rules, 0.2, 0.7) == [0, 1]
  expect altered(rules, 0.7, 0.2) == [0, 1]
}

test "marks can't be drawn so close that their pixels join" {
  rules = "line a from 1 2 to 5 2 width 0.5\nline b from 1 2.6 to 5 2.6 width ?"
  expect not traits_in(rules.replace("?", "0.65"))[0].ties.has(:touches(1))
  expect altered(rules, 0.2, 0.65) == [0, 1]
}

test "a row can't be drawn onto the side of its table" {
  marks = "box a at 1 1 size 4 4 width 0.5\nline b from 1 1.8 to 5 1.8 width ?"
  expect altered(marks, 0.1, 0.4) == []
  expect altered(marks, 0.1, 0.7) == [0, 1]
}

test "a mark can't be covered, or uncovered" {
  marks = "line a from 1 2 to 5 2 width ?\ndot b at 3 2.1 size 0.2"
  expect altered(marks, 0.2, 0.6) == [1]
  expect altered(marks, 0.6, 0.2) == [1]
}

test "an open box stays open, and a solid one may open" {
  expect altered("box a at 3 3 size 0.6 0.6 width ?", 0.2, 0.25) == []
  expect altered("box a at 3 3 size 0.6 0.6 width ?", 0.2, each(0.3, 0.35)) == [0]
  expect altered("box a at 3 3 size 0.62 2 width ?", 0.2, 0.3) == [0]
  expect altered("box a at 3.025 3 size 0.55 2 width ?", 0.2, 0.25) == [0]
  expect altered("box a at 3 3 size 0.6 0.6 width ?", 0.3, each(0.2, 0.35)) == []
  expect altered("box a at 3 3 size 0.62 2 width ?", 0.3, 0.3) == []
}

test "a gray can't be drawn solid, or be moved to where its core holds no pixel" {
  expect altered("gray a at 1 1 size 4 4 tone ?", 90.0, 95.0) == []
  expect altered("gray a at 1 1 size 4 4 tone ?", 90.0, each(98.0, 100.0)) == [0]
  expect altered("gray a at 1 ? size 4 0.15 tone 60", 1.0, 1.05) == []
  expect altered("gray a at 1 ? size 4 0.1 tone 60", 1.0, 1.05) == [0]
}

test "a gray can't turn black between two marks" {
  marks = "gray a at 1 1 size 4 4 tone ?\ndot b at 2 2 size 0.5"
  expect altered(marks, 40.0, 55.0) == []
  expect altered(marks + "\ndot c at 2.7 2 size 0.5", 40.0, 45.0) == []
  expect altered(marks + "\ndot c at 2.7 2 size 0.5", 40.0, 55.0) == [0]
}
