import ./change { Move }

fn likeness(line: Str) -> Likeness? {
  likeness_in(line, Kind.from_name(line.cut(' ').0) else panic("the line begins with a kind"))
}

test "lines are alike if their widths are, wherever they run and however that's written" {
  rule = likeness("line a from 1 1 to 9 1")
  expect likeness("line b from 2 3 to 1 4{each("", " width 0.25", " width .250 # 3")}") == rule
  expect likeness("line b from 1 1 to 9 1 width 0.251") != rule
}

test "dots are alike if their sizes are" {
  expect likeness("dot a at 1 1 size 0.2") == likeness("dot b at 2 3 size 2e-1")
  expect likeness("dot a at 1 1 size 0.2") != likeness("dot b at 1 1 size 0.21")
}

test "boxes are alike if their widths are, and their sizes both across and down" {
  tick = likeness("box a at 0.1 0.7 size 0.2 1.15")
  expect likeness("box 'b 2' at 413 8 size 0.20 1.15 width 0.25") == tick
  other = each("0.2 1.2", "0.3 1.15", "1.15 0.2", "0.2 1.15 width 0.2")
  expect likeness("box b at 0.1 0.7 size {other}") != tick
}

test "marks of different kinds are never alike, and nor are grays" {
  lines = ["line a from 1 1 to 2 1", "dot b at 1 1 size 0.25", "box c at 1 1 size 0.25 0.25"]
  expect Set.of(lines.filter_map(line => likeness(line))).size == 3
  expect likeness("gray a at 1 1 size 2 2 tone 50") is none
}

fn dots(sizes: [F64]) -> List<Likeness?> { sizes.map(mm => likeness("dot a at 1 1 size {mm}")) }

fn weighed(weights: [(Int, F64)]) -> Map<Int, Change> {
  Map.of(weights, ((mark, weight)) => (mark, Change { weight }))
}

test "the farthest new weight goes to the others, whether they had one or not" {
  marks = dots([0.35, 0.35, 0.35, 0.35])
  expect evenings(marks, weighed([(0, 0.4), (1, 0.5), (3, 0.5)])) == weighed([(0, 0.5), (2, 0.5)])
  expect evenings(marks, weighed([(0, 0.4), (1, 0.2), (3, 0.2)])) == weighed([(0, 0.2), (2, 0.2)])
}

test "a tie goes to the heavier, even where binary would round it the other way" {
  (own, step, lighter) = (each(7..30), each(1..5), each(0, 1))
  (low, high) = (F64(own - step) / 20.0, F64(own + step) / 20.0)
  marks = dots([F64(own) / 20.0; 2])
  expect evenings(marks, weighed([(lighter, low), (1 - lighter, high)]))
    == weighed([(lighter, high)])
}

test "each set has its own weight, and one with no new weight stays as it is" {
  marks = dots([0.2, 0.3, 0.4, 0.2, 0.3, 0.4]) + [none, none]
  expect evenings(marks, weighed([(0, 0.3), (4, 0.6), (6, 70.0)])) == weighed([(3, 0.3), (1, 0.6)])
  expect evenings([], Map()).is_empty()
}

test "a move stays with its own mark" {
  move = Move { direction: :up, mm: 0.3 }
  var found = Map.of_pairs([(0, Change { move })])
  expect evenings(dots([0.2, 0.2, 0.2]), found).is_empty()

  found[1] = Change { weight: 0.3, move: Move { direction: :left, mm: 0.1 } }
  expect evenings(dots([0.2, 0.2, 0.2]), found)
    == Map.of_pairs([(0, Change { weight: 0.3, move }), (2, Change { weight: 0.3 })])
}
