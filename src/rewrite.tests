import ./change { Direction, Move, moves }
import ./description
import ./page { Mark }

fn moved(direction: Direction, mm: F64) -> Change { Change { move: Move { direction, mm } } }

test "only the numbers that change are written again" {
  expect rewritten(
    "line a  from 1.0 2.50\tto 3 4.75 width 0.120  # 0.12?\r",
    :line,
    moved(:down, 0.25),
  ) == "line a  from 1.0 2.75\tto 3 5 width 0.120  # 0.12?\r"
  expect rewritten(" box a at 0.3 2 size 3 4 width 0.120", :box, moved(:left, 0.3))
    == " box a at 0 2 size 3 4 width 0.120"
  expect rewritten("dot a at 1 2 size '.2'", :dot, Change { ..moved(:right, 0.05), weight: 0.3 })
    == "dot a at 1.05 2 size 0.3"
  expect rewritten("gray a at 1 2 size 3 4 tone 10", :gray, Change {
    ..moved(:up, 1.0),
    weight: 20.0,
  }) == "gray a at 1 1 size 3 4 tone 20"
}

test "a width that was left out is added only if it changes" {
  end = each("", "\r", "  # the usual width", " #it's")
  line = "line a from 1 2 to 3 4{end}"
  expect weight_in(line, :line) == 0.25
  expect rewritten(line, :line, Change { weight: 0.3 }) == "line a from 1 2 to 3 4 width 0.3{end}"
  expect rewritten(line, :line, moved(:up, 0.1)) == "line a from 1 1.9 to 3 3.9{end}"
}

test "a name is never taken for a number or a comment" {
  name = each(`"at 1 # 2"`, `it\'s\ 5`, `'a "b'" c' "d`, "no#1", "width", "é", `$'a\' b'`, `a\\`)
  expect weight_in("dot {name} at 1 2 size 0.2", :dot) == 0.2
  expect rewritten("dot {name} at 1 2 size 0.2", :dot, Change { ..moved(:down, 0.5), weight: 0.3 })
    == "dot {name} at 1 2.5 size 0.3"
}

fn mark_in(line: Str) -> Mark { description.parse("page 9 9\n{line}").page.marks[0] }

test "a mark that's moved keeps its size, and is just that far away" (number: u8) {
  line = each(
    "line a from 2 3.123456 to 5 7e0",
    "box a at 2.1 3 size 4 5 width 0.5",
    "dot a at 2 3.3 size 1",
    "gray a at 2 3 size 4 5 tone 50",
  )
  (move, mark) = (moves()[number % 80], mark_in(line))
  was = mark.shape.bounds()
  now = mark_in(rewritten(line, mark.kind, Change { move })).shape.bounds()
  (dx, dy) = (F64(move.direction.dx) * move.mm, F64(move.direction.dy) * move.mm)
  expect [now.left - was.left - dx, now.right - was.right - dx].all(error => error.abs() < 1e-9)
  expect [now.top - was.top - dy, now.bottom - was.bottom - dy].all(error => error.abs() < 1e-9)
}

test "each kind's pattern is a line that a description takes, with its numbers in those slots" {
  kind = each(Kind.all)
  var line = pattern_of(kind).replace("X Y to X Y", "1 2 to 3 4").replace("X Y", "1 2")
  line = line.replace("ACROSS DOWN", "3 4").replace("WEIGHT", "6")
  mark = mark_in(line)
  expect mark.kind == kind and weight_in(line, kind) == 6.0
  expect if kind == :gray { mark.tone == 0.06 } else { mark.shape.thickness() == 6.0 }
  if kind == :box { expect box_size_in(line) == (3.0, 4.0) }
}
