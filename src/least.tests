// Sets the mends of generated pages beside plain runs, which try one description and one seed.
import ./copies { generations, machine_lines }
import ./description
import ./machine { Model }
import ./mend { mend }
import ./report { Entry, summary }

const seeds: List<u64> = [7, 8]

// Counts the seeds whose summary says that each mark survived.
fn survivals(text: Str) -> List<Int> {
  marks = description.parse(text).page.marks
  summaries = seeds.map(seed => {
    made = generations(text, seed)
    is_hidden = made[0].survey.conditions.map(condition => not condition.is_visible)
    summary(marks, is_hidden, made.map(copied => Entry.of(copied, none)))
  })

  List.filled_by(
    marks.size,
    mark => summaries.count(told => told.lines()[2 + mark].ends_with(" survived")),
  )
}

fn all_survive(text: Str) -> Bool { survivals(text).all(count => count == seeds.size) }

fn mm(hundredths: Int) -> F64 { F64(hundredths) / 100.0 }

// The `?` is the mark's weight. It's refused below `least`, and would shut the box above `most`.
table Lone | line: Str                              | least: Int | most: Int {
  rule     | "line a from 0.5 1 to 2.5 1.2 width ?" | 5          | 100
  spot     | "dot a at 1.5 1 size ?"                | 10         | 100
  tick     | "box a at 1 0.5 size 1 1 width ?"      | 5          | 45
}

test "a lone mark gets the nearest weight that works, the heavier on a tie" (
  lone: Lone,
  weight: u8,
  models: [Model; 2],
) {
  set_time_limit(120s)
  own = lone.least + weight % 36
  page = "page 3 2\n{lone.line}\n{machine_lines(models)}"
  var best = own
  for near in List.filled_by(101, step => if step % 2 == 1 {
    own + (step + 1) / 2
  } else {
    own - step / 2
  }) {
    is_allowed = near == own or (near % 5 == 0 and lone.least <= near <= lone.most)
    if is_allowed and all_survive(page.replace("?", "{mm(near)}")) {
      best = near
      break
    }
  }

  expect mend(page.replace("?", "{mm(own)}"), seeds).text == page.replace("?", "{mm(best)}")
}

// Two large dots, of which the later is so many hundredths of a millimeter from the middle.
fn pair(earlier: (Int, Int), right: Int, down: Int, machines: Str) -> Text {
  "page 4 4\ndot a at {mm(200 + earlier.0)} {mm(200 + earlier.1)} size 1\n"
    + "dot b at {mm(200 + right)} {mm(200 + down)} size 1\n{machines}"
}

test "a lone pair that merges gets the shortest move that works" (side: u8, gap: u8, spread: u8) {
  set_time_limit(120s)
  (x, y) = [(1, 0), (0, 1), (-1, 0), (0, -1), (1, 1), (-1, 1), (-1, -1), (1, -1)][side % 8]
  apart = (if x * y == 0 { 112 } else { 80 }) + gap % 8
  earlier = (x * apart, y * apart)
  machines = "copier office spread {mm(13 + spread % 8)}"
  var best = ""
  for step in 0..80 {
    (dx, dy) = [(0, 5), (5, 0), (0, -5), (-5, 0)][step % 4]
    best = pair(earlier, dx * (step / 4 + 1), dy * (step / 4 + 1), machines)
    is_away = dx * x + dy * y <= 0
    if is_away and all_survive(best) { break }
  }

  expect mend(pair(earlier, 0, 0, machines), seeds).text == best
}

type Sort = across | upright | frame | spot | tint
data Sketch { sort: Sort, x: u8, y: u8, weight: u8 }

fn Sketch.line(self, name: Str) -> Text {
  (x, y, weight) = (20 + Int(@x % 16) * 10, 20 + Int(@y % 16) * 10, mm(10 + @weight % 40))
  at = "{mm(x)} {mm(y)}"
  match @sort {
    :across => "line {name} from {at} to 2.9 {mm(y)} width {weight}\n"
    :upright => "line {name} from {at} to {mm(x)} 2.9 width {weight}\n"
    :frame => "box {name} at {at} size 1.1 1.1 width {weight}\n"
    :spot => "dot {name} at {at} size {weight}\n"
    :tint => "gray {name} at {at} size 1.2 1 tone {5 + @weight % 96}\n"
  }
}

test "in a crowd, the advice is true and does no harm" (sketches: [Sketch; 3], models: [Model; 2]) {
  set_time_limit(120s)
  lines = List.filled_by(3, mark => sketches[mark].line("m{mark}"))
  page = "page 3 3\n{lines.join("")}{machine_lines(models)}"
  mended = mend(page, seeds)
  (before, after) = (survivals(page), survivals(mended.text))
  (drawn, redrawn) = (generations(page)[0], generations(mended.text)[0])
  for mark in 0..3 {
    is_visible = drawn.survey.conditions[mark].is_visible
    expect after[mark] >= before[mark]
    expect redrawn.survey.conditions[mark].is_visible == is_visible
    expect redrawn.layout.marks[mark].touching == drawn.layout.marks[mark].touching

    is_changed = mended.text.lines()[1 + mark] != lines[mark].trim()
    if mended.advice.first_where(advice => advice.mark.name == "m{mark}") is some(advice) {
      expect is_visible and advice.survived == before[mark] and before[mark] < seeds.size
      expect (advice.remedy == :not_found) == (after[mark] < seeds.size)
      expect (advice.remedy is :changed(_)) == is_changed
    } else {
      expect (not is_visible or before[mark] == seeds.size) and not is_changed
    }
  }
}
