// Checks by plain runs that the mends of crowded pages are true, and do no harm.
import ./copies { generations, machine_lines, times_survived }
import ./lengths { keeps_four_fifths }
import ./machine { Model }
import ./mend { mend }
import ./plain_runs { keeps_enough, mm, seeds }

type Sort = across | upright | frame | spot | tint
data Sketch { sort: Sort, x: u8, y: u8, weight: u8 }

fn Sketch.line(self, name: Str) -> Text {
  (x, y, weight) = (20 + Int(@x % 16) * 10, 20 + Int(@y % 16) * 10, mm(10 + @weight % 40))
  at = "{mm(x)} {mm(y)}"
  match @sort {
    :across => "line {name} from {at} to 2.9 {mm(y)} width {weight}\n"
    :upright => "line {name} from {at} to {mm(x)} 2.9 width {weight}\n"
    :frame => "box {name} at {at} size 1.1 1.1 width {weight}\n"
    :spot => "dot {name} at {at} size {weight}\n"
    :tint => "gray {name} at {at} size 1.2 1 tone {5 + @weight % 96}\n"
  }
}

test "in a crowd, the advice is true and does no harm" (sketches: [Sketch; 3], models: [Model; 2]) {
  set_time_limit(120s)
  lines = List.filled_by(3, mark => sketches[mark].line("m{mark}"))
  page = "page 3 3\n{lines.join("")}{machine_lines(models)}"
  mended = mend(page, seeds)
  (before, after) = (times_survived(page, seeds), times_survived(mended.text, seeds))
  (drawn, redrawn) = (generations(page)[0], generations(mended.text)[0])
  for mark in 0..3 {
    is_visible = drawn.survey.conditions[mark].is_visible
    expect after[mark] >= before[mark]
    expect redrawn.survey.conditions[mark].is_visible == is_visible
    expect redrawn.layout.marks[mark].touching == drawn.layout.marks[mark].touching

    is_changed = mended.text.lines()[1 + mark] != lines[mark].trim()
    if mended.advice.first_where(advice => advice.mark.name == "m{mark}") is some(advice) {
      expect is_visible and advice.survived == before[mark] and before[mark] < seeds.size
      expect (advice.remedy == :not_found) == (after[mark] < seeds.size)
      expect (advice.remedy is :changed(_)) == is_changed
      if is_changed { expect keeps_enough(mended.text, mark) }
    } else {
      expect (not is_visible or before[mark] == seeds.size) and not is_changed
    }
  }
}

// With one try, a frail mark often gets through as a single speck.
test "every line or box that's changed keeps four fifths of itself when it's copied alone" (
  weight: u8,
  is_even: Bool,
  model: Model,
  seed: u8,
) {
  set_time_limit(120s)
  width = mm(10 + weight % 12)
  page = """
    page 6 5
    line level from 0.2 0.1 to 4 0.1 width {width}
    line near from 0.2 0.45 to 2 0.45 width {width}
    line slant from 4.5 0.5 to 5.8 2 width {width}
    line dash from 0.5 2 to 1.1 2 width {width}
    box tick at 2.5 1.5 size 1.2 1.2 width {width}
    gray ground at 0.2 3.2 size 3 1.6 tone 40
    line propped from 0.5 4 to 2.9 4 width {width}
    box twin at 4.8 3.8 size 1.2 1.2 width {width}

    """
    + machine_lines([model, :standard])
  mended = mend(page, [u64(seed)], is_even)
  for advice in mended.advice {
    if advice.remedy is :changed(_) { expect keeps_four_fifths(mended.text, advice.index, seed) }
  }
}
