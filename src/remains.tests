import ./copies { machine_lines }
import ./description
import ./lengths { keeps_four_fifths }
import ./machine { Machine, Model }

// Says whether the mark has worn, on a made-up copy that looks like `copied`.
fn has_worn(mark: Str, copied: Str) -> Bool {
  page = description.parse("page 12 6\n{mark}").page
  sheet = description.parse("page 12 6\n{copied}").page.print()
  course = Course(page.width, page.height).after(Machine { ..Model.office.machine(), skew: 0.0 })
  LastCopy { sheet, course, reach: 0.4 }.has_worn(page.marks[0].shape)
}

test "a line needs black along four fifths of its length, though that may have shifted" {
  (line, y) = ("line a from 1 3 to 11 3 width 0.1", each(3.0, 3.3))
  expect not has_worn(line, "line a from 1 {y} to 9 {y} width 0.1")
  expect has_worn(line, "line a from 1 {y} to 8.95 {y} width 0.1")
  expect has_worn(line, "gray a at 1 2.8 size 10 0.4 tone 45")
}

test "a hairline that's whole hasn't worn, at any slant" {
  line = "line a from 1 1 to 5 {each(1.0, 1.7, 3.0, 5.0, 5.9)} width 0.05"
  expect not has_worn(line, line)
}

test "a box's side can't stand in for the opposite one, and a solid box is whole" {
  box = "box a at 1 1 size 8 0.4 width 0.1"
  expect not has_worn(box, box) and has_worn(box, "line a from 1 1.05 to 9 1.05 width 0.1")
  solid = "box a at 1 1 size 8 0.4 width 3"
  expect not has_worn(solid, solid)
}

fn worn(text: Str, seeds: [u64]) -> List<Int> {
  plan = description.parse(text)
  worn_in_any_try(plan, List.filled_by(plan.page.marks.size, mark => mark), seeds).sorted()
}

test "what skew takes off the sheet isn't counted, even once the page is turned back" {
  back = each("", "copier office skew -45")
  expect worn("page 12 2\nline a from 0 1 to 12 1 width 0.5\ncopier office skew 45\n{back}", [1])
    == []
}

test "a line along the sheet's very edge is counted" {
  expect worn("page 6 2\nline a from 1 2 to 5 2 width 0.1\nfax standard skew 0", [1]) == [0]
}

test "marks that share a copy wear just as each would alone" (
  places: [(u8, u8, u8); 5],
  models: [Model; 2],
  seed: u8,
) {
  set_time_limit(120s)
  lines = List.filled_by(places.size, mark => {
    (across, down, weight) = places[mark]
    (x, y, width) = (F64(across) / 25.5, F64(down % 16) / 10.0, F64(10 + weight % 20) / 100.0)
    match mark {
      0 | 1 => "box m{mark} at {x} {y} size 1.5 1.2 width {width}\n"
      2 | 3 => "line m{mark} from {x} {y} to {x + 2.0} {F64(weight % 7) / 2.0} width {width}\n"
      else => "dot m{mark} at {x} {y} size {width}\n"
    }
  })

  text = "page 12 3\n{lines.join("")}{machine_lines(models)}"
  seeds: List<u64> = [seed, 300]
  expect worn(text, seeds)
    == [0, 1, 2, 3].filter(mark => not seeds.all(tried => keeps_four_fifths(text, mark, tried)))
}

test "a neighbor that props a line up on the page doesn't when it's copied by itself" {
  text = "page 24 8\nline a from 2 3 to 22 3 width 0.15\nline b from 2 3.8 to 22 3.8 width 0.9\nfax standard"
  plan = description.parse(text)
  course = Course(plan.page.width, plan.page.height).after(plan.machines[0])
  expect worn_on(last_sheet(plan.page, plan.machines, 1), course, plan, [0, 1]) == []
  expect worn(text, [1]) == [0]
}
