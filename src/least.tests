// Checks by plain runs of every choice that a lone mark or pair gets the least change that works.
import ./copies { machine_lines }
import ./machine { Model }
import ./mend { mend }
import ./plain_runs { all_survive, keeps_enough, mm, seeds }

// The `?` is the mark's weight. It's refused below `least`, and would shut the box above `most`.
table Lone | line: Str                              | least: Int | most: Int {
  rule     | "line a from 0.5 1 to 2.5 1.2 width ?" | 5          | 100
  spot     | "dot a at 1.5 1 size ?"                | 10         | 100
  tick     | "box a at 1 0.5 size 1 1 width ?"      | 5          | 45
}

test "a lone mark gets the nearest weight that works, the heavier on a tie" (
  lone: Lone,
  weight: u8,
  models: [Model; 2],
) {
  set_time_limit(120s)
  own = lone.least + weight % 36
  page = "page 3 2\n{lone.line}\n{machine_lines(models)}"
  var best = own
  for near in List.filled_by(101, step => if step % 2 == 1 {
    own + (step + 1) / 2
  } else {
    own - step / 2
  }) {
    is_allowed = near == own or (near % 5 == 0 and lone.least <= near <= lone.most)
    tried = page.replace("?", "{mm(near)}")
    if is_allowed and all_survive(tried) and (near == own or keeps_enough(tried, 0)) {
      best = near
      break
    }
  }

  expect mend(page.replace("?", "{mm(own)}"), seeds).text == page.replace("?", "{mm(best)}")
}

// Two large dots, of which the later is so many hundredths of a millimeter from the middle.
fn pair(earlier: (Int, Int), right: Int, down: Int, machines: Str) -> Text {
  "page 4 4\ndot a at {mm(200 + earlier.0)} {mm(200 + earlier.1)} size 1\n"
    + "dot b at {mm(200 + right)} {mm(200 + down)} size 1\n{machines}"
}

test "a lone pair that merges gets the shortest move that works" (side: u8, gap: u8, spread: u8) {
  set_time_limit(120s)
  (x, y) = [(1, 0), (0, 1), (-1, 0), (0, -1), (1, 1), (-1, 1), (-1, -1), (1, -1)][side % 8]
  apart = (if x * y == 0 { 112 } else { 80 }) + gap % 8
  earlier = (x * apart, y * apart)
  machines = "copier office spread {mm(13 + spread % 8)}"
  var best = ""
  for step in 0..80 {
    (dx, dy) = [(0, 5), (5, 0), (0, -5), (-5, 0)][step % 4]
    best = pair(earlier, dx * (step / 4 + 1), dy * (step / 4 + 1), machines)
    is_away = dx * x + dy * y <= 0
    if is_away and all_survive(best) { break }
  }

  expect mend(pair(earlier, 0, 0, machines), seeds).text == best
}
