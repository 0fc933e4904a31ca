// Sets the mends of generated pages beside plain runs, which try one description and one seed.
import ./advice { listing }
import ./copies { generations, machine_lines, times_survived }
import ./lengths { keeps_four_fifths }
import ./machine { Model }
import ./mend { mend }
import ./traits { traits_of }

const seeds: List<u64> = [7, 8]

fn all_survive(text: Str) -> Bool {
  times_survived(text, seeds).all(count => count == seeds.size)
}

fn keeps_enough(text: Str, mark: Int) -> Bool {
  seeds.all(seed => keeps_four_fifths(text, mark, seed))
}

fn mm(hundredths: Int) -> F64 { F64(hundredths) / 100.0 }

// The `?` is the mark's weight. It's refused below `least`, and would shut the box above `most`.
table Lone | line: Str                              | least: Int | most: Int {
  rule     | "line a from 0.5 1 to 2.5 1.2 width ?" | 5          | 100
  spot     | "dot a at 1.5 1 size ?"                | 10         | 100
  tick     | "box a at 1 0.5 size 1 1 width ?"      | 5          | 45
}

test "a lone mark gets the nearest weight that works, the heavier on a tie" (
  lone: Lone,
  weight: u8,
  models: [Model; 2],
) {
  set_time_limit(120s)
  own = lone.least + weight % 36
  page = "page 3 2\n{lone.line}\n{machine_lines(models)}"
  var best = own
  for near in List.filled_by(101, step => if step % 2 == 1 {
    own + (step + 1) / 2
  } else {
    own - step / 2
  }) {
    is_allowed = near == own or (near % 5 == 0 and lone.least <= near <= lone.most)
    tried = page.replace("?", "{mm(near)}")
    if is_allowed and all_survive(tried) and (near == own or keeps_enough(tried, 0)) {
      best = near
      break
    }
  }

  expect mend(page.replace("?", "{mm(own)}"), seeds).text == page.replace("?", "{mm(best)}")
}

// Two large dots, of which the later is so many hundredths of a millimeter from the middle.
fn pair(earlier: (Int, Int), right: Int, down: Int, machines: Str) -> Text {
  "page 4 4\ndot a at {mm(200 + earlier.0)} {mm(200 + earlier.1)} size 1\n"
    + "dot b at {mm(200 + right)} {mm(200 + down)} size 1\n{machines}"
}

test "a lone pair that merges gets the shortest move that works" (side: u8, gap: u8, spread: u8) {
  set_time_limit(120s)
  (x, y) = [(1, 0), (0, 1), (-1, 0), (0, -1), (1, 1), (-1, 1), (-1, -1), (1, -1)][side % 8]
  apart = (if x * y == 0 { 112 } else { 80 }) + gap % 8
  earlier = (x * apart, y * apart)
  machines = "copier office spread {mm(13 + spread % 8)}"
  var best = ""
  for step in 0..80 {
    (dx, dy) = [(0, 5), (5, 0), (0, -5), (-5, 0)][step % 4]
    best = pair(earlier, dx * (step / 4 + 1), dy * (step / 4 + 1), machines)
    is_away = dx * x + dy * y <= 0
    if is_away and all_survive(best) { break }
  }

  expect mend(pair(earlier, 0, 0, machines), seeds).text == best
}

type Sort = across | upright | frame | spot | tint
data Sketch { sort: Sort, x: u8, y: u8, weight: u8 }

fn Sketch.line(self, name: Str) -> Text {
  (x, y, weight) = (20 + Int(@x % 16) * 10, 20 + Int(@y % 16) * 10, mm(10 + @weight % 40))
  at = "{mm(x)} {mm(y)}"
  match @sort {
    :across => "line {name} from {at} to 2.9 {mm(y)} width {weight}\n"
    :upright => "line {name} from {at} to {mm(x)} 2.9 width {weight}\n"
    :frame => "box {name} at {at} size 1.1 1.1 width {weight}\n"
    :spot => "dot {name} at {at} size {weight}\n"
    :tint => "gray {name} at {at} size 1.2 1 tone {5 + @weight % 96}\n"
  }
}

test "in a crowd, the advice is true and does no harm" (sketches: [Sketch; 3], models: [Model; 2]) {
  set_time_limit(120s)
  lines = List.filled_by(3, mark => sketches[mark].line("m{mark}"))
  page = "page 3 3\n{lines.join("")}{machine_lines(models)}"
  mended = mend(page, seeds)
  (before, after) = (times_survived(page, seeds), times_survived(mended.text, seeds))
  (drawn, redrawn) = (generations(page)[0], generations(mended.text)[0])
  for mark in 0..3 {
    is_visible = drawn.survey.conditions[mark].is_visible
    expect after[mark] >= before[mark]
    expect redrawn.survey.conditions[mark].is_visible == is_visible
    expect redrawn.layout.marks[mark].touching == drawn.layout.marks[mark].touching

    is_changed = mended.text.lines()[1 + mark] != lines[mark].trim()
    if mended.advice.first_where(advice => advice.mark.name == "m{mark}") is some(advice) {
      expect is_visible and advice.survived == before[mark] and before[mark] < seeds.size
      expect (advice.remedy == :not_found) == (after[mark] < seeds.size)
      expect (advice.remedy is :changed(_)) == is_changed
      if is_changed { expect keeps_enough(mended.text, mark) }
    } else {
      expect (not is_visible or before[mark] == seeds.size) and not is_changed
    }
  }
}

// Marks with few sizes and weights, so that many are alike. Lengths are in hundredths.
table Stock | line: Str                           | weight: Int {
  level     | "line ? from X Y to R Y width W"    | 12
  plumb     | "line ? from X Y to X B width W"    | 12
  speck     | "dot ? at X Y size W"               | 20
  square    | "box ? at X Y size 0.9 0.9 width W" | 30
  oblong    | "box ? at X Y size 0.9 1.2 width W" | 30
}

fn Stock.is_like(self, other: Stock) -> Bool {
  self == other or (self is :level | :plumb and other is :level | :plumb)
}

data Stamp { stock: Stock, x: Int, y: Int, weight: Int }

fn page_of(stamps: [Stamp], machines: Str) -> Text {
  lines = List.filled_by(stamps.size, mark => {
    stamp = stamps[mark]
    (x, y) = (stamp.x, stamp.y)
    var line = stamp.stock.line.replace("?", "m{mark}")
    for (letter, length) in [
      ("X", x),
      ("Y", y),
      ("R", x + 180),
      ("B", y + 180),
      ("W", stamp.weight),
    ] {
      line = line.replace(letter, "{mm(length)}")
    }

    "  {line}\t# was 0.12\n"
  })

  "page 4 4\n\n{lines.join("")}{machines}"
}

fn hundredths(word: Str) -> Int {
  ((word.to_float() else panic("{word} is a number")) * 100.0).round().to_int_clamped(0, 1000)
}

// Makes just the changes that a Mends list gives.
fn as_listed(drawn: [Stamp], told: Str) -> List<Stamp> {
  var stamps = copy drawn
  for row in told.lines() {
    if not row.starts_with("  m") { continue }
    edit stamp = stamps[Int(row[3] - '0')]
    for part in row.split(',') {
      match part.words().list() {
        ["width" | "size", _, "to", weight] => stamp.weight = hundredths(weight)
        ["moved", "down", length] => stamp.y += hundredths(length)
        ["moved", "right", length] => stamp.x += hundredths(length)
        ["moved", "up", length] => stamp.y -= hundredths(length)
        ["moved", "left", length] => stamp.x -= hundredths(length)
        else => {}
      }
    }
  }

  stamps
}

// Evens the weights that were found as the ticket words it, whatever comes of that.
fn plainly_evened(drawn: [Stamp], found: [Stamp]) -> List<Stamp> {
  List.filled_by(drawn.size, mark => {
    own = drawn[mark].weight
    var best = own
    for other in found {
      (distance, best_distance) = ((other.weight - own).abs(), (best - own).abs())
      is_better = distance > best_distance or (distance == best_distance and other.weight > best)
      if other.stock.is_like(drawn[mark].stock) and is_better { best = other.weight }
    }

    Stamp { ..found[mark], weight: best }
  })
}

// Every changed mark survives with enough of itself, none survives fewer tries than `least`, and no
// damage is drawn.
fn keeps_the_rules(stamps: [Stamp], drawn: [Stamp], machines: Str, least: [Int]) -> Bool {
  counts = times_survived(page_of(stamps, machines), seeds)
  before = traits_of(generations(page_of(drawn, ""))[0])
  after = traits_of(generations(page_of(stamps, ""))[0])
  List.filled_by(stamps.size, mark => mark).all(mark => {
    counts[mark] >= (if stamps[mark] == drawn[mark] { least[mark] } else { seeds.size })
      and after[mark].is_true_to(before[mark])
      and (stamps[mark] == drawn[mark] or keeps_enough(page_of(stamps, machines), mark))
  })
}

test "every mark is evened that can be, and the page has just the changes that are listed" (
  places: [(Stock, u8, u8); 6],
  models: [Model; 2],
) {
  set_time_limit(120s)
  drawn = places.map(((stock, x, y)) => Stamp {
    stock,
    x: 20 + Int(x % 5) * 45,
    y: 20 + Int(y % 5) * 45,
    weight: stock.weight,
  })

  machines = machine_lines(models)
  page = page_of(drawn, machines)
  (plain, even) = (mend(page, seeds), mend(page, seeds, is_even: true))
  found = as_listed(drawn, listing(plain.advice, seeds.size))
  evened = as_listed(drawn, listing(even.advice, seeds.size))
  expect plain.text == page_of(found, machines) and even.text == page_of(evened, machines)

  (before, least, after) = (
    times_survived(page, seeds),
    times_survived(plain.text, seeds),
    times_survived(even.text, seeds),
  )
  wanted = plainly_evened(drawn, found)
  expect keeps_the_rules(evened, drawn, machines, least)
  expect evened == wanted or not keeps_the_rules(wanted, drawn, machines, least)
  for mark in 0..drawn.size {
    if evened[mark] == wanted[mark] { continue }
    var further = copy evened
    further[mark] = wanted[mark]
    expect evened[mark] == found[mark] and not keeps_the_rules(further, drawn, machines, after)
  }

  listed = List
    .filled_by(drawn.size, mark => mark)
    .filter(mark => evened[mark] != drawn[mark] or plain.advice.any(given => given.index == mark))
  expect even.advice.map(given => (given.index, given.survived))
    == listed.map(mark => (mark, before[mark]))
}

// With one try, a frail mark often gets through as a single speck.
test "every line or box that's changed keeps four fifths of itself when it's copied alone" (
  weight: u8,
  is_even: Bool,
  model: Model,
  seed: u8,
) {
  set_time_limit(120s)
  width = mm(10 + weight % 12)
  page = """
    page 6 5
    line level from 0.2 0.1 to 4 0.1 width {width}
    line near from 0.2 0.45 to 2 0.45 width {width}
    line slant from 4.5 0.5 to 5.8 2 width {width}
    line dash from 0.5 2 to 1.1 2 width {width}
    box tick at 2.5 1.5 size 1.2 1.2 width {width}
    gray ground at 0.2 3.2 size 3 1.6 tone 40
    line propped from 0.5 4 to 2.9 4 width {width}
    box twin at 4.8 3.8 size 1.2 1.2 width {width}

    """
    + machine_lines([model, :standard])
  mended = mend(page, [u64(seed)], is_even)
  for advice in mended.advice {
    if advice.remedy is :changed(_) { expect keeps_four_fifths(mended.text, advice.index, seed) }
  }
}
