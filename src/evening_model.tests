// Sets --even beside a plain model of it, and rebuilds mended.txt from the list that's printed.
import ./advice { listing }
import ./copies { generations, machine_lines, times_survived }
import ./machine { Model }
import ./mend { mend }
import ./plain_runs { keeps_enough, mm, seeds }
import ./traits { traits_of }

// Marks with few sizes and weights, so that many are alike. Lengths are in hundredths.
table Stock | line: Str                           | weight: Int {
  level     | "line ? from X Y to R Y width W"    | 12
  plumb     | "line ? from X Y to X B width W"    | 12
  speck     | "dot ? at X Y size W"               | 20
  square    | "box ? at X Y size 0.9 0.9 width W" | 30
  oblong    | "box ? at X Y size 0.9 1.2 width W" | 30
}

fn Stock.is_like(self, other: Stock) -> Bool {
  self == other or (self is :level | :plumb and other is :level | :plumb)
}

data Stamp { stock: Stock, x: Int, y: Int, weight: Int }

fn page_of(stamps: [Stamp], machines: Str) -> Text {
  lines = List.filled_by(stamps.size, mark => {
    stamp = stamps[mark]
    (x, y) = (stamp.x, stamp.y)
    var line = stamp.stock.line.replace("?", "m{mark}")
    for (letter, length) in [
      ("X", x),
      ("Y", y),
      ("R", x + 180),
      ("B", y + 180),
      ("W", stamp.weight),
    ] {
      line = line.replace(letter, "{mm(length)}")
    }

    "  {line}\t# was 0.12\n"
  })

  "page 4 4\n\n{lines.join("")}{machines}"
}

fn hundredths(word: Str) -> Int {
  ((word.to_float() else panic("{word} is a number")) * 100.0).round().to_int_clamped(0, 1000)
}

// Makes just the changes that a Mends list gives.
fn as_listed(drawn: [Stamp], told: Str) -> List<Stamp> {
  var stamps = copy drawn
  for row in told.lines() {
    if not row.starts_with("  m") { continue }
    edit stamp = stamps[Int(row[3] - '0')]
    for part in row.split(',') {
      match part.words().list() {
        ["width" | "size", _, "to", weight] => stamp.weight = hundredths(weight)
        ["moved", "down", length] => stamp.y += hundredths(length)
        ["moved", "right", length] => stamp.x += hundredths(length)
        ["moved", "up", length] => stamp.y -= hundredths(length)
        ["moved", "left", length] => stamp.x -= hundredths(length)
        else => {}
      }
    }
  }

  stamps
}

// Evens the weights that were found as README.md words it, whatever comes of that.
fn plainly_evened(drawn: [Stamp], found: [Stamp]) -> List<Stamp> {
  List.filled_by(drawn.size, mark => {
    own = drawn[mark].weight
    var best = own
    for other in found {
      (distance, best_distance) = ((other.weight - own).abs(), (best - own).abs())
      is_better = distance > best_distance or (distance == best_distance and other.weight > best)
      if other.stock.is_like(drawn[mark].stock) and is_better { best = other.weight }
    }

    Stamp { ..found[mark], weight: best }
  })
}

// Every changed mark survives with enough of itself, none survives fewer tries than `least`, and no
// damage is drawn.
fn keeps_the_rules(stamps: [Stamp], drawn: [Stamp], machines: Str, least: [Int]) -> Bool {
  counts = times_survived(page_of(stamps, machines), seeds)
  before = traits_of(generations(page_of(drawn, ""))[0])
  after = traits_of(generations(page_of(stamps, ""))[0])
  List.filled_by(stamps.size, mark => mark).all(mark => {
    counts[mark] >= (if stamps[mark] == drawn[mark] { least[mark] } else { seeds.size })
      and after[mark].is_true_to(before[mark])
      and (stamps[mark] == drawn[mark] or keeps_enough(page_of(stamps, machines), mark))
  })
}

test "every mark is evened that can be, and the page has just the changes that are listed" (
  places: [(Stock, u8, u8); 6],
  models: [Model; 2],
) {
  set_time_limit(120s)
  drawn = places.map(((stock, x, y)) => Stamp {
    stock,
    x: 20 + Int(x % 5) * 45,
    y: 20 + Int(y % 5) * 45,
    weight: stock.weight,
  })

  machines = machine_lines(models)
  page = page_of(drawn, machines)
  (plain, even) = (mend(page, seeds), mend(page, seeds, is_even: true))
  found = as_listed(drawn, listing(plain.advice, seeds.size))
  evened = as_listed(drawn, listing(even.advice, seeds.size))
  expect plain.text == page_of(found, machines) and even.text == page_of(evened, machines)

  (before, least, after) = (
    times_survived(page, seeds),
    times_survived(plain.text, seeds),
    times_survived(even.text, seeds),
  )
  wanted = plainly_evened(drawn, found)
  expect keeps_the_rules(evened, drawn, machines, least)
  expect evened == wanted or not keeps_the_rules(wanted, drawn, machines, least)
  for mark in 0..drawn.size {
    if evened[mark] == wanted[mark] { continue }
    var further = copy evened
    further[mark] = wanted[mark]
    expect evened[mark] == found[mark] and not keeps_the_rules(further, drawn, machines, after)
  }

  listed = List
    .filled_by(drawn.size, mark => mark)
    .filter(mark => evened[mark] != drawn[mark] or plain.advice.any(given => given.index == mark))
  expect even.advice.map(given => (given.index, given.survived))
    == listed.map(mark => (mark, before[mark]))
}
