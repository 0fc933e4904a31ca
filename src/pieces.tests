import random
import splitmix
import ./pictures { Pieces }
import ./sketches { drawn }

fn black_pixels(sheet: Sheet) -> List<Pixel> {
  List
    .filled_by(sheet.ink.size, at => Pixel { x: u16(at % sheet.width), y: u16(at / sheet.width) })
    .filter(pixel => sheet.at(pixel.x, pixel.y) >= 128)
}

// Gives each pixel its own number, and renumbers one piece whenever two are found to touch.
fn slow_count(pixels: [Pixel]) -> Int {
  var numbers = List.filled_by(pixels.size, at => at)
  for i, a in pixels {
    for j, b in pixels {
      if (Int(a.x) - b.x).abs() > 1 or (Int(a.y) - b.y).abs() > 1 { continue }
      (kept, dropped) = (numbers[i], numbers[j])
      numbers = numbers.map(number => if number == dropped { kept } else { number })
    }
  }

  Set.of(numbers).size
}

test "counts as a slow model does, each time that it's asked" (a: u64, b: u64, is_sparse: Bool) {
  bits = if is_sparse { splitmix.mix(a) & splitmix.mix(b) } else { splitmix.mix(a) }
  sheet = Sheet { width: 9, height: 7, ink: List.filled_by(63, at => 127 + u8((bits >> at) & 1)) }
  var counter = PieceCounter(sheet)
  for _ in 0..2 {
    expect counter.count(black_pixels(sheet), (_, _) => true) == slow_count(black_pixels(sheet))
  }

  expect Pieces.of(sheet).count() == slow_count(black_pixels(sheet))
}

// Near 41% black, pieces are at their longest and most tangled.
test "counts as the tests' own reader does on large sheets, from any seeds and past any walls" (
  seed: u64,
) {
  var rng = random.new(seed)
  for (width, height) in [(280, 260), (9000, 3), (3, 9000)] {
    percent = 30 + rng.below(40)
    ink = List.filled_by(width * height, _ => if rng.below(100) < percent { u8(128) } else { 127 })
    is_open = List.filled_by(width * height, _ => rng.below(8) > 0)
    sheet = Sheet { width, height, ink }
    pieces = Pieces.within(sheet, (x, y) => is_open[y * width + x])

    var counter = PieceCounter(sheet)
    for one_in in [50, 1] {
      is_seed = is_open.map(open => open and rng.below(one_in) == 0)
      var seeds = black_pixels(sheet).filter(pixel => is_seed[Int(pixel.y) * width + pixel.x])
      rng.shuffle(edit seeds)
      expect counter.count(seeds, (x, y) => is_open[y * width + x])
        == pieces.count_where((x, y) => is_seed[y * width + x])
    }
  }
}

test "a path only counts if it may be crossed" {
  sheet = drawn(["#.#", ".#.", "+.#"])
  seeds = [Pixel { x: 0, y: 0 }, Pixel { x: 2, y: 0 }]
  var counter = PieceCounter(sheet)
  expect counter.count(seeds, (_, _) => true) == 1
  expect counter.count(seeds, (_, y) => y == 0) == 2
}

test "a piece is loose unless it touches foreign black, whether or not that may be crossed" {
  sheet = drawn(["#.#.#.#", "..#..#.", "..#...."])
  seeds = black_pixels(sheet).filter(pixel => pixel.y == 0)
  var counter = PieceCounter(sheet)
  expect counter.count_with_loose(seeds, (_, _) => true, (_, y) => y > 0) == (3, 1)
  expect counter.count_with_loose(seeds, (_, y) => y == 0, (_, y) => y > 0) == (4, 1)
  expect counter.count_with_loose(seeds, (_, _) => true, (_, y) => y == 2) == (3, 2)
}
