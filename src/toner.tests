import ./sketches { drawn, sketch }

type Percent = Int where 0 <= it <= 100
type Threshold = Int where 1 <= it <= 99

fn share(percent: Int) -> F64 { F64(percent) / 100.0 }

expect [0.2, 0.375, 0.5, 0.625, 0.8].map(seen => respond(seen, 0.5, 0.5))
  == [0.0, 0.25, 0.5, 0.75, 1.0]

expect [0.39, 0.41].map(seen => respond(seen, 0.4, 0.0)) == [0.0, 1.0]

test "white stays white, black stays black, and darker never prints lighter" (
  a: Percent,
  b: Percent,
  threshold: Threshold,
  softness: Percent,
) {
  printed = [0, min(a, b), max(a, b), 100].map(seen => {
    ink_of(respond(share(seen), share(threshold), share(softness)))
  })

  expect printed.is_sorted() and printed[0] == white and printed[3] == black
}

test "dithering blackens its share of the cells, to the nearest percent" {
  percent = each(0..=100)
  cells = List.filled_by(10_000, at => dither(share(percent), at % 100, at / 100))
  blacks = cells.count(ink => ink == black)
  expect (blacks + 50) / 100 == percent
  if percent == 0 or percent == 100 { expect blacks == percent * 100 }
}

test "unevenness stays in its range" (seed: u64, x: u16, y: u16) {
  expect unevenness(seed, F64(x) / 150.0, F64(y) / 150.0).abs() <= 1.0
}

test "toner spreads and shrinks by whole and partial pixels" {
  dot = drawn([".....", ".....", "..#..", ".....", "....."])
  expect spread(dot, 0.0) == dot
  expect sketch(spread(dot, 0.02)) == [".....", "..+..", ".+#+.", "..+..", "....."]
  expect sketch(spread(dot, 0.1)) == [".###.", "#####", "#####", "#####", ".###."]
  expect spread(spread(dot, 0.05), -0.05) == dot
  expect harden(spread(dot, 0.02)) == dot
  expect harden(spread(dot, 0.03)) == spread(dot, 0.05)
}
