// Finds the separate pieces that black pixels form. Pixels that touch at a corner are one piece.
import ./sheet { Sheet, is_black, neighbors }

// A sheet has many millions of these, so they're kept small.
pub data Pixel { x: u16, y: u16 }

spec fn is_beside(pixel: Pixel, x: Int, y: Int) -> Bool {
  -1 <= x - pixel.x <= 1 and -1 <= y - pixel.y <= 1
}

// A path of black pixels leads from `start` to `end` in this many steps.
spec fn has_path(sheet: Sheet, start: Pixel, end: Pixel, steps: Int) -> Bool {
  if not is_black(sheet.at(end.x, end.y)) { return false }
  if steps <= 0 { return start == end }
  any last: Pixel {
    is_beside(last, end.x, end.y) and has_path(sheet, start, last, steps - 1)
  }
}

spec data Steps { count: Int }

pub spec fn are_joined(sheet: Sheet, start: Pixel, end: Pixel) -> Bool {
  opaque
  any steps: Steps {
    steps.count >= 0 and has_path(sheet, start, end, steps.count)
  }
}

proof fn joins_itself(sheet: Sheet, start: Pixel) {
  claim if is_black(sheet.at(start.x, start.y)) { are_joined(sheet, start, start) }
}

proof fn joins_next(sheet: Sheet, start: Pixel, last: Pixel, end: Pixel) {
  require is_beside(last, end.x, end.y), is_black(sheet.at(end.x, end.y))
  claim if are_joined(sheet, start, last) { are_joined(sheet, start, end) }

  prove every steps: Steps {
    if steps.count >= 0 and has_path(sheet, start, last, steps.count) {
      are_joined(sheet, start, end)
    }
  } by {
    prove has_path(sheet, start, end, steps.count + 1)
    path_joins(sheet, start, end, Steps { count: steps.count + 1 })
  }
}

proof fn path_joins(sheet: Sheet, start: Pixel, end: Pixel, steps: Steps) {
  claim if steps.count >= 0 and has_path(sheet, start, end, steps.count) {
    are_joined(sheet, start, end)
  }
}

pub spec fn are_black(sheet: Sheet, pixels: [Pixel]) -> Bool {
  every pixel in pixels { is_black(sheet.at(pixel.x, pixel.y)) }
}

pub spec fn is_joined_to_any(sheet: Sheet, seeds: [Pixel], end: Pixel) -> Bool {
  any seed in seeds { are_joined(sheet, seed, end) }
}

// `is_reached` is all false between calls. It's kept so that a call costs only what it reaches.
pub type PieceCounter { pub readonly sheet: read Sheet, is_reached: List<Bool> }

pub fn PieceCounter.new(sheet: Sheet) -> PieceCounter {
  PieceCounter { sheet, is_reached: List.filled(sheet.ink.size, false) }
}

// Counts the pieces that the black pixels in `seeds` form. Two seeds are in one piece if a path of
// black pixels joins them, and `may_cross` allows each pixel on it. It's asked about every other
// black pixel that touches a piece.
pub fn PieceCounter.count(edit self, seeds: [Pixel], may_cross: fn(Int, Int) -> Bool) -> Int {
  claim 0 <= result <= seeds.size

  (count, reached) = @flood(seeds, (x, y, _) => may_cross(x, y))
  @forget(reached)
  count
}

// Returns the same count, and how many of those pieces touch no black pixel that `is_foreign`.
pub fn PieceCounter.count_with_loose(
  edit self,
  seeds: [Pixel],
  may_cross: fn(Int, Int) -> Bool,
  is_foreign: fn(Int, Int) -> Bool,
) -> (Int, Int) {
  var stuck = Set<Int>()
  (count, reached) = @flood(seeds, (x, y, piece) => {
    if is_foreign(x, y) { stuck.add(piece) }
    may_cross(x, y)
  })

  @forget(reached)
  (count, count - stuck.size)
}

// Removes the pixels that are in one piece with a seed, as `count` has it.
pub fn PieceCounter.remove_joined(
  edit self,
  edit pixels: List<Pixel>,
  seeds: [Pixel],
  may_cross: fn(Int, Int) -> Bool,
) {
  (_, reached) = @flood(seeds, (x, y, _) => may_cross(x, y))
  pixels.retain(pixel => not @is_reached[@index(pixel.x, pixel.y)])
  @forget(reached)
}

// Returns the number of the seeds' pieces, and their pixels, which it leaves marked as reached.
// `may_cross` is also told the number of the piece that's being flooded.
fn PieceCounter.flood(
  edit self,
  seeds: [Pixel],
  may_cross: fn(Int, Int, Int) -> Bool,
) -> (Int, List<Pixel>) {
  claim if are_black(@sheet, seeds) {
    every end in result.1 { is_joined_to_any(@sheet, seeds, end) }
  }

  var reached = List<Pixel>(), done = 0, count = 0
  for seed in seeds {
    invariant if are_black(@sheet, seeds) {
      every end in reached { is_joined_to_any(@sheet, seeds, end) }
    }

    if @is_reached[@index(seed.x, seed.y)] { continue }
    count += 1
    @is_reached[@index(seed.x, seed.y)] = true
    reached.push(seed)
    proof joins_itself(@sheet, seed)

    while done < reached.size {
      pixel = reached[done]
      done += 1
      for (dx, dy) in neighbors {
        (x, y) = (Int(pixel.x) + dx, Int(pixel.y) + dy)
        if not is_black(@sheet.at(x, y)) or @is_reached[@index(x, y)] { continue }
        next = Pixel { x: u16(x), y: u16(y) }
        prove every start in seeds {
          if are_joined(@sheet, start, pixel) { are_joined(@sheet, start, next) }
        } by {
          joins_next(@sheet, start, pixel, next)
        }

        if may_cross(x, y, count) {
          @is_reached[@index(x, y)] = true
          reached.push(next)
        }
      }
    }
  }

  (count, reached)
}

fn PieceCounter.forget(edit self, reached: [Pixel]) {
  for pixel in reached { @is_reached[@index(pixel.x, pixel.y)] = false }
}

fn PieceCounter.index(self, x: Int, y: Int) -> Int { y * @sheet.width + x }
