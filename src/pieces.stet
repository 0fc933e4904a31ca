// Finds the separate pieces that black pixels form. Pixels that touch at a corner are one piece.
import ./sheet { Sheet, is_black, neighbors }

// A sheet has many millions of these, so they're kept small.
pub data Pixel { x: u16, y: u16 }

// `is_reached` is all false between calls. It's kept so that a call costs only what it reaches.
pub type PieceCounter { sheet: read Sheet, is_reached: List<Bool> }

pub fn PieceCounter.new(sheet: Sheet) -> PieceCounter {
  PieceCounter { sheet, is_reached: List.filled(sheet.ink.size, false) }
}

// Counts the pieces that the black pixels in `seeds` form. Two seeds are in one piece if a path of
// black pixels joins them, and `may_cross` allows each pixel on it. It's asked about every other
// black pixel that touches a piece.
pub fn PieceCounter.count(edit self, seeds: [Pixel], may_cross: fn(Int, Int) -> Bool) -> Int {
  claim 0 <= result <= seeds.size

  (count, reached) = @flood(seeds, may_cross)
  @forget(reached)
  count
}

// Removes the pixels that are in one piece with a seed, as `count` has it.
pub fn PieceCounter.remove_joined(
  edit self,
  edit pixels: List<Pixel>,
  seeds: [Pixel],
  may_cross: fn(Int, Int) -> Bool,
) {
  (_, reached) = @flood(seeds, may_cross)
  pixels.retain(pixel => not @is_reached[@index(pixel.x, pixel.y)])
  @forget(reached)
}

// Returns the number of the seeds' pieces, and their pixels, which it leaves marked as reached.
fn PieceCounter.flood(
  edit self,
  seeds: [Pixel],
  may_cross: fn(Int, Int) -> Bool,
) -> (Int, List<Pixel>) {
  var reached = List<Pixel>(), done = 0, count = 0
  for seed in seeds {
    if @is_reached[@index(seed.x, seed.y)] { continue }
    count += 1
    @is_reached[@index(seed.x, seed.y)] = true
    reached.push(seed)

    while done < reached.size {
      pixel = reached[done]
      done += 1
      for (dx, dy) in neighbors {
        (x, y) = (Int(pixel.x) + dx, Int(pixel.y) + dy)
        if is_black(@sheet.at(x, y)) and not @is_reached[@index(x, y)] and may_cross(x, y) {
          @is_reached[@index(x, y)] = true
          reached.push(Pixel { x: u16(x), y: u16(y) })
        }
      }
    }
  }

  (count, reached)
}

fn PieceCounter.forget(edit self, reached: [Pixel]) {
  for pixel in reached { @is_reached[@index(pixel.x, pixel.y)] = false }
}

fn PieceCounter.index(self, x: Int, y: Int) -> Int { y * @sheet.width + x }
