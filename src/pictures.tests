// Reads a picture's pieces and its ink, for tests. It shares no code with the program's counter,
// which floods: this joins each black pixel to those above it and to its left.
import ./generation { Generation }
import ./shape { pixel_at, pixel_center }
import ./sheet { Sheet }
import ./turn { Turn }

// For each pixel, a number that it shares with the rest of its piece, or none if it isn't black.
pub type Pieces { width: Int, numbers: List<Int?> }

// Finds the pieces that black forms in the part of the sheet that `is_inside`.
pub fn Pieces.within(sheet: Sheet, is_inside: fn(Int, Int) -> Bool) -> Pieces {
  width = sheet.width
  counts =
    List.filled_by(sheet.ink.size, at => sheet.ink[at] >= 128 and is_inside(at % width, at / width))
  var parents = List.filled_by(counts.size, at => at)
  for at in 0..counts.size {
    if not counts[at] { continue }
    (x, y) = (at % width, at / width)
    for (near_x, near_y) in [(x - 1, y), (x - 1, y - 1), (x, y - 1), (x + 1, y - 1)] {
      if near_y < 0 or not (0 <= near_x < width) or not counts[near_y * width + near_x] { continue }
      theirs = root(edit parents, near_y * width + near_x)
      own = root(edit parents, at)
      parents[own] = theirs
    }
  }

  var numbers = List<Int?>()
  for at in 0..counts.size {
    numbers.push(if counts[at] { root(edit parents, at) } else { none })
  }

  Pieces { width, numbers }
}

pub fn Pieces.of(sheet: Sheet) -> Pieces { Pieces.within(sheet, (_, _) => true) }

fn root(edit parents: [Int], start: Int) -> Int {
  var at = start
  while parents[at] != at {
    parents[at] = parents[parents[at]]
    at = parents[at]
  }

  at
}

// Counts the pieces that have a pixel that `is_wanted`.
pub fn Pieces.count_where(self, is_wanted: fn(Int, Int) -> Bool) -> Int {
  var found = Set<Int>()
  for at, piece in @numbers {
    if piece is some(number) and is_wanted(at % @width, at / @width) { found.add(number) }
  }

  found.size
}

pub fn Pieces.count(self) -> Int { @count_where((_, _) => true) }

pub fn black_pieces(sheet: Sheet) -> Int { Pieces.of(sheet).count() }

// Returns the last copy's ink at each of these pixels of the original that has stayed `rim` pixels
// inside the sheet.
pub fn inks_at(pixels: [(Int, Int)], made: [Generation], rim: Int) -> List<Int> {
  sheet = made[made.size - 1].sheet
  turns = made.map(copied => Turn(sheet.width, sheet.height, copied.course.skew))
  pixels.filter_map(((from_x, from_y)) => {
    var ink = 0
    for turn in turns {
      point = turn.apply(pixel_center(from_x, from_y))
      (x, y) = (pixel_at(point.x), pixel_at(point.y))
      if not (rim <= x < sheet.width - rim and rim <= y < sheet.height - rim) { return none }
      ink = sheet.at(x, y)
    }

    ink
  })
}
