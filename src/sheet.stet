// A sheet of paper, as a grid of pixels that each hold some ink.

pub const pixels_per_mm = 20
pub const max_side_mm = 450  // This holds A3 and tabloid, the largest sheets that copiers take.

pub const white: u8 = 0
pub const black: u8 = 255

pub type Side = Int where 1 <= it <= max_side_mm * pixels_per_mm

// The pixels go row by row, from the top left.
pub data Sheet { width: Side, height: Side, ink: List<u8> } where ink.size == width * height

// A pixel counts as black when ink covers at least half of it.
pub fn is_black(ink: u8) -> Bool { ink >= 128 }

// Anything fainter is drawn as white in an SVG picture.
pub fn is_visible(ink: u8) -> Bool { ink >= 9 }

// The steps from a pixel to those that touch it, by a side or a corner.
pub const neighbors = [(-1, 0), (1, 0), (0, -1), (0, 1), (-1, -1), (1, -1), (-1, 1), (1, 1)]

// Converts the share of a pixel that's covered, from 0 to 1. The share is rounded a hair upward, so
// that float error can't decide whether an exact half is black.
pub fn ink_of(share: F64) -> u8 { u8((share * 255.0 + 0.500001).to_int_clamped(0, 255)) }

pub spec fn is_pure(sheet: Sheet) -> Bool {
  every ink in sheet.ink { ink == 0 or ink == 255 }
}

pub spec fn is_blank(sheet: Sheet) -> Bool {
  every ink in sheet.ink { ink == 0 }
}

pub fn Sheet.blank(width: Side, height: Side) -> Sheet {
  Sheet { width, height, ink: List.filled(width * height, white) }
}

// Makes a sheet by passing each row, still white, to `fill`. The rows are filled on all cores.
pub fn Sheet.by_rows(width: Side, height: Side, fill: pure fn(Int, edit [u8])) -> Sheet {
  var ink = List.filled(width * height, white)
  ink.parallel_chunks(width, (start, edit row) => fill(start / width, edit row))
  Sheet { width, height, ink }
}

pub fn Sheet.row(self, y: Int) -> [u8] { @ink[y * @width..(y + 1) * @width] }

// Everything beyond the edge is white.
pub fn Sheet.at(self, x: Int, y: Int) -> u8 {
  if 0 <= x < @width and 0 <= y < @height { @ink[y * @width + x] } else { white }
}

expect is_black(ink_of(0.5)) and not is_black(ink_of(0.49))
expect ink_of(0.0) == white and ink_of(1.0) == black
