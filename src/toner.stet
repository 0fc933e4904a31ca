// How a machine turns what it saw into toner on paper.
import splitmix
import ./scanner { mix }
import ./shape { pixel_mm }
import ./sheet { Sheet, black, ink_of, is_black, is_blank, is_pure, white }

// Returns how much toner to lay down for a darkness that was seen. All are shares from 0 to 1. The
// threshold prints as half black. With no softness the answer is a step there, and with full
// softness it's a ramp that keeps every gray.
pub fn respond(seen: F64, threshold: F64, softness: F64) -> F64 {
  low = threshold * (1.0 - softness)
  high = threshold + (1.0 - threshold) * softness
  if seen <= low { return 0.0 }
  if seen >= high { return 1.0 }
  if seen < threshold { return 0.5 * (seen - low) / (threshold - low) }
  0.5 + 0.5 * (seen - threshold) / (high - threshold)
}

// Makes a cell black or white, so that an even gray becomes an even scatter of dots. The levels
// follow the R2 sequence. A pattern that repeats would beat against the cells' uneven widths, and
// print bands.
pub fn dither(share: F64, column: Int, row: Int) -> u8 {
  level = F64(column) * 0.7548776662 + F64(row) * 0.5698402910
  if share > level - level.floor() { black } else { white }
}

// How unevenly a machine responds at a place, from -1 to 1. Fine grain roughens edges, and broad
// mottling makes a weak line fail in patches.
pub fn unevenness(seed: u64, x_mm: F64, y_mm: F64) -> F64 {
  mix(noise(seed, x_mm / 0.35, y_mm / 0.35), noise(~seed, x_mm / 3.0, y_mm / 3.0), 0.5)
}

// A smooth surface through random heights from -1 to 1, which stand at whole coordinates.
fn noise(seed: u64, x: F64, y: F64) -> F64 {
  left = x.to_int() else panic("the place is on the sheet")
  top = y.to_int() else panic("the place is on the sheet")
  above = mix(height(seed, left, top), height(seed, left + 1, top), x - F64(left))
  below = mix(height(seed, left, top + 1), height(seed, left + 1, top + 1), x - F64(left))
  mix(above, below, y - F64(top))
}

fn height(seed: u64, x: Int, y: Int) -> F64 {
  F64(splitmix.mix(seed ^ (u64(x) << 32) ^ u64(y)) >> 48) / 32768.0 - 1.0
}

// Moves every edge of the ink outward by `mm`, or inward if that's negative.
pub fn spread(take sheet: Sheet, mm: F64) -> Sheet {
  claim if is_blank(old sheet) { is_blank(result) }

  pixels = mm.abs() / pixel_mm
  var printed = sheet
  for step in 0..(pixels.ceil().to_int() else panic("toner doesn't spread far")) {
    // Taking the corners at every second step keeps a dot round.
    printed = spread_one_pixel(printed, min(pixels - F64(step), 1.0), mm > 0.0, step % 2 == 1)
  }

  printed
}

// Moves each pixel a `share` of the way to its darkest neighbor, or its lightest if not `grows`.
fn spread_one_pixel(sheet: Sheet, share: F64, grows: Bool, has_corners: Bool) -> Sheet {
  claim if is_blank(sheet) { is_blank(result) }

  Sheet.by_rows(sheet.width, sheet.height, (y, edit row) => {
    for x, ink in sheet.row(y) {
      var target = ink
      for dy in -1..=1 {
        for dx in -1..=1 {
          if dx != 0 and dy != 0 and not has_corners { continue }
          neighbor = sheet.at(x + dx, y + dy)
          target = if grows { max(target, neighbor) } else { min(target, neighbor) }
        }
      }

      row[x] = if target == ink { ink } else { ink_of(mix(F64(ink), F64(target), share) / 255.0) }
    }
  })
}

// Makes every pixel black or white, whichever it's nearer.
pub fn harden(sheet: Sheet) -> Sheet {
  claim is_pure(result)
  claim if is_blank(sheet) { is_blank(result) }

  Sheet { ..sheet, ink: sheet.ink.map(ink => if is_black(ink) { black } else { white }) }
}
