// What a machine sees of a sheet: it's fed in crooked, blurred by a lens and sampled on a grid.
import ./shape { pixel_center, pixel_mm }
import ./sheet { Sheet, Side, ink_of, is_blank, pixels_per_mm }
import ./turn { Turn }

pub const sheet_dpi = pixels_per_mm * 254 / 10

pub type Dpi = Int where 25 <= it <= 2400

// Turns the picture on the sheet. Ink that leaves the sheet is lost.
pub fn skew(sheet: Sheet, degrees: F64) -> Sheet {
  claim if is_blank(sheet) { is_blank(result) }

  turn = Turn(sheet.width, sheet.height, degrees)
  Sheet.by_rows(sheet.width, sheet.height, (y, edit row) => {
    for x in 0..row.size {
      source = turn.undo(pixel_center(x, y))
      row[x] =
        interpolate(sheet, source.x * F64(pixels_per_mm) - 0.5, source.y * F64(pixels_per_mm) - 0.5)
    }
  })
}

// Reads the sheet at a position in pixels, by mixing the four pixels around it.
fn interpolate(sheet: Sheet, x: F64, y: F64) -> u8 {
  claim if is_blank(sheet) { result == 0 }

  left = x.floor().to_int() else panic("the position is near the sheet")
  top = y.floor().to_int() else panic("the position is near the sheet")
  above = mix(F64(sheet.at(left, top)), F64(sheet.at(left + 1, top)), x - F64(left))
  below = mix(F64(sheet.at(left, top + 1)), F64(sheet.at(left + 1, top + 1)), x - F64(left))
  ink_of(mix(above, below, y - F64(top)) / 255.0)
}

pub fn mix(a: F64, b: F64, share_of_b: F64) -> F64 { a + (b - a) * share_of_b }

// A Gaussian blur, whose standard deviation is `mm`.
pub fn blur(sheet: Sheet, mm: F64) -> Sheet {
  claim if is_blank(sheet) { is_blank(result) }

  weights = bell_curve(mm / pixel_mm)
  radius = weights.size / 2
  Sheet.by_rows(sheet.width, sheet.height, (y, edit row) => {
    var down = List.filled(row.size + 2 * radius, F32(0))
    for tap, weight in weights {
      invariant if is_blank(sheet) { are_nothing(down) }

      source = y + tap - radius
      if 0 <= source < sheet.height {
        add_ink(edit down[radius..radius + row.size], sheet.row(source), weight)
      }
    }

    var across = List.filled(row.size, F32(0))
    for tap, weight in weights {
      invariant if is_blank(sheet) { are_nothing(across) }

      add_sums(edit across, down[tap..tap + row.size], weight)
    }

    for x, sum in across { row[x] = ink_of(F64(sum) / 255.0) }
  })
}

// Returns an odd number of weights, which add up to 1.
fn bell_curve(deviation: F64) -> List<F32> {
  // A curve this narrow has nothing to give its neighbors, and one of 0 can't be divided by.
  if deviation < 0.1 { return [1.0] }

  radius = (3.0 * deviation).ceil().to_int() else panic("a blur is small")
  heights =
    List.filled_by(2 * radius + 1, tap => (-0.5 * (F64(tap - radius) / deviation).powi(2)).exp())
  total = heights.sum()
  heights.map(height => F32(height / total))
}

// A sum that prints as white. Allowing NaN, which does, spares a proof that the weights are finite.
spec fn is_nothing(sum: F32) -> Bool { sum == 0.0 or sum.is_nan() }

spec fn are_nothing(sums: [F32]) -> Bool {
  every sum in sums { is_nothing(sum) }
}

simd fn add_ink(edit sums: [F32], ink: [u8], weight: F32) {
  require sums.size == ink.size
  claim if are_nothing(old sums) and (every pixel in ink { pixel == 0 }) { are_nothing(sums) }

  for x in 0..sums.size { sums[x] += F32(ink[x]) * weight }
}

simd fn add_sums(edit sums: [F32], others: [F32], weight: F32) {
  require sums.size == others.size
  claim if are_nothing(old sums) and are_nothing(others) { are_nothing(sums) }

  for x in 0..sums.size { sums[x] += others[x] * weight }
}

// How one side of a sheet is cut into a sensor's cells. Cell i runs from `edges[i]` to the next
// edge.
pub type Cuts { edges: List<Int> }

// `offset`, from 0 to below `sheet_dpi`, slides the cells by up to one cell's width. A sensor
// that's finer than the sheet has a cell for each pixel.
pub fn Cuts.new(side: Side, dpi: Dpi, offset: Int) -> Cuts {
  var edges: List<Int> = [0]
  for at in 1..side {
    if (at * dpi + offset) / sheet_dpi != ((at - 1) * dpi + offset) / sheet_dpi { edges.push(at) }
  }

  edges.push(side)
  Cuts { edges }
}

// The position of a cell's middle, in millimeters.
pub fn Cuts.middle(self, cell: Int) -> F64 { F64(@edges[cell] + @edges[cell + 1]) * pixel_mm / 2.0 }

// Returns the cell that each pixel falls in.
fn Cuts.cells(self) -> List<Int> {
  var cells = List<Int>()
  for cell in 0..@edges.size - 1 { cells.grow_to(@edges[cell + 1], cell) }
  cells
}

pub data Sensor { columns: Cuts, rows: Cuts }

// Returns a sheet with one pixel for each cell, which holds the average of the ink under it.
pub fn Sensor.sample(self, sheet: Sheet) -> Sheet {
  claim if is_blank(sheet) { is_blank(result) }

  Sheet.by_rows(@columns.edges.size - 1, @rows.edges.size - 1, (row_cell, edit row) => {
    (top, bottom) = (@rows.edges[row_cell], @rows.edges[row_cell + 1])
    var sums = List.filled(sheet.width, F32(0))
    for y in top..bottom { add_ink(edit sums, sheet.row(y), 1.0) }
    prove if is_blank(sheet) { are_nothing(sums) }
    for cell in 0..row.size {
      (left, right) = (@columns.edges[cell], @columns.edges[cell + 1])
      row[cell] = average_ink(sums[left..right], bottom - top)
    }
  })
}

// Each of `sums` is the ink in a column of this many rows.
inline fn average_ink(sums: [F32], rows: Int) -> u8 {
  claim if are_nothing(sums) { result == 0 }

  total = sums.sum()
  prove if are_nothing(sums) { is_nothing(total) }
  share = F64(total) / F64(255 * sums.size * rows)
  prove if total.is_nan() { share.is_nan() }
  prove if total == 0.0 { F64(total) == 0.0 }
  prove if total == 0.0 and 255 * sums.size * rows >= 1 { share == 0.0 }
  prove if total == 0.0 and 255 * sums.size * rows <= -1 { share == 0.0 }
  prove if total == 0.0 and 255 * sums.size * rows == 0 { share.is_nan() }
  ink_of(share)
}

// Returns a sheet of the full size, in which each cell is a flat block.
pub fn Sensor.enlarge(self, scan: Sheet) -> Sheet {
  claim if is_blank(scan) { is_blank(result) }

  (columns, rows) = (@columns.cells(), @rows.cells())
  Sheet.by_rows(columns.size, rows.size, (y, edit row) => {
    cells = scan.row(rows[y])
    for x, cell in columns { row[x] = cells[cell] }
  })
}
