// A fax or a photocopier, and the copy that it makes.
import random
import ./scanner
import ./scanner { Cuts, Dpi, Sensor, sheet_dpi }
import ./shape { pixel_mm }
import ./sheet { Sheet, black, ink_of, is_blank, is_pure, is_visible, white }
import ./toner

pub type Device = fax | copier

// README.md says what each setting does. Lengths are in millimeters, and the threshold, softness
// and grain are percentages.
pub data Machine {
  device: Device,
  model: Text,
  skew: F64,
  blur: F64,
  dpi_across: Dpi,
  dpi_down: Dpi,
  threshold: F64,
  softness: F64,
  grain: F64,
  spread: F64,
}

pub table Model | device: Device | skew: F64 | blur: F64 | dpi: (Dpi, Dpi) | threshold: F64
    | softness: F64 | grain: F64 | spread: F64 {
  standard | :fax    | 0.6  | 0.06 | (204, 98)  | 50.0 | 0.0  | 20.0 | 0.0
  fine     | :fax    | -0.4 | 0.05 | (204, 196) | 48.0 | 0.0  | 20.0 | 0.0
  photo    | :fax    | 0.3  | 0.04 | (204, 196) | 50.0 | 85.0 | 10.0 | 0.0
  office   | :copier | 0.2  | 0.04 | (600, 600) | 45.0 | 75.0 | 15.0 | 0.005
  worn     | :copier | -0.7 | 0.08 | (300, 300) | 46.0 | 45.0 | 55.0 | 0.015
  dark     | :copier | 0.4  | 0.07 | (600, 600) | 34.0 | 50.0 | 35.0 | 0.04
  light    | :copier | -0.3 | 0.05 | (600, 600) | 56.0 | 55.0 | 35.0 | -0.01
}

pub fn Model.machine(self) -> Machine {
  Machine {
    device: @device,
    model: @name,
    skew: @skew,
    blur: @blur,
    dpi_across: @dpi.0,
    dpi_down: @dpi.1,
    threshold: @threshold,
    softness: @softness,
    grain: @grain,
    spread: @spread,
  }
}

// The farthest that a copy's ink can lie from the ink that caused it, in millimeters, skew aside.
pub fn Machine.reach(self) -> F64 {
  3.0 * @blur + @cell() + @spread.abs() + 4.0 * pixel_mm  // Each stage may round up by a pixel.
}

// How far it moves a straight edge outward, on average, in millimeters.
pub fn Machine.swell(self) -> F64 {
  // A blurred edge is close to a logistic curve, on which the threshold picks a point.
  @spread + @blur * ((100.0 - @threshold) / @threshold).ln() / 1.7
}

// About how blurred an edge comes out that went in with this blur. Both are standard deviations.
pub fn Machine.blur_after(self, blur: F64) -> F64 {
  half_cell = max(@cell(), pixel_mm) / 2.0
  blurred = (blur.powi(2) + @blur.powi(2) + half_cell.powi(2)).sqrt() * @softness / 100.0

  // A copier prints a cell that's partly covered as a block of gray.
  if @device == :copier { max(blurred, half_cell) } else { blurred }
}

// The most ink that a copy of an even gray can have, where the grain is kindest to it.
pub fn Machine.darkest_copy_of(self, ink: u8) -> u8 {
  share = @respond(ink, -1.0)
  if @device == :fax and share > 0.0 { black } else { ink_of(share) }
}

// The longer side of the sensor's cells, in millimeters.
pub fn Machine.cell(self) -> F64 { 25.4 / F64(min(@dpi_across, @dpi_down)) }

// Makes a copy. `luck` decides the grain, and where the sensor's cells fall on the page.
pub fn Machine.reproduce(self, sheet: Sheet, luck: random.Rng) -> Sheet {
  claim if @device == :fax { is_pure(result) }
  claim if is_blank(sheet) { is_blank(result) }

  var rng = copy luck
  sensor = Sensor {
    columns: Cuts(sheet.width, @dpi_across, rng.below(sheet_dpi)),
    rows: Cuts(sheet.height, @dpi_down, rng.below(sheet_dpi)),
  }

  scan = sensor.sample(scanner.blur(scanner.skew(sheet, @skew), @blur))
  printed = toner.spread(sensor.enlarge(@develop(scan, sensor, rng.next())), @spread)
  match @device {
    :fax => toner.harden(printed)
    :copier => printed
  }
}

// Decides how much toner each of the sensor's cells gets.
fn Machine.develop(self, scan: Sheet, sensor: Sensor, grain_seed: u64) -> Sheet {
  claim if is_blank(scan) { is_blank(result) }

  Sheet.by_rows(scan.width, scan.height, (y, edit row) => {
    for x, seen in scan.row(y) {
      if seen == white { continue }
      unevenness = toner.unevenness(grain_seed, sensor.columns.middle(x), sensor.rows.middle(y))
      share = @respond(seen, unevenness)
      row[x] = match @device {
        :fax => toner.dither(share, x, y)
        :copier => ink_of(share)
      }
    }
  })
}

// Returns the share of toner for the ink that was seen, at a place with this unevenness.
fn Machine.respond(self, seen: u8, unevenness: F64) -> F64 {
  // Ink that no picture shows isn't copied, or a mark that has disappeared could come back.
  if not is_visible(seen) { return 0.0 }

  threshold = @threshold / 100.0

  // Grain moves the threshold, but never as far as white or black, so blank paper stays blank.
  sway = @grain / 100.0 * min(threshold, 1.0 - threshold)
  toner.respond(F64(seen) / 255.0, threshold + sway * unevenness, @softness / 100.0)
}
