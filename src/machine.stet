// A fax or a photocopier, and the copy that it makes.
import random
import ./scanner
import ./scanner { Cuts, Dpi, Sensor, sheet_dpi }
import ./shape { pixel_mm }
import ./sheet { Sheet, ink_of, is_pure, white }
import ./toner

pub type Device = fax | copier

// README.md says what each setting does. Lengths are in millimeters, and the threshold, softness
// and grain are percentages.
pub data Machine {
  device: Device,
  model: Text,
  skew: F64,
  blur: F64,
  dpi_across: Dpi,
  dpi_down: Dpi,
  threshold: F64,
  softness: F64,
  grain: F64,
  spread: F64,
}

pub table Model | device: Device | skew: F64 | blur: F64 | dpi: (Dpi, Dpi) | threshold: F64
    | softness: F64 | grain: F64 | spread: F64 {
  standard | :fax    | 0.6  | 0.06 | (204, 98)  | 50.0 | 0.0  | 20.0 | 0.0
  fine     | :fax    | -0.4 | 0.05 | (204, 196) | 48.0 | 0.0  | 20.0 | 0.0
  photo    | :fax    | 0.3  | 0.04 | (204, 196) | 50.0 | 85.0 | 10.0 | 0.0
  office   | :copier | 0.2  | 0.04 | (600, 600) | 45.0 | 75.0 | 15.0 | 0.005
  worn     | :copier | -0.7 | 0.08 | (300, 300) | 46.0 | 45.0 | 55.0 | 0.015
  dark     | :copier | 0.4  | 0.07 | (600, 600) | 34.0 | 50.0 | 35.0 | 0.04
  light    | :copier | -0.3 | 0.05 | (600, 600) | 56.0 | 55.0 | 35.0 | -0.01
}

pub fn Model.machine(self) -> Machine {
  Machine {
    device: @device,
    model: @name,
    skew: @skew,
    blur: @blur,
    dpi_across: @dpi.0,
    dpi_down: @dpi.1,
    threshold: @threshold,
    softness: @softness,
    grain: @grain,
    spread: @spread,
  }
}

// The farthest that a copy's ink can lie from the ink that caused it, in millimeters, skew aside.
pub fn Machine.reach(self) -> F64 {
  cell = 25.4 / F64(min(@dpi_across, @dpi_down))
  3.0 * @blur + cell + @spread.abs() + 4.0 * pixel_mm  // Each stage may round up by a pixel.
}

// Makes a copy. `luck` decides the grain, and where the sensor's cells fall on the page.
pub fn Machine.reproduce(self, sheet: Sheet, luck: random.Rng) -> Sheet {
  claim if @device == :fax { is_pure(result) }

  var rng = copy luck
  sensor = Sensor {
    columns: Cuts(sheet.width, @dpi_across, rng.below(sheet_dpi)),
    rows: Cuts(sheet.height, @dpi_down, rng.below(sheet_dpi)),
  }

  scan = sensor.sample(scanner.blur(scanner.skew(sheet, @skew), @blur))
  printed = toner.spread(sensor.enlarge(@develop(scan, sensor, rng.next())), @spread)
  match @device {
    :fax => toner.harden(printed)
    :copier => printed
  }
}

// Decides how much toner each of the sensor's cells gets.
fn Machine.develop(self, scan: Sheet, sensor: Sensor, grain_seed: u64) -> Sheet {
  threshold = @threshold / 100.0

  // Grain moves the threshold, but never as far as white or black, so blank paper stays blank.
  sway = @grain / 100.0 * min(threshold, 1.0 - threshold)
  Sheet.by_rows(scan.width, scan.height, (y, edit row) => {
    for x, seen in scan.row(y) {
      if seen == white { continue }
      unevenness = toner.unevenness(grain_seed, sensor.columns.middle(x), sensor.rows.middle(y))
      share = toner.respond(F64(seen) / 255.0, threshold + sway * unevenness, @softness / 100.0)
      row[x] = match @device {
        :fax => toner.dither(share, x, y)
        :copier => ink_of(share)
      }
    }
  })
}
