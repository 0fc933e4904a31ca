import math { tau }
import ./sketches { drawn, sketch }

test "positive skew turns the picture clockwise" {
  expect sketch(skew(drawn([".#.", ".#.", "..."]), 90.0)) == ["...", ".##", "..."]
}

test "a perfect scanner changes nothing" (ink: [u8; 12]) {
  sheet = Sheet { width: 4, height: 3, ink: copy ink[..] }
  sensor = Sensor { columns: Cuts(4, 600, 77), rows: Cuts(3, sheet_dpi, 0) }
  expect sensor.enlarge(sensor.sample(blur(skew(sheet, 0.0), 0.0))) == sheet
}

test "blur spreads a pixel into a bell curve" {
  var sheet = Sheet.blank(9, 9)
  sheet.ink[40] = 255
  expect blur(sheet, 0.05).ink == List.filled_by(81, at => {
    distance_squared = F64((at % 9 - 4).pow(2) + (at / 9 - 4).pow(2))
    ink_of((-distance_squared / 2.0).exp() / tau)
  })
}

test "a cell holds the average of its pixels, and an offset slides the cells" {
  sheet = drawn(["###...", "##...."])
  aligned = Sensor { columns: Cuts(6, 254, 0), rows: Cuts(2, 254, 0) }
  expect aligned.sample(sheet).ink == [255, 64, 0]
  expect sketch(aligned.enlarge(aligned.sample(sheet))) == ["##++..", "##++.."]
  expect Sensor { ..aligned, columns: Cuts(6, 254, 254) }.sample(sheet).ink == [255, 191, 0, 0]
}

test "an inch has as many cells as the sensor has dots" (dpi: Dpi) {
  expect Cuts(sheet_dpi, dpi, 0).edges.size - 1 == min(dpi, sheet_dpi)
}
