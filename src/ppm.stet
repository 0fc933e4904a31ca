// Writes a sheet as a binary PPM picture.
import ./sheet { Sheet, is_pure }

pub fn ppm(sheet: Sheet) -> List<u8> {
  // The file ends with three bytes for each pixel, and those of a fax are all 0 or 255.
  claim result.size >= 3 * sheet.ink.size
  claim every at in 0..3 * sheet.ink.size {
    result[result.size - 3 * sheet.ink.size + at] == 255 - sheet.ink[at / 3]
  }

  claim if is_pure(sheet) {
    every byte in result[result.size - 3 * sheet.ink.size..] { byte == 0 or byte == 255 }
  }

  var out = "P6\n{sheet.width} {sheet.height}\n255\n".into_bytes()
  out.append(List.filled_by(3 * sheet.ink.size, at => 255 - sheet.ink[at / 3]))
  out
}

expect ppm(Sheet { width: 3, height: 1, ink: [0, 55, 255] })
  == concat(["P6\n3 1\n255\n", [255, 255, 255, 200, 200, 200, 0, 0, 0]])
