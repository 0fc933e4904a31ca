// Writes a sheet as a binary PPM picture.
import ./sheet { Sheet }

pub fn ppm(sheet: Sheet) -> List<u8> {
  var out = "P6\n{sheet.width} {sheet.height}\n255\n".into_bytes()
  out.append(List.filled_by(3 * sheet.ink.size, at => 255 - sheet.ink[at / 3]))
  out
}

expect ppm(Sheet { width: 3, height: 1, ink: [0, 55, 255] })
  == concat(["P6\n3 1\n255\n", [255, 255, 255, 200, 200, 200, 0, 0, 0]])
