import random
import scan
import ./sketches { drawn }

fn attribute(tag: Str, name: Str) -> Text {
  rest = tag.cut_text(" {name}=\"").1 else panic("the tag has no {name}")
  rest.cut('"').0
}

fn number(edit scanner: scan.Scanner) -> Int {
  scanner.eat_while(number_chars).to_int() else panic("expected a number")
}

const number_chars = ascii_set("-0123456789")

// Counts how many times path data winds around each pixel, as a viewer does.
fn windings(path: Str, width: Int, height: Int) -> List<Int> {
  var counts = List.filled(width * height, 0), scanner = scan.new(path), x = 0, y = 0
  while not scanner.is_at_end() {
    if scanner.eat("M") {
      x = number(edit scanner)
      expect scanner.eat(" ")
      y = number(edit scanner)
    } else if scanner.eat("h") {
      x += number(edit scanner)
    } else if scanner.eat("v") {
      step = number(edit scanner)
      for row in min(y, y + step)..max(y, y + step) {
        for column in x..width { counts[row * width + column] += step.sign() }
      }

      y += step
    } else {
      expect scanner.eat("z")
    }
  }

  counts
}

fn lightness(color: Str) -> Int { color[1..2].parse_digits(16) else panic("expected a color") }

fn expect_shown(sheet: Sheet) {
  var painted = List.filled(sheet.ink.size, 15), subtracted = List.filled(sheet.ink.size, 15)
  for tag in svg(sheet).lines() {
    if not tag.starts_with("<path") { continue }
    for at, winding in windings(attribute(tag, "d"), sheet.width, sheet.height) {
      if winding == 0 { continue }
      painted[at] = lightness(attribute(tag, "fill"))
      subtracted[at] -= lightness(attribute(tag, "color"))
    }
  }

  expect painted.map(shade => F64(shade))
    == sheet.ink.map(pixel => (F64(255 - pixel) / 17.0).round())
  expect subtracted == painted
}

test "a viewer shows each pixel in its nearest shade, whether it paints or subtracts" (
  ink: [u8; 20],
) {
  expect_shown(Sheet { width: 5, height: 4, ink: copy ink[..] })
}

test "a viewer shows just a fax's pixels, however tangled they are" (seed: u64) {
  var rng = random.new(seed)
  percent = 20 + rng.below(60)
  ink = List.filled_by(60 * 45, _ => if rng.below(100) < percent { u8(255) } else { 0 })
  expect_shown(Sheet { width: 60, height: 45, ink })
}

test "a black and white sheet is one black path, at its true size" {
  picture = svg(drawn(["###", "#.#", "###"]))
  expect picture.contains(`width="0.15mm" height="0.15mm" viewBox="0 0 3 3"`)
  expect picture.lines().filter(line => line.starts_with("<path"))
    == [`<path fill="#000" color="#fff" d="M0 0h3v3h-3v-3zM1 2h1v-1h-1v1z"/>`]
}
