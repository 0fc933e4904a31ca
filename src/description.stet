// Reads the file that describes a page. README.md gives its format.
import ./page { Kind, Mark, Page }
import ./shape { Point, Rect, Shape, pixel_mm }
import ./sheet { Side, max_side_mm, pixels_per_mm }
import ./words { Mistake, Words }

const max_mm = F64(max_side_mm)
const default_stroke_mm = 0.25

// Lengths are rounded on their way to binary, so a sum or a difference may be off by this much.
const rounding_mm = 1e-9

table Paper | width: F64 | height: F64 {
  a3        | 297.0      | 420.0
  a4        | 210.0      | 297.0
  a5        | 148.0      | 210.0
  a6        | 105.0      | 148.0
  letter    | 215.9      | 279.4
}

pub data Description { page: Page }

pub fn parse(text: Str) -> Description {
  var found: Description? = none, names = Set<Text>()
  for index, line in text.trim_prefix("\u{feff}").lines() {
    var words = Words(line, index + 1)
    if words.is_done() { continue }

    if edit found is some(description) {
      kind = words.read("line, box, dot or gray", word => Kind.from_name(word))
      mark = read_mark(edit words, kind, description.page)
      if names.has(mark.name) { fail words.mistake("another mark is named \"{mark.name}\"") }
      names.add(mark.name)
      description.page.marks.push(mark)
    } else {
      found = Description { page: read_page(edit words) }
    }

    words.finish()
  }

  found else fail Mistake { line_number: 1, message: "expected \"page\", but the file is empty" }
}

fn read_page(edit words: Words) -> Page {
  words.keyword("page")
  (width, height) = if words.try_read(word => Paper.from_name(word)) is some(paper) {
    (paper.width, paper.height)
  } else {
    papers = Paper.all.map(paper => paper.name).join(", ")
    (words.number("{papers} or a width", 1.0, max_mm), words.number("a height", 1.0, max_mm))
  }

  Page { width: side_in_pixels(width), height: side_in_pixels(height), marks: [] }
}

// A side that isn't a whole number of pixels is rounded up, so that the sheet holds the page.
fn side_in_pixels(mm: F64) -> Side {
  ((mm - rounding_mm) * F64(pixels_per_mm)).ceil().to_int() else panic("the side is in range")
}

fn read_mark(edit words: Words, kind: Kind, page: Page) -> Mark {
  name = words.read("a name", word => if is_name(word) { copy word } else { none })
  corner = Point {
    x: F64(page.width) / F64(pixels_per_mm),
    y: F64(page.height) / F64(pixels_per_mm),
  }

  shape: Shape = match kind {
    :line => {
      from = read_point(edit words, "from", corner)
      to = read_point(edit words, "to", corner)
      if from.distance(to) < pixel_mm - rounding_mm {
        fail words.mistake("the line is shorter than {pixel_mm} mm")
      }

      :stroke(from, to, read_stroke_width(edit words))
    }
    :box => :frame(read_rect(edit words, corner), read_stroke_width(edit words))
    :dot => {
      center = read_point(edit words, "at", corner)
      words.keyword("size")
      :disc(center, words.number("a diameter", 2.0 * pixel_mm, max_mm))
    }
    :gray => :area(read_rect(edit words, corner))
  }

  if kind != :gray { return Mark { name, kind, shape } }
  words.keyword("tone")
  Mark { name, kind, shape, tone: words.number("a percentage", 5.0, 100.0) / 100.0 }
}

fn is_name(word: Str) -> Bool {
  not word.is_blank() and not word.char_list().any(char => char.is_unsafe_to_print())
}

fn read_point(edit words: Words, keyword: Str, corner: Point) -> Point {
  words.keyword(keyword)
  Point { x: words.number("an x", 0.0, corner.x), y: words.number("a y", 0.0, corner.y) }
}

fn read_rect(edit words: Words, corner: Point) -> Rect {
  at = read_point(edit words, "at", corner)
  words.keyword("size")
  right = at.x + words.number("a width", pixel_mm, corner.x)
  bottom = at.y + words.number("a height", pixel_mm, corner.y)
  if right > corner.x + rounding_mm or bottom > corner.y + rounding_mm {
    fail words.mistake("the mark runs off the page")
  }

  Rect { left: at.x, top: at.y, right, bottom }
}

fn read_stroke_width(edit words: Words) -> F64 {
  if words.eat("width") { words.number("a width", pixel_mm, max_mm) } else { default_stroke_mm }
}
