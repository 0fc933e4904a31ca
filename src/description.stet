// Reads the file that describes a page and its machines. README.md gives its format.
import ./machine { Device, Machine, Model }
import ./page { Kind, Mark, Page }
import ./scanner { Dpi }
import ./shape { Point, Rect, Shape, pixel_mm, rounding_mm }
import ./sheet { Side, max_side_mm, pixels_per_mm }
import ./words { Mistake, Words }

const max_mm = F64(max_side_mm)
pub const default_stroke_mm = 0.25

table Paper | width: F64 | height: F64 {
  a3        | 297.0      | 420.0
  a4        | 210.0      | 297.0
  a5        | 148.0      | 210.0
  a6        | 105.0      | 148.0
  letter    | 215.9      | 279.4
}

type Setting = skew | blur | dpi | threshold | softness | grain | spread | times
type Times = Int where 1 <= it <= 1000

// `mark_lines` says which line each mark is on, counting from 0.
pub data Description { page: Page, machines: List<Machine> = [], mark_lines: List<Int> = [] }

pub fn parse(text: Str) -> Description {
  var found: Description? = none, names = Set<Text>()
  for index, line in text.trim_prefix("\u{feff}").lines() {
    var words = Words(line, index + 1)
    if words.is_done() { continue }

    if edit found is some(description) {
      if words.try_read(word => Device.from_name(word)) is some(device) {
        description.machines.append(read_machines(edit words, device))
      } else {
        mark = read_mark(edit words, description.page)
        if names.has(mark.name) { fail words.mistake("another mark is named \"{mark.name}\"") }
        names.add(mark.name)
        description.page.marks.push(mark)
        description.mark_lines.push(index)
      }
    } else {
      found = Description { page: read_page(edit words) }
    }

    words.finish()
  }

  found else fail Mistake { line_number: 1, message: "expected \"page\", but the file is empty" }
}

// Reads one mark's line for this page. Returns none if it has a mistake.
pub fn parse_mark(line: Str, page: Page) -> Mark? {
  {
    var words = Words(line, 1)
    mark = read_mark(edit words, page)
    words.finish()
    mark
  } catch _ {
    none
  }
}

fn read_page(edit words: Words) -> Page {
  words.keyword("page")
  (width, height) = if words.try_read(word => Paper.from_name(word)) is some(paper) {
    (paper.width, paper.height)
  } else {
    papers = Paper.all.map(paper => paper.name).join(", ")
    (words.number("{papers} or a width", 1.0, max_mm), words.number("a height", 1.0, max_mm))
  }

  Page { width: side_in_pixels(width), height: side_in_pixels(height), marks: [] }
}

// A side that isn't a whole number of pixels is rounded up, so that the sheet holds the page.
fn side_in_pixels(mm: F64) -> Side {
  ((mm - rounding_mm) * F64(pixels_per_mm)).ceil().to_int() else panic("the side is in range")
}

fn read_mark(edit words: Words, page: Page) -> Mark {
  kind = words.read("line, box, dot, gray, fax or copier", word => Kind.from_name(word))
  name = words.read("a name", word => if is_name(word) { copy word } else { none })
  corner = Point {
    x: F64(page.width) / F64(pixels_per_mm),
    y: F64(page.height) / F64(pixels_per_mm),
  }

  shape: Shape = match kind {
    :line => {
      from = read_point(edit words, "from", corner)
      to = read_point(edit words, "to", corner)
      if from.distance(to) < pixel_mm - rounding_mm {
        fail words.mistake("the line is shorter than {pixel_mm} mm")
      }

      :stroke(from, to, read_stroke_width(edit words))
    }
    :box => :frame(read_rect(edit words, corner), read_stroke_width(edit words))
    :dot => {
      center = read_point(edit words, "at", corner)
      words.keyword("size")
      :disc(center, words.number("a diameter", 2.0 * pixel_mm, max_mm))
    }
    :gray => :area(read_rect(edit words, corner))
  }

  if kind != :gray { return Mark { name, kind, shape } }
  words.keyword("tone")
  Mark { name, kind, shape, tone: words.number("a percentage", 5.0, 100.0) / 100.0 }
}

fn is_name(word: Str) -> Bool {
  not word.is_blank() and not word.char_list().any(char => char.is_unsafe_to_print())
}

fn read_point(edit words: Words, keyword: Str, corner: Point) -> Point {
  words.keyword(keyword)
  Point { x: words.number("an x", 0.0, corner.x), y: words.number("a y", 0.0, corner.y) }
}

fn read_rect(edit words: Words, corner: Point) -> Rect {
  at = read_point(edit words, "at", corner)
  words.keyword("size")
  right = at.x + words.number("a width", pixel_mm, corner.x)
  bottom = at.y + words.number("a height", pixel_mm, corner.y)
  if right > corner.x + rounding_mm or bottom > corner.y + rounding_mm {
    fail words.mistake("the mark runs off the page")
  }

  Rect { left: at.x, top: at.y, right, bottom }
}

fn read_stroke_width(edit words: Words) -> F64 {
  if words.eat("width") { words.number("a width", pixel_mm, max_mm) } else { default_stroke_mm }
}

// Returns the machine once for each time that the page goes through it.
fn read_machines(edit words: Words, device: Device) -> List<Machine> {
  models = Model.all.filter(model => model.device == device)
  model = words.read(
    "a model of {device} ({models.map(each_model => each_model.name).join(", ")})",
    word => if Model.from_name(word) is some(named) and named.device == device {
      named
    } else {
      none
    },
  )

  var machine = model.machine(), times: Times = 1, given = List<Setting>()
  while not words.is_done() {
    setting = words.read(
      "a setting ({Setting.all.map(known => known.name).join(", ")})",
      word => Setting.from_name(word),
    )
    if given.has(setting) { fail words.mistake("{setting} is given twice") }
    given.push(setting)

    match setting {
      :skew => machine.skew = words.number("degrees", -45.0, 45.0)
      :blur => machine.blur = words.number("millimeters", 0.0, 1.0)
      :dpi => (machine.dpi_across, machine.dpi_down) =
        words.read("a dpi from 25 to 2400, such as 300 or 204x98", word => parse_dpi(word))
      :threshold => machine.threshold = words.number("a percentage", 1.0, 99.0)
      :softness => machine.softness = words.number("a percentage", 0.0, 100.0)
      :grain => machine.grain = words.number("a percentage", 0.0, 100.0)
      :spread => machine.spread = words.number("millimeters", -0.5, 0.5)
      :times => times = words.read("a count from 1 to 1000", word => Times.of(try word.to_int()))
    }
  }

  List.filled(times, machine)
}

fn parse_dpi(word: Str) -> (Dpi, Dpi)? {
  (across, down) = word.cut('x')
  (try Dpi.of(try across.to_int()), try Dpi.of(try (down else across).to_int()))
}
