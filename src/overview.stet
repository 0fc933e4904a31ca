// Draws all the generations side by side, with their findings marked. It links to their own SVG
// files, which stay free of any marking.
import markup
import ./findings { Finding }
import ./page { Page }
import ./report { Entry, Verdict, sentence, verdict_of }
import ./shape { Point, Rect, pixel_mm }
import ./turn { Turn }

// These lengths are in the overview's own pixels.
const picture_side = 560.0
const margin = 24.0
const title_height = 30.0
const line_height = 20.0
const halo = 4.0

const max_columns = 3

table color_of(verdict: Verdict) -> Str {
  :broke       => "#d1242f"
  :merged      => "#0969da"
  :clogged     => "#8250df"
  :faded       => "#1a7f37"
  :disappeared => "#bc6c00"
}

// `scale` is the overview's pixels per millimeter of the page.
type Panel { page: read Page, scale: F64, width: F64, height: F64 }

pub fn overview(page: Page, entries: [Entry]) -> Text {
  (width_mm, height_mm) = (F64(page.width) * pixel_mm, F64(page.height) * pixel_mm)
  scale = picture_side / max(width_mm, height_mm / 1.5)
  panel = Panel { page, scale, width: width_mm * scale, height: height_mm * scale }

  var panels = List<Html>(), top = margin
  for row in entries.chunks(max_columns) {
    var lines = 0
    for column, entry in row {
      left = margin + F64(column) * (picture_side + margin)
      panels.push("""
        <g transform="translate({left} {top.round()})">{panel.draw(entry)}</g>

        """)
      lines = max(lines, entry.findings.size)
    }

    top += title_height + panel.height + F64(lines + 1) * line_height + margin
  }

  width = margin + F64(min(entries.size, max_columns)) * (picture_side + margin)
  picture: Html = """
    <svg xmlns="http://www.w3.org/2000/svg" viewBox="0 0 {width} {top.round()}" font-family="sans-serif" font-size="14">
    <rect width="100%" height="100%" fill="#e9e6df"/>
    {panels}</svg>

    """
  picture.xml()
}

fn Panel.draw(self, entry: Entry) -> Html {
  turn = Turn(@page.width, @page.height, entry.skew)
  var outlines = List<Html>(), badges = List<Html>(), legend = List<Html>()
  for index, finding in entry.findings {
    color = color_of(verdict_of(finding.event))
    corners = @outline(finding).map(corner => @on_picture(turn.apply(corner)))
    points = corners.map(corner => "{corner.x.to_fixed(1)},{corner.y.to_fixed(1)}").join(" ")
    outlines.push("""
      <polygon points="{points}" fill="none" stroke="{color}"/>
      """)

    // A mark can clog and break at once, so those two have different corners.
    (anchor, outward) = if finding.event is :clogged {
      (corners[1], 5.0)
    } else {
      (corners[0], -5.0)
    }

    badges.push(badge(index + 1, color, Point { x: anchor.x + outward, y: anchor.y - 5.0 }))

    y = @height + F64(index + 1) * line_height
    legend.push(badge(index + 1, color, Point { x: 9.0, y }))
    legend.push("""
      <text x="24" y="{(y + 5.0).to_fixed(1)}">{sentence(finding, @page.marks)}</text>
      """)
  }

  """
    <text y="18" font-size="18" font-weight="bold">{entry.title()}</text>
    <g transform="translate(0 {title_height})">
    <image href="./{entry.file_stem()}.svg" width="{@width.to_fixed(1)}" height="{@height.to_fixed(1)}"/>
    {outlines}{badges}<svg width="{picture_side}">{legend}</svg>
    </g>
    """
}

fn Panel.on_picture(self, point: Point) -> Point {
  Point { x: point.x * @scale, y: point.y * @scale }
}

// Returns four corners around the mark, or around the place where two marks merged.
fn Panel.outline(self, finding: Finding) -> [Point; 4] {
  gap = halo / @scale
  if finding.event is :merged(_, place) {
    return Rect.around(place, place).grown(3.0 * gap).corners()
  }

  shape = @page.marks[finding.mark].shape
  :stroke(from, to, width) = shape else return shape.bounds().grown(gap).corners()
  stretch = (width / 2.0 + gap) / from.distance(to)
  (dx, dy) = ((to.x - from.x) * stretch, (to.y - from.y) * stretch)
  [
    Point { x: from.x - dx + dy, y: from.y - dy - dx },
    Point { x: to.x + dx + dy, y: to.y + dy - dx },
    Point { x: to.x + dx - dy, y: to.y + dy + dx },
    Point { x: from.x - dx - dy, y: from.y - dy + dx },
  ]
}

fn badge(number: Int, color: Str, at: Point) -> Html {
  """
    <g transform="translate({at.x.to_fixed(1)} {at.y.to_fixed(1)})"><circle r="8" fill="{color}"/><text y="3.5" font-size="10" font-weight="bold" text-anchor="middle" fill="#fff">{number}</text></g>
    """
}
