// A gray's face is the part of it that shows in the original, less a rim along its own edge and
// along darker marks, where copies are ragged and blurred. It's what the gray is judged by.
import ./course { Course }
import ./layout { fringe_mm }
import ./shape { Rect, pixel_at, pixel_mm, rounding_mm }
import ./sheet { Sheet, pixels_per_mm }
import ./spans { Span, area_of, kept_spans, spans_in }

const full_rim = pixel_at(fringe_mm)

// A few pixels say little about a gray that has turned to dots. So the rim is narrowed until it
// leaves a square millimeter, or one part in this many of all that shows.
const enough_pixels = pixels_per_mm * pixels_per_mm
const least_part = 10

const sliver_mm = 0.5

// `rim` is in pixels.
pub type Face { bounds: Rect, pub readonly rim: Int, spans: List<Span> }

// `ink` is the gray's own, so any more on the original is a darker mark's.
pub fn Face.new(bounds: Rect, ink: u8, original: Sheet) -> Face {
  darker = darker_spans(bounds.grown(fringe_mm + pixel_mm), ink, original)
  var face = Face.with_rim(bounds, darker, full_rim)
  if darker.is_empty() or area_of(face.spans) >= enough_pixels { return face }

  shown = area_of(Face.with_rim(bounds, darker, 0).spans)
  while area_of(face.spans) < min(enough_pixels, shown.ceil_div(least_part)) {
    face = Face.with_rim(bounds, darker, face.rim - 1)
  }

  face
}

// Returns what has stayed on the sheet. The cut is an edge of the gray, and has the same rim.
pub fn Face.kept(self, course: Course) -> List<Span> {
  kept_spans(@spans, course, edge_rim_mm(@bounds, @rim))
}

// Says whether what shows is so narrow that a few faxes can shift its ink clear off the face.
pub fn Face.is_sliver(self) -> Bool {
  // A rim is only narrowed if one more pixel on each side would leave too little.
  width = min(@bounds.shorter_side(), F64(2 * (@rim + 1)) * pixel_mm)
  width < sliver_mm - rounding_mm
}

// Returns all of the gray but its full rim, whatever covers it.
pub fn Face.core(self) -> Rect { @bounds.grown(-edge_rim_mm(@bounds, full_rim)) }

// Along its own edge, a narrow gray's rim is just a quarter of its width.
fn edge_rim_mm(bounds: Rect, rim: Int) -> F64 {
  min(F64(rim) / F64(pixels_per_mm), bounds.shorter_side() / 4.0)
}

// The starts and ends of the darker marks' runs of pixels, for each row that has any.
type Darker = Map<Int, List<(Int, Int)>>

fn darker_spans(within: Rect, ink: u8, original: Sheet) -> Darker {
  var darker = Darker()
  for span in spans_in(within) {
    var x = span.start
    while x < span.end {
      start = x
      while x < span.end and original.at(x, span.y) > ink { x += 1 }
      if x > start { darker.get_or_insert(span.y, []).push((start, x)) }
      x += 1
    }
  }

  darker
}

fn Face.with_rim(bounds: Rect, darker: Darker, rim: Int) -> Face {
  var spans = List<Span>()
  for Span { y, start, end } in spans_in(bounds.grown(-edge_rim_mm(bounds, rim))) {
    var from = start
    for (left, right) in covered_in_row(y, darker, rim) {
      if from < min(left, end) { spans.push(Span { y, start: from, end: min(left, end) }) }
      from = max(from, right)
    }

    if from < end { spans.push(Span { y, start: from, end }) }
  }

  Face { bounds, rim, spans }
}

// Returns the runs of a row that are within `rim` pixels of a darker mark, from the left. They may
// overlap.
fn covered_in_row(y: Int, darker: Darker, rim: Int) -> List<(Int, Int)> {
  var covered = List<(Int, Int)>()
  for dy in -rim..=rim {
    runs = darker.get(y + dy) else continue
    dx = (rim * rim - dy * dy).isqrt()
    for (start, end) in runs { covered.push((start - dx, end + dx)) }
  }

  covered.sort_by_int(((start, _)) => start)
  covered
}
