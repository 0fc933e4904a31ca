// Parts of the original, as runs of pixels along its rows.
import ./course { Course }
import ./shape { Rect, pixel_at, pixel_center, pixel_mm }

// The pixels of row `y`, from `start` up to `end`.
pub data Span { y: Int, start: Int, end: Int }

pub fn area_of(spans: [Span]) -> Int { spans.sum(span => span.end - span.start) }

// Returns the pixels whose centers are in the rectangle.
pub fn spans_in(rect: Rect) -> List<Span> {
  centers = rect.grown(-pixel_mm / 2.0)
  (left, right) = (pixel_at(centers.left), pixel_at(centers.right))
  (top, bottom) = (pixel_at(centers.top), pixel_at(centers.bottom))
  if left > right or top > bottom { return [] }
  List.filled_by(bottom - top + 1, row => Span { y: top + row, start: left, end: right + 1 })
}

// Trims the spans to the pixels that have stayed `margin` millimeters inside the sheet. The sheet
// is convex, so those of one span have no gaps between them.
pub fn kept_spans(spans: [Span], course: Course, margin: F64) -> List<Span> {
  spans.map(span => {
    var start = span.start, end = span.end
    while start < end and course.has_lost(pixel_center(start, span.y), margin) { start += 1 }
    while start < end and course.has_lost(pixel_center(end - 1, span.y), margin) { end -= 1 }
    Span { ..span, start, end }
  })
}
