// Measures the ink that a copy has on a part of the original.
import parallel
import ./scene { Scene }
import ./shape { pixel_at, pixel_center }
import ./spans { area_of }

// Returns a gray's share of ink, if any of its face has stayed on the sheet.
pub fn ink_on_face(scene: Scene, index: Int) -> F64? {
  spans = (try scene.baseline.faces.get(index)).kept(scene.course)
  area = area_of(spans)
  if area == 0 { return none }

  inks = parallel.map(spans, span => {
    var ink = 0
    for x in span.start..span.end { ink += ink_from(scene, x, span.y) }
    ink
  })

  F64(inks.sum()) / F64(255 * area)
}

// Returns the ink at the place that a pixel of the original has been turned to.
pub fn ink_from(scene: Scene, x: Int, y: Int) -> u8 {
  point = scene.course.on_copy(pixel_center(x, y))
  scene.sheet.at(pixel_at(point.x), pixel_at(point.y))
}
