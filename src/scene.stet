// One generation's sheet, with all that's needed to find each mark on it.
import ./baseline { Baseline }
import ./course { Course }
import ./layout { Layout }
import ./owners { Owners }
import ./pieces { Pixel }
import ./sheet { Sheet }

pub data Scene {
  layout: read Layout,
  baseline: read Baseline,
  sheet: read Sheet,
  owners: read Owners,
  course: read Course,
}

pub spec fn is_owned(owners: Owners, pixel: Pixel, mark: Int) -> Bool {
  owners.at(pixel.x, pixel.y) is some(owner) and owner == mark
}

pub fn Scene.pixels_by_mark(self) -> List<List<Pixel>> {
  claim every mark, own in result {
    every pixel in own { is_owned(@owners, pixel, mark) }
  }

  claim every mark, own in result {
    if @owners.has_none_of(mark) { own.is_empty() }
  }

  var pixels = List.filled(@layout.marks.size, List<Pixel>())
  for y in 0..@sheet.height {
    for x in 0..@sheet.width {
      if @owners.at(x, y) is some(owner) { pixels[owner].push(Pixel { x: u16(x), y: u16(y) }) }
    }
  }

  pixels
}
