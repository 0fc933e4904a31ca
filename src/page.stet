// The page as its designer describes it, and the original that's printed from that.
import ./shape { Shape }
import ./sheet { Sheet, Side, ink_of }

// The share of ink at which a box or a gray area counts as solid.
pub const solid_share = 0.98

pub type Kind = line | box | dot | gray

// `tone` is how dark the mark is, from 0 to 1. It's 1 for everything but a gray area.
pub data Mark { name: Text, kind: Kind, shape: Shape, tone: F64 = 1.0 }

// A gray with such a tone is a black bar, which has nothing to clog.
pub fn Mark.has_solid_tone(self) -> Bool { @tone >= solid_share }

// One mark is bolder than another if it's darker, or as dark and thicker.
pub fn Mark.boldness(self) -> (F64, F64) { (@tone, @shape.thickness()) }

// The width and height are in pixels.
pub data Page { width: Side, height: Side, marks: List<Mark> }

// Returns the page with just the marks that have these indexes.
pub fn Page.with_only(self, kept: [Int]) -> Page {
  Page { width: @width, height: @height, marks: kept.map(index => @marks[index]) }
}

// Prints the original. Where marks overlap, the darker one shows.
pub fn Page.print(self) -> Sheet {
  var sheet = Sheet.blank(@width, @height)
  for mark in @marks {
    mark.shape.each_pixel((x, y, share) => {
      ink = ink_of(share * mark.tone)
      if 0 <= x < @width and 0 <= y < @height and ink > sheet.at(x, y) {
        sheet.ink[y * @width + x] = ink
      }
    })
  }

  sheet
}
