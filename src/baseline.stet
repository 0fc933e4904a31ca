// What's measured once on the printed original, and is needed to judge its copies.
import ./faces { Face }
import ./owners { Owners }
import ./page { Page }
import ./sheet { Sheet, ink_of }

pub type Baseline {
  pub readonly ink: List<Int>,         // how much of it each mark has
  pub readonly faces: Map<Int, Face>,  // each gray's
}

pub fn Baseline.new(page: Page, original: Sheet, owners: Owners) -> Baseline {
  var ink = List.filled(page.marks.size, 0)
  for y in 0..original.height {
    for x, pixel in original.row(y) {
      if owners.at(x, y) is some(owner) { ink[owner] += pixel }
    }
  }

  var faces = Map<Int, Face>()
  for index, mark in page.marks {
    if mark.kind == :gray {
      faces[index] = Face(mark.shape.bounds(), ink_of(mark.tone), original)
    }
  }

  Baseline { ink, faces }
}
