// Finds the black that has survived of a mark, and counts the pieces that it forms.
import ./layout { Placed }
import ./pieces { PieceCounter, Pixel, are_black }
import ./scene { Scene }
import ./sheet { ink_of, is_black, neighbors }
import ./traces { Traces }

// `pixels` are all those that the mark owns.
pub fn surviving_black(
  scene: Scene,
  index: Int,
  pixels: [Pixel],
  traces: Traces,
  edit counter: PieceCounter,
) -> List<Pixel> {
  claim are_black(scene.sheet, result) and every pixel in result { pixels.has(pixel) }
  claim counter.sheet == old counter.sheet

  placed = scene.layout.marks[index]
  var blacks = black_among(scene, pixels)

  // A line that thickens over a light gray blackens the gray's pixels, but that's the line's ink.
  if placed.mark.kind == :gray and not is_black(ink_of(placed.mark.tone)) {
    is_still_gray = 2 * blacks.size < pixels.size
    has_black = blacks.any(pixel => {
      not is_in_fringe(scene, placed, pixel)
        and not (is_still_gray and traces.may_be_edge(index, pixel))
    })

    if not has_black { return [] }
    drop_edges(scene, index, edit blacks, edit counter)
  }

  // Stubs on bolder marks aren't pieces, unless they hold half of the mark's original ink.
  ink = blacks.sum(pixel => Int(scene.sheet.at(pixel.x, pixel.y)))
  has_pieces = 2 * ink >= scene.baseline.ink[index]
    or blacks.any(pixel => not is_in_fringe(scene, placed, pixel) or traces.is_clear(index, pixel))
  if has_pieces { blacks } else { [] }
}

// Returns the number of the mark's pieces, and for a gray, the number that are loose.
pub fn count_pieces(
  scene: Scene,
  index: Int,
  pixels: [Pixel],
  seeds_by_mark: [List<Pixel>],
  edit counter: PieceCounter,
) -> (Int, Int?) {
  claim if seeds_by_mark[index].is_empty() { result.0 == 0 }
  claim (result.1 is not none) == (scene.layout.marks[index].mark.kind == :gray)
  claim counter.sheet == old counter.sheet

  (placed, seeds) = (scene.layout.marks[index], seeds_by_mark[index])
  if placed.mark.kind != :gray {
    return (counter.count(seeds, (x, y) => holds_together(scene, index, x, y)), none)
  }

  // Dots beside another mark aren't pieces by themselves, but they're loose all the same. Otherwise
  // they'd seem to have come loose when the black that's stuck to that mark grew into a piece.
  has_pieces = not seeds.is_empty()
  (count, loose) = counter.count_with_loose(
    if has_pieces { seeds[..] } else { black_among(scene, pixels)[..] },
    (x, y) => holds_together(scene, index, x, y),

    // A mark without pieces has no black of its own, so what lies on it is only an edge.
    (x, y) => scene.owners.at(x, y) is some(other)
      and other != index
      and not seeds_by_mark[other].is_empty(),
  )
  (if has_pieces { count } else { 0 }, loose)
}

// Says whether black here can join two parts of the mark.
fn holds_together(scene: Scene, index: Int, x: Int, y: Int) -> Bool {
  scene.owners.at(x, y) == index
    or scene.layout.marks[index].is_near(scene.course.on_original(x, y))
}

fn black_among(scene: Scene, pixels: [Pixel]) -> List<Pixel> {
  claim are_black(scene.sheet, result) and every pixel in result { pixels.has(pixel) }

  pixels.filter(pixel => is_black(scene.sheet.at(pixel.x, pixel.y)))
}

// Leaves out the black that's stuck to another mark in a fringe. Loose dots stay, however close
// they are, or one that drifted out of the fringe would pass for a new piece.
fn drop_edges(scene: Scene, index: Int, edit blacks: List<Pixel>, edit counter: PieceCounter) {
  placed = scene.layout.marks[index]
  joints =
    blacks.filter(pixel => is_joint(scene, index, pixel) and is_in_fringe(scene, placed, pixel))
  counter.remove_joined(
    edit blacks,
    joints,
    (x, y) => scene.owners.at(x, y) == index
      and scene.layout.is_in_fringe(placed, scene.course.on_original(x, y)),
  )
}

fn is_in_fringe(scene: Scene, placed: Placed, pixel: Pixel) -> Bool {
  scene.layout.is_in_fringe(placed, scene.course.on_original(pixel.x, pixel.y))
}

// Says whether the pixel touches black that isn't this mark's.
fn is_joint(scene: Scene, index: Int, pixel: Pixel) -> Bool {
  neighbors.any(((dx, dy)) => {
    (x, y) = (Int(pixel.x) + dx, Int(pixel.y) + dy)
    is_black(scene.sheet.at(x, y)) and scene.owners.at(x, y) != index
  })
}
