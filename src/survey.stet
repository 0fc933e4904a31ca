// Measures what's left of each mark on one generation's sheet.
import parallel
import ./contacts { Contact, black_joins, find_contacts }
import ./layout { Placed }
import ./page { solid_share }
import ./pieces { PieceCounter, Pixel, are_black }
import ./scene { Scene, is_owned }
import ./shape { pixel_at, pixel_center }
import ./sheet { black, ink_of, is_black, neighbors }
import ./spans { area_of, kept_spans, spans_in }
import ./tables { Tables }
import ./traces { Traces }
import ./wear { Wear }

pub data Condition {
  pieces: Int,                // how many separate pieces its surviving black pixels form
  loose_pieces: Int? = none,  // for a gray, how many pieces touch no other mark's black
  ink: F64? = none,           // for a gray that can be seen, the share on what's left of its face
  is_sliver: Bool = false,    // it's a gray whose ink may show, and yet miss its face
  is_visible: Bool,
  is_clogged: Bool,
}

pub data Survey { conditions: List<Condition>, contacts: List<Contact> }

pub spec fn in_contact(found: Survey, first: Int, second: Int) -> Bool {
  any contact in found.contacts { contact.first == first and contact.second == second }
}

// Only a mark that can be seen has pieces or is clogged, and only marks with pieces are in contact.
pub spec fn Survey.is_consistent(self) -> Bool {
  (every condition in @conditions {
    condition.is_visible or (condition.pieces == 0 and not condition.is_clogged)
  })
    and every contact in @contacts {
      0 <= contact.first < contact.second < @conditions.size
        and @conditions[contact.first].pieces != 0
        and @conditions[contact.second].pieces != 0
    }
}

pub fn survey(scene: Scene, tables: Tables?, wear: Wear, is_original: Bool = false) -> Survey {
  claim result.is_consistent()
  claim every contact in result.contacts {
    black_joins(scene.sheet, scene.owners, contact.first, contact.second)
  }

  claim every mark, condition in result.conditions {
    if scene.owners.has_none_of(mark) { not condition.is_visible }
  }

  claim every mark, condition in result.conditions {
    (condition.loose_pieces is not none) == (scene.layout.marks[mark].mark.kind == :gray)
  }

  pixels_by_mark = scene.pixels_by_mark()
  traces = Traces(scene, wear, pixels_by_mark, is_original)
  var counter = PieceCounter(scene.sheet), seeds_by_mark = List<List<Pixel>>()
  for index, pixels in pixels_by_mark {
    invariant seeds_by_mark.size == index
    invariant every mark, own in seeds_by_mark {
      are_black(scene.sheet, own) and every pixel in own { is_owned(scene.owners, pixel, mark) }
    }

    invariant every mark, own in seeds_by_mark { traces.is_shown[mark] or own.is_empty() }

    seeds: List<Pixel> = if traces.is_shown[index] {
      surviving_black(scene, index, pixels, traces, edit counter)
    } else {
      []
    }

    seeds_by_mark.push(seeds)
  }

  var conditions = List<Condition>()
  for index, pixels in pixels_by_mark {
    invariant conditions.size == index

    is_visible = traces.is_shown[index]
    (pieces, loose_pieces) = count_pieces(scene, index, pixels, seeds_by_mark, edit counter)
    ink = if is_visible { ink_on_face(scene, index) } else { none }
    conditions.push(Condition {
      pieces,
      loose_pieces,
      ink,
      is_sliver: scene.baseline.faces.get(index) is some(face) and face.is_sliver(),
      is_visible,
      is_clogged: is_visible and is_clogged(scene, scene.layout.marks[index], ink),
    })
  }

  contacts = find_contacts(scene, tables, seeds_by_mark, conditions, edit counter)
  Survey { conditions, contacts }
}

fn is_in_fringe(scene: Scene, placed: Placed, pixel: Pixel) -> Bool {
  scene.layout.is_in_fringe(placed, scene.course.on_original(pixel.x, pixel.y))
}

fn surviving_black(
  scene: Scene,
  index: Int,
  pixels: [Pixel],
  traces: Traces,
  edit counter: PieceCounter,
) -> List<Pixel> {
  claim are_black(scene.sheet, result) and every pixel in result { pixels.has(pixel) }
  claim counter.sheet == old counter.sheet

  placed = scene.layout.marks[index]
  var blacks = black_among(scene, pixels)

  // A line that thickens over a light gray blackens the gray's pixels, but that's the line's ink.
  if placed.mark.kind == :gray and not is_black(ink_of(placed.mark.tone)) {
    is_still_gray = 2 * blacks.size < pixels.size
    has_black = blacks.any(pixel => {
      not is_in_fringe(scene, placed, pixel)
        and not (is_still_gray and traces.may_be_edge(index, pixel))
    })

    if not has_black { return [] }
    drop_edges(scene, index, edit blacks, edit counter)
  }

  // Stubs on heavier marks aren't pieces, unless they hold half of the mark's original ink.
  has_pieces = 2 * blacks.sum(pixel => Int(scene.sheet.at(pixel.x, pixel.y)))
      >= scene.baseline.ink[index]
    or blacks.any(pixel => not is_in_fringe(scene, placed, pixel) or traces.is_clear(index, pixel))
  if has_pieces { blacks } else { [] }
}

// Returns the number of the mark's pieces, and for a gray, the number that are loose.
fn count_pieces(
  scene: Scene,
  index: Int,
  pixels: [Pixel],
  seeds_by_mark: [List<Pixel>],
  edit counter: PieceCounter,
) -> (Int, Int?) {
  claim if seeds_by_mark[index].is_empty() { result.0 == 0 }
  claim (result.1 is not none) == (scene.layout.marks[index].mark.kind == :gray)
  claim counter.sheet == old counter.sheet

  (placed, seeds) = (scene.layout.marks[index], seeds_by_mark[index])
  if placed.mark.kind != :gray {
    return (counter.count(seeds, (x, y) => holds_together(scene, index, x, y)), none)
  }

  // Dots beside another mark aren't pieces by themselves, but they're loose all the same. Otherwise
  // they'd seem to have come loose when the black that's stuck to that mark grew into a piece.
  has_pieces = not seeds.is_empty()
  (count, loose) = counter.count_with_loose(
    if has_pieces { seeds[..] } else { black_among(scene, pixels)[..] },
    (x, y) => holds_together(scene, index, x, y),

    // A mark without pieces has no black of its own, so what lies on it is only an edge.
    (x, y) => scene.owners.at(x, y) is some(other)
      and other != index
      and not seeds_by_mark[other].is_empty(),
  )
  (if has_pieces { count } else { 0 }, loose)
}

// Says whether black here can join two parts of the mark.
fn holds_together(scene: Scene, index: Int, x: Int, y: Int) -> Bool {
  scene.owners.at(x, y) == index
    or scene.layout.marks[index].is_near(scene.course.on_original(x, y))
}

fn black_among(scene: Scene, pixels: [Pixel]) -> List<Pixel> {
  claim are_black(scene.sheet, result) and every pixel in result { pixels.has(pixel) }

  pixels.filter(pixel => is_black(scene.sheet.at(pixel.x, pixel.y)))
}

// Leaves out the black that's stuck to another mark in a fringe. Loose dots stay, however close
// they are, or one that drifted out of the fringe would pass for a new piece.
fn drop_edges(scene: Scene, index: Int, edit blacks: List<Pixel>, edit counter: PieceCounter) {
  placed = scene.layout.marks[index]
  joints =
    blacks.filter(pixel => is_joint(scene, index, pixel) and is_in_fringe(scene, placed, pixel))
  counter.remove_joined(
    edit blacks,
    joints,
    (x, y) => scene.owners.at(x, y) == index
      and scene.layout.is_in_fringe(placed, scene.course.on_original(x, y)),
  )
}

// Says whether the pixel touches black that isn't this mark's.
fn is_joint(scene: Scene, index: Int, pixel: Pixel) -> Bool {
  neighbors.any(((dx, dy)) => {
    (x, y) = (Int(pixel.x) + dx, Int(pixel.y) + dy)
    is_black(scene.sheet.at(x, y)) and scene.owners.at(x, y) != index
  })
}

// Returns a gray's share of ink, if any of its face has stayed on the sheet.
fn ink_on_face(scene: Scene, index: Int) -> F64? {
  spans = (try scene.baseline.faces.get(index)).kept(scene.course)
  area = area_of(spans)
  if area == 0 { return none }

  inks = parallel.map(spans, span => {
    var ink = 0
    for x in span.start..span.end { ink += ink_from(scene, x, span.y) }
    ink
  })

  F64(inks.sum()) / F64(255 * area)
}

// `ink` is a gray's share of it.
fn is_clogged(scene: Scene, placed: Placed, ink: F64?) -> Bool {
  if placed.mark.kind == :gray {
    return not placed.mark.has_solid_tone() and ink is some(share) and share >= solid_share
  }

  opening = placed.mark.shape.opening() else return false

  // With less than half of its inside, what's left of an open box may be just its swollen side.
  inside = spans_in(opening)
  kept = kept_spans(inside, scene.course, 0.0)
  if inside.is_empty() or 2 * area_of(kept) < area_of(inside) { return false }

  // This is how much ink may be missing. Most openings use it up in their first few rows.
  var allowance = (1.0 - solid_share) * 255.0 * F64(area_of(kept))
  for span in kept {
    for x in span.start..span.end { allowance -= F64(black - ink_from(scene, x, span.y)) }
    if allowance < 0.0 { return false }
  }

  true
}

// Returns the ink at the place that a pixel of the original has been turned to.
fn ink_from(scene: Scene, x: Int, y: Int) -> u8 {
  point = scene.course.on_copy(pixel_center(x, y))
  scene.sheet.at(pixel_at(point.x), pixel_at(point.y))
}
