// Measures what's left of each mark on one generation's sheet.
import parallel
import ./baseline { Baseline }
import ./cells { Cells }
import ./course { Course }
import ./layout { Layout, Placed, fringe_mm, nearby_mm }
import ./owners { Owners }
import ./page { solid_share }
import ./pieces { PieceCounter, Pixel, are_black, are_joined }
import ./shape { Point, pixel_at, pixel_center }
import ./sheet { Sheet, black, ink_of, is_black, neighbors }
import ./spans { area_of, kept_spans, spans_in }
import ./tables { Tables }
import ./traces { Traces }
import ./wear { Wear }

pub data Condition {
  pieces: Int,                // how many separate pieces its surviving black pixels form
  loose_pieces: Int? = none,  // for a gray, how many pieces touch no other mark's black
  ink: F64? = none,           // for a gray that can be seen, the share on what's left of its face
  is_sliver: Bool = false,    // it's a gray whose ink may show, and yet miss its face
  is_visible: Bool,
  is_clogged: Bool,
}

// Two marks whose black pixels touch, and a place on the original where they do. `first` is the
// one that was described first.
pub data Contact { first: Int, second: Int, place: Point }

pub data Survey { conditions: List<Condition>, contacts: List<Contact> }

pub spec fn in_contact(found: Survey, first: Int, second: Int) -> Bool {
  any contact in found.contacts { contact.first == first and contact.second == second }
}

// Only a mark that can be seen has pieces or is clogged, and only marks with pieces are in contact.
pub spec fn Survey.is_consistent(self) -> Bool {
  (every condition in @conditions {
    condition.is_visible or (condition.pieces == 0 and not condition.is_clogged)
  })
    and every contact in @contacts {
      0 <= contact.first < contact.second < @conditions.size
        and @conditions[contact.first].pieces != 0
        and @conditions[contact.second].pieces != 0
    }
}

// A path of black pixels leads from a pixel of one mark to a pixel of the other.
pub spec fn black_joins(sheet: Sheet, owners: Owners, first: Int, second: Int) -> Bool {
  leads(sheet, owners, first, second) or leads(sheet, owners, second, first)
}

spec fn leads(sheet: Sheet, owners: Owners, from: Int, to: Int) -> Bool {
  any start: Pixel {
    any end: Pixel {
      are_joined(sheet, start, end) and is_owned(owners, start, from) and is_owned(owners, end, to)
    }
  }
}

spec fn is_owned(owners: Owners, pixel: Pixel, mark: Int) -> Bool {
  owners.at(pixel.x, pixel.y) is some(owner) and owner == mark
}

// A scene that has `tables` is only for finding the gaps
// in them that have closed, and its layout has their parts. Otherwise a part is a whole mark.
type Scene {
  layout: read Layout,
  baseline: read Baseline,
  sheet: read Sheet,
  owners: read Owners,
  course: read Course,
  tables: read Tables? = none,
}

pub fn survey(
  layout: Layout,
  baseline: Baseline,
  tables: Tables?,
  sheet: Sheet,
  owners: Owners,
  course: Course,
  wear: Wear,
  is_original: Bool = false,
) -> Survey {
  claim result.is_consistent()
  claim every contact in result.contacts {
    black_joins(sheet, owners, contact.first, contact.second)
  }

  claim every mark, condition in result.conditions {
    if owners.has_none_of(mark) { not condition.is_visible }
  }

  claim every mark, condition in result.conditions {
    (condition.loose_pieces is not none) == (layout.marks[mark].mark.kind == :gray)
  }

  scene = Scene { layout, baseline, sheet, owners, course }
  pixels_by_mark = scene.pixels_by_mark()
  traces = Traces(layout, baseline, sheet, owners, course, wear, pixels_by_mark, is_original)
  var counter = PieceCounter(sheet), seeds_by_mark = List<List<Pixel>>()
  for index, pixels in pixels_by_mark {
    invariant seeds_by_mark.size == index
    invariant every mark, own in seeds_by_mark {
      are_black(sheet, own) and every pixel in own { is_owned(owners, pixel, mark) }
    }

    invariant every mark, own in seeds_by_mark { traces.is_shown[mark] or own.is_empty() }

    seeds: List<Pixel> = if traces.is_shown[index] {
      scene.surviving_black(index, pixels, traces, edit counter)
    } else {
      []
    }

    seeds_by_mark.push(seeds)
  }

  var conditions = List<Condition>()
  for index, pixels in pixels_by_mark {
    invariant conditions.size == index

    is_visible = traces.is_shown[index]
    (pieces, loose_pieces) = scene.count_pieces(index, pixels, seeds_by_mark, edit counter)
    ink = if is_visible { scene.ink_on_face(index) } else { none }
    conditions.push(Condition {
      pieces,
      loose_pieces,
      ink,
      is_sliver: baseline.faces.get(index) is some(face) and face.is_sliver(),
      is_visible,
      is_clogged: is_visible and scene.is_clogged(layout.marks[index], ink),
    })
  }

  is_wall = List.filled_by(conditions.size, mark => {
    conditions[mark].pieces > 0 and is_black(ink_of(layout.marks[mark].mark.tone))
  })

  var cells = Cells(layout, sheet, course, is_wall), meetings = Map<(Int, Int), Point>()
  for index, seeds in seeds_by_mark {
    invariant every pair, _ in meetings {
      pair.0 < pair.1 and black_joins(sheet, owners, pair.0, pair.1)
    }

    scene.find_meetings(index, index, seeds, conditions, edit cells, edit counter, edit meetings)
    if tables is some(found) {
      lined = Scene { layout: found.lined, baseline, sheet, owners, course, tables: found }
      for part in found.parts_with_gaps(index) {
        own = seeds.filter(seed => lined.part_at(index, seed.x, seed.y) == part)
        lined.find_meetings(index, part, own, conditions, edit cells, edit counter, edit meetings)
      }
    }
  }

  var contacts = List<Contact>()
  for (first, second), place in meetings {
    if conditions[first].pieces == 0 or conditions[second].pieces == 0 { continue }
    contacts.push(Contact { first, second, place })
  }

  Survey { conditions, contacts }
}

fn Scene.pixels_by_mark(self) -> List<List<Pixel>> {
  claim every mark, own in result {
    every pixel in own { is_owned(@owners, pixel, mark) }
  }

  claim every mark, own in result {
    if @owners.has_none_of(mark) { own.is_empty() }
  }

  var pixels = List.filled(@layout.marks.size, List<Pixel>())
  for y in 0..@sheet.height {
    for x in 0..@sheet.width {
      if @owners.at(x, y) is some(owner) { pixels[owner].push(Pixel { x: u16(x), y: u16(y) }) }
    }
  }

  pixels
}

fn Scene.is_nearby(self, placed: Placed, x: Int, y: Int) -> Bool {
  placed.mark.shape.distance(@course.on_original(x, y)) <= nearby_mm
}

fn Scene.is_in_fringe(self, placed: Placed, pixel: Pixel) -> Bool {
  @layout.is_in_fringe(placed, @course.on_original(pixel.x, pixel.y))
}

fn Scene.surviving_black(
  self,
  index: Int,
  pixels: [Pixel],
  traces: Traces,
  edit counter: PieceCounter,
) -> List<Pixel> {
  claim are_black(@sheet, result) and every pixel in result { pixels.has(pixel) }
  claim counter.sheet == old counter.sheet

  placed = @layout.marks[index]
  var blacks = @black_among(pixels)

  // A line that thickens over a light gray blackens the gray's pixels, but that's the line's ink.
  if placed.mark.kind == :gray and not is_black(ink_of(placed.mark.tone)) {
    is_still_gray = 2 * blacks.size < pixels.size
    has_black = blacks.any(pixel => {
      not @is_in_fringe(placed, pixel) and not (is_still_gray and traces.may_be_edge(index, pixel))
    })

    if not has_black { return [] }
    @drop_edges(index, edit blacks, edit counter)
  }

  // Stubs on heavier marks aren't pieces, unless they hold half of the mark's original ink.
  has_pieces = 2 * blacks.sum(pixel => Int(@sheet.at(pixel.x, pixel.y))) >= @baseline.ink[index]
    or blacks.any(pixel => not @is_in_fringe(placed, pixel) or traces.is_clear(index, pixel))
  if has_pieces { blacks } else { [] }
}

// Returns the number of the mark's pieces, and for a gray, the number that are loose.
fn Scene.count_pieces(
  self,
  index: Int,
  pixels: [Pixel],
  seeds_by_mark: [List<Pixel>],
  edit counter: PieceCounter,
) -> (Int, Int?) {
  claim if seeds_by_mark[index].is_empty() { result.0 == 0 }
  claim (result.1 is not none) == (@layout.marks[index].mark.kind == :gray)
  claim counter.sheet == old counter.sheet

  (placed, seeds) = (@layout.marks[index], seeds_by_mark[index])
  if placed.mark.kind != :gray {
    return (counter.count(seeds, (x, y) => @holds_together(index, x, y)), none)
  }

  // Dots beside another mark aren't pieces by themselves, but they're loose all the same. Otherwise
  // they'd seem to have come loose when the black that's stuck to that mark grew into a piece.
  has_pieces = not seeds.is_empty()
  (count, loose) = counter.count_with_loose(
    if has_pieces { seeds[..] } else { @black_among(pixels)[..] },
    (x, y) => @holds_together(index, x, y),

    // A mark without pieces has no black of its own, so what lies on it is only an edge.
    (x, y) => @owners.at(x, y) is some(other)
      and other != index
      and not seeds_by_mark[other].is_empty(),
  )
  (if has_pieces { count } else { 0 }, loose)
}

// Says whether black here can join two parts of the mark.
fn Scene.holds_together(self, index: Int, x: Int, y: Int) -> Bool {
  @owners.at(x, y) == index or @is_nearby(@layout.marks[index], x, y)
}

fn Scene.black_among(self, pixels: [Pixel]) -> List<Pixel> {
  claim are_black(@sheet, result) and every pixel in result { pixels.has(pixel) }

  pixels.filter(pixel => is_black(@sheet.at(pixel.x, pixel.y)))
}

// Leaves out the black that's stuck to another mark in a fringe. Loose dots stay, however close
// they are, or one that drifted out of the fringe would pass for a new piece.
fn Scene.drop_edges(self, index: Int, edit blacks: List<Pixel>, edit counter: PieceCounter) {
  placed = @layout.marks[index]
  joints = blacks.filter(pixel => @is_joint(index, pixel) and @is_in_fringe(placed, pixel))
  counter.remove_joined(
    edit blacks,
    joints,
    (x, y) => @owners.at(x, y) == index and @layout.is_in_fringe(placed, @course.on_original(x, y)),
  )
}

// Says whether the pixel touches black that isn't this mark's.
fn Scene.is_joint(self, index: Int, pixel: Pixel) -> Bool {
  neighbors.any(((dx, dy)) => {
    (x, y) = (Int(pixel.x) + dx, Int(pixel.y) + dy)
    is_black(@sheet.at(x, y)) and @owners.at(x, y) != index
  })
}

fn Scene.part_at(self, mark: Int, x: Int, y: Int) -> Int {
  if @tables is some(tables) { tables.part_at(mark, @course.on_original(x, y)) } else { mark }
}

fn Scene.mark_of(self, part: Int) -> Int {
  if @tables is some(tables) { tables.marks[part] } else { part }
}

// Says whether it's a merge when the black of `part` comes to touch black that lies on `other`.
fn Scene.may_merge(self, part: Int, other: Int, conditions: [Condition]) -> Bool {
  // Black on a light gray may be just the table's swollen edge. So a gray has to find the table,
  // from its own surviving black, and not the other way round.
  if @tables is some(tables) {
    return tables.has_gap(part, other) and is_black(ink_of(@layout.marks[other].mark.tone))
  }

  // Marks that were drawn touching have no gap to lose, but a gray area can swallow what's on it.
  not @layout.marks[part].touching.has(other)
    or [part, other].any(
      mark => @layout.marks[mark].mark.kind == :gray and conditions[mark].is_clogged
    )
}

// Records the marks that this part of a mark is in contact with. Ink that spreads over a gray area
// stays the gray's, so the search goes on through a gray that the part was drawn on, or any mark
// that has no pieces.
fn Scene.find_meetings(
  self,
  index: Int,
  part: Int,
  seeds: [Pixel],
  conditions: [Condition],
  edit cells: Cells,
  edit counter: PieceCounter,
  edit meetings: Map<(Int, Int), Point>,
) {
  proved require counter.sheet == @sheet and are_black(@sheet, seeds)
  proved require every seed in seeds { is_owned(@owners, seed, index) }
  claim every pair, _ in meetings { (old meetings).has(pair) or pair.0 < pair.1 }
  claim every pair, _ in meetings {
    (old meetings).has(pair) or black_joins(@sheet, @owners, pair.0, pair.1)
  }

  claim counter.sheet == @sheet

  placed = @layout.marks[part]
  thirds = placed.touching.filter(third => cells.is_wall[@mark_of(third)])
  _ = counter.count(seeds, (x, y) => {
    other = @owners.at(x, y) else return false
    their_part = @part_at(other, x, y)
    if other == index { return their_part == part }

    // The count only asks about black that's joined to a seed.
    prove leads(@sheet, @owners, index, other)
    (theirs, is_touching) = (@layout.marks[their_part], placed.touching.has(their_part))

    // Black on a third mark leads to all else on that mark, without closing any gap. But all of a
    // fine mesh is close to a third mark, so a cell that's shut always counts.
    if @may_merge(part, their_part, conditions)
        and (is_touching
          or not @is_on_third_mark(placed, thirds, x, y, third => theirs.touching.has(third))
          or cells.is_shut_at(x, y)) {
      _ = meetings.get_or_insert((min(index, other), max(index, other)), @course.on_original(x, y))
    }

    ((theirs.mark.kind == :gray and is_touching) or conditions[other].pieces == 0)
      and @is_nearby(placed, x, y)
      and (not @is_on_third_mark(placed, thirds, x, y, _ => true) or cells.is_shut_at(x, y))
  })
}

// Says whether black here may be the body or the edge of one of `thirds` that `counts`.
fn Scene.is_on_third_mark(
  self,
  placed: Placed,
  thirds: Set<Int>,
  x: Int,
  y: Int,
  counts: fn(Int) -> Bool,
) -> Bool {
  if thirds.is_empty() { return false }

  // However far the edges have swollen, black that's nearer to the third mark is that mark's.
  point = @course.on_original(x, y)
  depth = placed.mark.shape.distance(point).clamp(fringe_mm, nearby_mm)
  @layout.has_mark_within(depth, point, third => thirds.has(third) and counts(third))
}

// Returns a gray's share of ink, if any of its face has stayed on the sheet.
fn Scene.ink_on_face(self, index: Int) -> F64? {
  spans = (try @baseline.faces.get(index)).kept(@course)
  area = area_of(spans)
  if area == 0 { return none }

  inks = parallel.map(spans, span => {
    var ink = 0
    for x in span.start..span.end { ink += @ink_from(x, span.y) }
    ink
  })

  F64(inks.sum()) / F64(255 * area)
}

// `ink` is a gray's share of it.
fn Scene.is_clogged(self, placed: Placed, ink: F64?) -> Bool {
  if placed.mark.kind == :gray {
    return not placed.mark.has_solid_tone() and ink is some(share) and share >= solid_share
  }

  opening = placed.mark.shape.opening() else return false

  // With less than half of its inside, what's left of an open box may be just its swollen side.
  inside = spans_in(opening)
  kept = kept_spans(inside, @course, 0.0)
  if inside.is_empty() or 2 * area_of(kept) < area_of(inside) { return false }

  // This is how much ink may be missing. Most openings use it up in their first few rows.
  var allowance = (1.0 - solid_share) * 255.0 * F64(area_of(kept))
  for span in kept {
    for x in span.start..span.end { allowance -= F64(black - @ink_from(x, span.y)) }
    if allowance < 0.0 { return false }
  }

  true
}

// Returns the ink at the place that a pixel of the original has been turned to.
fn Scene.ink_from(self, x: Int, y: Int) -> u8 {
  point = @course.on_copy(pixel_center(x, y))
  @sheet.at(pixel_at(point.x), pixel_at(point.y))
}
