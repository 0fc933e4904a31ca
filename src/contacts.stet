// Finds the marks that black has joined across a gap. There are two searches: one for the gaps
// between whole marks, and one for those between a table's sides and the marks inside it.
import ./cells { Cells }
import ./course { Course }
import ./layout { Layout, Placed, fringe_mm, nearby_mm }
import ./owners { Owners }
import ./pieces { PieceCounter, Pixel, are_black, are_joined }
import ./scene { Scene, is_owned }
import ./shape { Point }
import ./sheet { Sheet, ink_of, is_black }
import ./survey { Condition }
import ./tables { Tables }

// Two marks whose black pixels touch, and a place on the original where they do. `first` is the
// one that was described first.
pub data Contact { first: Int, second: Int, place: Point }

// The first place where each pair of marks was found to meet.
type Meetings = Map<(Int, Int), Point>

// A path of black pixels leads from a pixel of one mark to a pixel of the other.
pub spec fn black_joins(sheet: Sheet, owners: Owners, first: Int, second: Int) -> Bool {
  leads(sheet, owners, first, second) or leads(sheet, owners, second, first)
}

spec fn leads(sheet: Sheet, owners: Owners, from: Int, to: Int) -> Bool {
  any start: Pixel {
    any end: Pixel {
      are_joined(sheet, start, end) and is_owned(owners, start, from) and is_owned(owners, end, to)
    }
  }
}

// Each mark's seeds are its surviving black.
pub fn find_contacts(
  scene: Scene,
  tables: Tables?,
  seeds_by_mark: [List<Pixel>],
  conditions: [Condition],
  edit counter: PieceCounter,
) -> List<Contact> {
  proved require counter.sheet == scene.sheet
  proved require every mark, own in seeds_by_mark {
    are_black(scene.sheet, own) and every pixel in own { is_owned(scene.owners, pixel, mark) }
  }

  claim every contact in result {
    0 <= contact.first < contact.second < conditions.size
      and conditions[contact.first].pieces != 0
      and conditions[contact.second].pieces != 0
      and black_joins(scene.sheet, scene.owners, contact.first, contact.second)
  }

  is_wall = List.filled_by(conditions.size, mark => {
    conditions[mark].pieces > 0 and is_black(ink_of(scene.layout.marks[mark].mark.tone))
  })

  var cells = Cells(scene.layout, scene.sheet, scene.course, is_wall), meetings = Meetings()
  for mark, seeds in seeds_by_mark {
    invariant every pair, _ in meetings {
      pair.0 < pair.1 and black_joins(scene.sheet, scene.owners, pair.0, pair.1)
    }

    search_from_mark(scene, mark, seeds, conditions, edit cells, edit counter, edit meetings)
    if tables is some(found) {
      search_tables(scene, found, mark, seeds, conditions, edit cells, edit counter, edit meetings)
    }
  }

  var contacts = List<Contact>()
  for (first, second), place in meetings {
    if conditions[first].pieces == 0 or conditions[second].pieces == 0 { continue }
    contacts.push(Contact { first, second, place })
  }

  contacts
}

// Records the marks that this one meets, taking each as a whole.
fn search_from_mark(
  scene: Scene,
  mark: Int,
  seeds: [Pixel],
  conditions: [Condition],
  edit cells: Cells,
  edit counter: PieceCounter,
  edit meetings: Meetings,
) {
  from constants
  proved require counter.sheet == scene.sheet and are_black(scene.sheet, seeds)
  proved require every seed in seeds { is_owned(scene.owners, seed, mark) }
  claim every pair, _ in meetings {
    (old meetings).has(pair)
      or (pair.0 < pair.1 and black_joins(scene.sheet, scene.owners, pair.0, pair.1))
  }

  claim counter.sheet == scene.sheet

  start = Start(scene.layout, scene.course, mark, third => cells.is_wall[third])
  _ = counter.count(seeds, (x, y) => {
    other = scene.owners.at(x, y) else return false
    if other == mark { return true }

    // The count only asks about black that's joined to a seed.
    prove leads(scene.sheet, scene.owners, mark, other)
    if marks_may_merge(scene.layout, mark, other, conditions)
        and start.has_crossed_gap(other, x, y, edit cells) {
      _ = meetings.get_or_insert(
        (min(mark, other), max(mark, other)),
        scene.course.on_original(x, y),
      )
    }

    start.goes_on_through(other, conditions[other], x, y, edit cells)
  })
}

// Marks that were drawn touching have no gap to lose, but a gray area can swallow what's on it.
fn marks_may_merge(layout: Layout, mark: Int, other: Int, conditions: [Condition]) -> Bool {
  not layout.marks[mark].touching.has(other)
    or [mark, other].any(one => layout.marks[one].mark.kind == :gray and conditions[one].is_clogged)
}

// Records the marks that this one meets across a gap in a table, whether it's the table or is
// inside it. Each of its parts is searched from separately.
fn search_tables(
  scene: Scene,
  tables: Tables,
  mark: Int,
  seeds: [Pixel],
  conditions: [Condition],
  edit cells: Cells,
  edit counter: PieceCounter,
  edit meetings: Meetings,
) {
  from constants
  proved require counter.sheet == scene.sheet and are_black(scene.sheet, seeds)
  proved require every seed in seeds { is_owned(scene.owners, seed, mark) }
  claim every pair, _ in meetings {
    (old meetings).has(pair)
      or (pair.0 < pair.1 and black_joins(scene.sheet, scene.owners, pair.0, pair.1))
  }

  claim counter.sheet == scene.sheet

  for part in tables.parts_with_gaps(mark) {
    start = Start(tables.lined, scene.course, part, third => cells.is_wall[tables.marks[third]])
    own = seeds.filter(
      seed => tables.part_at(mark, scene.course.on_original(seed.x, seed.y)) == part
    )
    _ = counter.count(own, (x, y) => {
      other = scene.owners.at(x, y) else return false
      place = scene.course.on_original(x, y)
      their_part = tables.part_at(other, place)
      if other == mark { return their_part == part }

      // The count only asks about black that's joined to a seed.
      prove leads(scene.sheet, scene.owners, mark, other)
      if parts_may_merge(tables, part, their_part)
          and start.has_crossed_gap(their_part, x, y, edit cells) {
        _ = meetings.get_or_insert((min(mark, other), max(mark, other)), place)
      }

      start.goes_on_through(their_part, conditions[other], x, y, edit cells)
    })
  }
}

// Black on a light gray may be just the table's swollen edge. So a gray has to find the table, from
// its own surviving black, and not the other way round.
fn parts_may_merge(tables: Tables, part: Int, other: Int) -> Bool {
  tables.has_gap(part, other) and is_black(ink_of(tables.lined.marks[other].mark.tone))
}

// The mark of a layout that a search starts from. `thirds` are the black marks that it was drawn
// touching. Every index here is one of that layout's.
type Start { layout: read Layout, course: read Course, placed: read Placed, thirds: Set<Int> }

fn Start.new(layout: Layout, course: Course, index: Int, is_wall: fn(Int) -> Bool) -> Start {
  placed = layout.marks[index]
  Start { layout, course, placed, thirds: placed.touching.filter(third => is_wall(third)) }
}

// Says whether the search has come across a gap to reach this pixel of `other`. Black on a third
// mark leads to all else on that mark, without closing any gap. But all of a fine mesh is close to
// a third mark, so a cell that's shut always counts.
fn Start.has_crossed_gap(self, other: Int, x: Int, y: Int, edit cells: Cells) -> Bool {
  @placed.touching.has(other)
    or not @is_on_third_mark(x, y, third => @layout.marks[other].touching.has(third))
    or cells.is_shut_at(x, y)
}

// Ink that spreads over a gray area stays the gray's. So the search goes on through a gray that its
// mark was drawn on, or through any mark that has no pieces.
fn Start.goes_on_through(
  self,
  other: Int,
  condition: Condition,
  x: Int,
  y: Int,
  edit cells: Cells,
) -> Bool {
  is_ground = @layout.marks[other].mark.kind == :gray and @placed.touching.has(other)
  (is_ground or condition.pieces == 0)
    and @placed.is_near(@course.on_original(x, y))
    and (not @is_on_third_mark(x, y, _ => true) or cells.is_shut_at(x, y))
}

// Says whether black here may be the body or the edge of a third mark that `counts`.
fn Start.is_on_third_mark(self, x: Int, y: Int, counts: fn(Int) -> Bool) -> Bool {
  if @thirds.is_empty() { return false }

  // However far the edges have swollen, black that's nearer to the third mark is that mark's.
  point = @course.on_original(x, y)
  depth = @placed.mark.shape.distance(point).clamp(fringe_mm, nearby_mm)
  @layout.has_mark_within(depth, point, third => @thirds.has(third) and counts(third))
}
