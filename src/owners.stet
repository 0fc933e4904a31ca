// Keeps track of which mark each visible pixel descends from, as the ink drifts and spreads.
import ./page { Page }
import ./pieces { PieceCounter, Pixel }
import ./shape { pixel_at, pixel_center }
import ./sheet { Sheet, Side, ink_of, is_black, is_visible, neighbors }
import ./turn { Turn }

// A label is one of these two, or else `first_mark` plus a mark's index in the page.
const unlabeled: u32 = 0
const stray: u32 = 1  // Ink that descends from no mark that's left.
const first_mark = 2

pub type Owners { width: Side, height: Side, labels: List<u32> }

pub spec fn Owners.has_none_of(self, mark: Int) -> Bool {
  every label in @labels { label != first_mark + mark }
}

// Each pixel of the original belongs to the mark that puts the most ink there. A tie goes to the
// bolder mark, or the first of equals, so that a line has no pixels where a bar hides it.
pub fn Owners.original(page: Page, sheet: Sheet) -> Owners {
  var labels = List.filled(sheet.ink.size, unlabeled)
  boldest_first = List
    .filled_by(page.marks.size, index => index)
    .sorted_by(index => (page.marks[index].boldness(), -index))
    .reversed()
  for index in boldest_first {
    mark = page.marks[index]
    mark.shape.each_pixel((x, y, share) => {
      ink = sheet.at(x, y)
      if is_visible(ink) and ink == ink_of(share * mark.tone) {
        edit label = labels[y * sheet.width + x]
        if label == unlabeled { label = u32(first_mark + index) }
      }
    })
  }

  Owners { width: sheet.width, height: sheet.height, labels }
}

// Returns the index of the pixel's mark.
pub fn Owners.at(self, x: Int, y: Int) -> Int? {
  claim if result is some(mark) { mark >= 0 and not @has_none_of(mark) }

  label = Int(@label_at(x, y))
  if label >= first_mark { label - first_mark } else { none }
}

fn Owners.label_at(self, x: Int, y: Int) -> u32 {
  if 0 <= x < @width and 0 <= y < @height { @labels[y * @width + x] } else { unlabeled }
}

// Makes strays of the loose specks of marks that are gone. A neighbor that took them over would
// have more pieces, with nothing having come apart.
pub fn Owners.disown_specks(edit self, sheet: Sheet, is_gone: [Bool]) {
  var specks = List<Pixel>()
  for y in 0..@height {
    for x, ink in sheet.row(y) {
      if is_black(ink) and @at(x, y) is some(mark) and is_gone[mark] {
        specks.push(Pixel { x: u16(x), y: u16(y) })
      }
    }
  }

  joints = specks.filter(pixel => {
    neighbors.any(((dx, dy)) => {
      (x, y) = (Int(pixel.x) + dx, Int(pixel.y) + dy)
      is_black(sheet.at(x, y)) and @is_kept(x, y, is_gone)
    })
  })

  var counter = PieceCounter(sheet)
  counter.remove_joined(edit specks, joints, (x, y) => not @is_kept(x, y, is_gone))
  for pixel in specks { @labels[@index(pixel)] = stray }
}

fn Owners.is_kept(self, x: Int, y: Int, is_gone: [Bool]) -> Bool {
  @at(x, y) is some(mark) and not is_gone[mark]
}

// Returns the owners on a copy, which was turned by `turn`, and whose ink moved at most `reach`
// millimeters otherwise. Marks that are gone give up whatever stubs they had left.
pub fn Owners.follow(self, copied: Sheet, turn: Turn, reach: F64, is_gone: [Bool]) -> Owners {
  claim every mark, gone in is_gone {
    if gone { result.has_none_of(mark) }
  }

  // A pixel that had an owner, and still has ink, keeps its owner, and a stray stays one.
  var labels = List.filled(copied.ink.size, unlabeled)
  labels.parallel_chunks(copied.width, (start, edit row) => {
    y = start / copied.width
    for x, ink in copied.row(y) {
      if is_visible(ink) { row[x] = @label_near(source_of(x, y, turn), 0, is_gone) }
    }
  })

  // New ink goes to the owner of the nearest ink that it's joined to.
  var next = Owners { width: @width, height: @height, labels }, borders = Deque<(Int, Int)>()
  next.each_unlabeled(copied, (x, y) => {
    for (dx, dy) in neighbors {
      if next.label_at(x + dx, y + dy) != unlabeled { borders.push_back((x + dx, y + dy)) }
    }
  })

  next.spread_labels(copied, borders)

  // What's left is ink that has moved clear of its mark, as a small dot can on a coarse sensor.
  for at, ink in copied.ink {
    if next.labels[at] != unlabeled or not is_visible(ink) { continue }
    (x, y) = (at % @width, at / @width)
    label = @label_near(source_of(x, y, turn), pixel_at(reach) + 1, is_gone)
    next.label_island(copied, x, y, if label == unlabeled { stray } else { label })
  }

  next
}

// Gives these patches of black to the nearest black that they're joined to. A speck that's made of
// nothing else goes, whole, to the mark of its largest patch.
pub fn Owners.hand_over(edit self, sheet: Sheet, patches: [List<Pixel>]) {
  claim every mark: Size {
    if (old self).has_none_of(mark) { @has_none_of(mark) }
  }

  largest_first = patches.sorted_by(patch => -patch.size)
  former = largest_first.map(patch => @labels[@index(patch[0])])
  for patch in patches {
    for pixel in patch { @labels[@index(pixel)] = unlabeled }
  }

  var borders = Deque<(Int, Int)>()
  for patch in patches {
    for pixel in patch {
      for (dx, dy) in neighbors {
        (x, y) = (Int(pixel.x) + dx, Int(pixel.y) + dy)
        if is_black(sheet.at(x, y)) and @at(x, y) is not none { borders.push_back((x, y)) }
      }
    }
  }

  @spread_labels(sheet, borders)
  for number, patch in largest_first {
    if @labels[@index(patch[0])] == unlabeled {
      @label_island(sheet, patch[0].x, patch[0].y, former[number])
    }
  }
}

fn Owners.index(self, pixel: Pixel) -> Int { Int(pixel.y) * @width + pixel.x }

// Labels a pixel, and all the ink without a label that it's joined to.
fn Owners.label_island(edit self, sheet: Sheet, x: Int, y: Int, label: u32) {
  claim every mark: Size {
    if (old self).has_none_of(mark) and label != first_mark + mark { @has_none_of(mark) }
  }

  @labels[y * @width + x] = label
  var island = Deque<(Int, Int)>()
  island.push_back((x, y))
  @spread_labels(sheet, island)
}

// Returns the pixel that this one was, before the turn.
pub fn source_of(x: Int, y: Int, turn: Turn) -> (Int, Int) {
  source = turn.undo(pixel_center(x, y))
  (pixel_at(source.x), pixel_at(source.y))
}

// Returns the label of the nearest stray, or mark that isn't gone, within `radius` pixels each way.
fn Owners.label_near(self, center: (Int, Int), radius: Int, is_gone: [Bool]) -> u32 {
  claim every mark, gone in is_gone {
    if gone { result != first_mark + mark }
  }

  var label = unlabeled, least = Int.max_value()
  for dy in -radius..=radius {
    for dx in -radius..=radius {
      (x, y) = (center.0 + dx, center.1 + dy)
      if @label_at(x, y) != stray and not @is_kept(x, y, is_gone) { continue }
      if dx * dx + dy * dy >= least { continue }
      least = dx * dx + dy * dy
      label = @label_at(x, y)
    }
  }

  label
}

fn Owners.each_unlabeled(self, sheet: Sheet, visit: fn(Int, Int)) {
  for at, ink in sheet.ink {
    if is_visible(ink) and @labels[at] == unlabeled { visit(at % @width, at / @width) }
  }
}

// Spreads the labels of the pixels in `queue` through the ink that has none, nearest first.
fn Owners.spread_labels(edit self, sheet: Sheet, take queue: Deque<(Int, Int)>) {
  claim every mark: Size {
    if (old self).has_none_of(mark) { @has_none_of(mark) }
  }

  while queue.pop_front() is some((x, y)) {
    for (dx, dy) in neighbors {
      if not is_visible(sheet.at(x + dx, y + dy)) { continue }
      at = (y + dy) * @width + x + dx
      if @labels[at] != unlabeled { continue }
      @labels[at] = @labels[y * @width + x]
      queue.push_back((x + dx, y + dy))
    }
  }
}
