// Finds the black that lies where one mark's ink was, but is only a neighbor's swollen edge.
// It's judged by the patch, which is a piece of black whose pixels all have the same owner, or are
// all strays. Strays that touch a mark's black are always given up.
import ./course { Course }
import ./layout { Layout, fringe_mm }
import ./owners { Owners, source_of }
import ./pieces { Pixel }
import ./shape { pixel_at, pixel_mm }
import ./sheet { Sheet, is_black, neighbors }
import ./turn { Turn }

// A pixel is judged by those within this many of it, each way.
const around = pixel_at(fringe_mm)

// The sheet that was fed to a machine, its owners, and how the machine turned it.
pub data Source { sheet: read Sheet, owners: read Owners, feed: Turn }

// A copy that has just been made from `source`. `reach` is how many millimeters an edge can swell.
pub data FreshCopy {
  layout: read Layout,
  source: Source,
  sheet: read Sheet,
  owners: read Owners,
  course: read Course,
  reach: F64,
}

// The patch that's being judged is `shallow` as far as a neighbor can swell, and `deep` beyond.
type Visit = unseen | shallow | deep | judged

// Counts some pixels, those of them in this patch, and those in the same mark's other patches.
data Tally { total: Int = 0, here: Int = 0, elsewhere: Int = 0 }

fn Tally.is_half_covered(self) -> Bool { 2 * @here >= @total }

// Returns the patches that touch another mark's black, and show nothing of their own mark.
pub fn FreshCopy.swollen_edges(self) -> List<List<Pixel>> {
  is_joint = @find_joints()
  var visits = List.filled(is_joint.size, Visit.unseen), edges = List<List<Pixel>>()
  for at in 0..is_joint.size {
    if not is_joint[at] or visits[at] != :unseen { continue }
    start = Pixel { x: u16(at % @sheet.width), y: u16(at / @sheet.width) }
    owner = @owners.at(start.x, start.y)

    patch = @flood(owner, [start], Int.max_value(), :deep, edit visits)
    joints = patch.filter(pixel => is_joint[@index(pixel.x, pixel.y)])
    _ = @flood(owner, joints, pixel_at(@reach), :shallow, edit visits)
    is_own = owner is some(mark) and patch.any(pixel => @shows_mark(mark, pixel.x, pixel.y, visits))
    for pixel in patch { visits[@index(pixel.x, pixel.y)] = :judged }
    if not is_own { edges.push(patch) }
  }

  edges
}

// Says of each pixel whether it's black, and touches black that has another owner.
fn FreshCopy.find_joints(self) -> List<Bool> {
  var is_joint = List.filled(@sheet.ink.size, false)
  is_joint.parallel_chunks(@sheet.width, (start, edit row) => {
    y = start / @sheet.width
    for x, ink in @sheet.row(y) {
      if is_black(ink) { row[x] = @touches_neighbor(@owners.at(x, y), x, y) }
    }
  })

  is_joint
}

// A gray area is no neighbor of what was drawn on it. The survey tells their ink apart.
fn FreshCopy.touches_neighbor(self, owner: Int?, x: Int, y: Int) -> Bool {
  neighbors.any(((dx, dy)) => {
    neighbor = @owners.at(x + dx, y + dy)
    if neighbor == owner or not is_black(@sheet.at(x + dx, y + dy)) { return false }
    (some(mark), some(other)) = (owner, neighbor) else return true
    (own, theirs) = (@layout.marks[mark], @layout.marks[other])
    (own.mark.has_solid_tone() and theirs.mark.has_solid_tone()) or not own.touching.has(other)
  })
}

// Returns the pixels of a patch that are within `steps` of `starts`, and gives them this visit.
fn FreshCopy.flood(
  self,
  owner: Int?,
  starts: [Pixel],
  steps: Int,
  visit: Visit,
  edit visits: [Visit],
) -> List<Pixel> {
  var reached = copy starts, done = 0
  for pixel in starts { visits[@index(pixel.x, pixel.y)] = visit }
  for _ in 0..steps {
    end = reached.size
    if done == end { break }
    for at in done..end {
      pixel = reached[at]
      for (dx, dy) in neighbors {
        (x, y) = (Int(pixel.x) + dx, Int(pixel.y) + dy)
        if is_black(@sheet.at(x, y))
            and visits[@index(x, y)] != visit
            and @owners.at(x, y) == owner {
          visits[@index(x, y)] = visit
          reached.push(Pixel { x: u16(x), y: u16(y) })
        }
      }
    }

    done = end
  }

  reached
}

// Decides whether the patch is the mark itself at this pixel. The gray that blur leaves around a
// mark never counts, since it lies in the gap, where either side's edge may come to cover it.
fn FreshCopy.shows_mark(self, mark: Int, x: Int, y: Int, visits: [Visit]) -> Bool {
  was_black = @former_owner(x, y) == mark
  if not was_black and not @was_drawn(mark, x, y) { return false }
  if visits[@index(x, y)] == :deep { return true }

  // Faxes shift a mark, so its last black says best where it is. A faded one has only its drawing.
  black = @tally(mark, x, y, visits, (near_x, near_y) => @former_owner(near_x, near_y) == mark)
  if black.total == 0 {
    drawn = @tally(mark, x, y, visits, (near_x, near_y) => @was_drawn(mark, near_x, near_y))
    return drawn.is_half_covered()
  }

  // When marks part, some of the black that joined them can stay behind on the wrong one.
  if black.here <= black.elsewhere { return false }
  black.is_half_covered() or (was_black and @sticks_out(mark, x, y))
}

fn FreshCopy.tally(
  self,
  mark: Int,
  x: Int,
  y: Int,
  visits: [Visit],
  counts: fn(Int, Int) -> Bool,
) -> Tally {
  var tally = Tally {}
  for near_y in y - around..=y + around {
    for near_x in x - around..=x + around {
      if not counts(near_x, near_y) { continue }
      tally.total += 1
      if not is_black(@sheet.at(near_x, near_y)) or @owners.at(near_x, near_y) != mark { continue }
      match visits[@index(near_x, near_y)] {
        :shallow | :deep => tally.here += 1
        :unseen | :judged => tally.elsewhere += 1
      }
    }
  }

  tally
}

// A stub that can be seen has paper on two opposite sides. An edge has the neighbor behind it.
fn FreshCopy.sticks_out(self, mark: Int, x: Int, y: Int) -> Bool {
  [(1, 0), (0, 1)].any(((dx, dy)) => {
    @meets_paper(mark, x, y, dx, dy) and @meets_paper(mark, x, y, -dx, -dy)
  })
}

fn FreshCopy.meets_paper(self, mark: Int, x: Int, y: Int, dx: Int, dy: Int) -> Bool {
  for step in 1..=around {
    (next_x, next_y) = (x + step * dx, y + step * dy)
    if not is_black(@sheet.at(next_x, next_y)) { return true }
    if @former_owner(next_x, next_y) is some(other) and other != mark { break }
  }

  false
}

// Returns the mark whose black was here on the source.
fn FreshCopy.former_owner(self, x: Int, y: Int) -> Int? {
  (from_x, from_y) = source_of(x, y, @source.feed)
  if is_black(@source.sheet.at(from_x, from_y)) { @source.owners.at(from_x, from_y) } else { none }
}

fn FreshCopy.was_drawn(self, mark: Int, x: Int, y: Int) -> Bool {
  @layout.marks[mark].mark.shape.distance(@course.on_original(x, y)) < pixel_mm / 2.0
}

fn FreshCopy.index(self, x: Int, y: Int) -> Int { y * @sheet.width + x }
