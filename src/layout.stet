// Where the marks were drawn: which of them touch, and which are near a point.
import parallel
import ./page { Mark }
import ./shape { Point, Shape, pixel_at, pixel_mm }

// Ink this close to a bolder mark may be just that mark's ragged edge.
pub const fringe_mm = 0.35

// Other marks' ink can hold a mark together, as at a crossing, if it's this close to the mark.
pub const nearby_mm = 1.0

pub type Placed {
  pub readonly mark: Mark,
  pub readonly touching: Set<Int>,  // the marks that it was drawn touching
}

pub fn Placed.is_near(self, point: Point) -> Bool { @mark.shape.distance(point) <= nearby_mm }

const tile_pixels = 80

// `tiles` cuts the page into squares, and lists the marks that may be nearby in each one.
pub type Layout { pub readonly marks: List<Placed>, tiles: Map<(Int, Int), List<Int>> }

pub fn Layout.new(drawn: [Mark]) -> Layout {
  var tiles = Map<(Int, Int), List<Int>>()
  for index, mark in drawn {
    for tile in tiles_near(mark.shape) { tiles.get_or_insert(tile, []).push(index) }
  }

  marks = parallel.filled_by(drawn.size, index => {
    mark = drawn[index]

    // Marks that touch share a tile, so the others needn't be tried.
    var nearby = Set<Int>()
    for tile in tiles_near(mark.shape) {
      nearby.extend(tiles.get(tile) else panic("the mark is listed in its own tiles"))
    }

    touching = nearby.filter(other => other != index and mark.shape.touches(drawn[other].shape))
    Placed { mark, touching }
  })

  Layout { marks, tiles }
}

fn tile_at(mm: F64) -> Int { pixel_at(mm).floor_div(tile_pixels) }

// Returns the column and row of each tile that may have a point within `nearby_mm` of the shape.
fn tiles_near(shape: Shape) -> List<(Int, Int)> {
  side = F64(tile_pixels) * pixel_mm
  bounds = shape.bounds().grown(2.0 * nearby_mm)  // A slanted end's margin has far corners.
  var tiles = List<(Int, Int)>()
  for row in tile_at(bounds.top)..=tile_at(bounds.bottom) {
    for column in tile_at(bounds.left)..=tile_at(bounds.right) {
      center = Point { x: (F64(column) + 0.5) * side, y: (F64(row) + 0.5) * side }
      if shape.distance(center) <= side + nearby_mm { tiles.push((column, row)) }
    }
  }

  tiles
}

// When a hairline vanishes, it leaves stubs where it met a frame. They lie in the frame's fringe.
pub fn Layout.is_in_fringe(self, placed: Placed, point: Point) -> Bool {
  @is_in_fringe_of(placed, point, other => placed.touching.has(other))
}

// Says whether the point is in the fringe of any bolder mark that `counts`.
pub fn Layout.is_in_fringe_of(self, placed: Placed, point: Point, counts: fn(Int) -> Bool) -> Bool {
  @has_mark_within(fringe_mm, point, index => {
    @marks[index].mark.boldness() > placed.mark.boldness() and counts(index)
  })
}

// Says whether any mark that `counts` was drawn within `mm` of the point.
pub fn Layout.has_mark_within(self, mm: F64, point: Point, counts: fn(Int) -> Bool) -> Bool {
  require mm <= nearby_mm

  nearby = @tiles.get((tile_at(point.x), tile_at(point.y))) else return false
  nearby.any(index => @marks[index].mark.shape.distance(point) <= mm and counts(index))
}
