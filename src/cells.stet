// A cell is a space that's walled in by black marks, as they were drawn. It's shut once it's all
// black.
import ./course { Course }
import ./layout { Layout }
import ./pieces { Pixel }
import ./sheet { Sheet, is_black, neighbors }

// What's known of a black pixel's cell. Only those that are asked about are worked out.
type State = unknown | wall | open | shut

// `is_wall` says which marks count.
pub type Cells {
  layout: read Layout,
  sheet: read Sheet,
  course: read Course,
  pub readonly is_wall: List<Bool>,
  states: List<State>,
}

pub fn Cells.new(layout: Layout, sheet: Sheet, course: Course, take is_wall: List<Bool>) -> Cells {
  Cells { layout, sheet, course, is_wall, states: List.filled(sheet.ink.size, State.unknown) }
}

// Says whether the pixel is in a cell that's shut, or on the face of one of its walls.
pub fn Cells.is_shut_at(edit self, x: Int, y: Int) -> Bool {
  if @settle(x, y) == :shut { return true }
  for (dx, dy) in neighbors {
    if @settle(x + dx, y + dy) == :shut { return true }
  }

  false
}

// Floods the pixel's cell until it finds an opening, and remembers the answer for all it reached.
fn Cells.settle(edit self, x: Int, y: Int) -> State {
  known = @look_up(x, y)
  if known != :unknown { return known }

  var reached: List<Pixel> = [Pixel { x: u16(x), y: u16(y) }], done = 0, state = State.shut
  @states[@index(x, y)] = :shut
  while done < reached.size and state == :shut {
    pixel = reached[done]
    done += 1

    // A step across a corner could pass through a slanted hairline.
    for (dx, dy) in [(-1, 0), (1, 0), (0, -1), (0, 1)] {
      (next_x, next_y) = (Int(pixel.x) + dx, Int(pixel.y) + dy)
      match @look_up(next_x, next_y) {
        :open => state = :open
        :wall | :shut => {}
        :unknown => {
          @states[@index(next_x, next_y)] = :shut
          reached.push(Pixel { x: u16(next_x), y: u16(next_y) })
        }
      }
    }
  }

  for pixel in reached { @states[@index(pixel.x, pixel.y)] = state }
  state
}

// Says what can be told of the pixel without a flood.
fn Cells.look_up(edit self, x: Int, y: Int) -> State {
  if not is_black(@sheet.at(x, y)) { return :open }
  at = @index(x, y)
  if @states[at] == :unknown
      and @layout.has_mark_within(0.0, @course.on_original(x, y), mark => @is_wall[mark]) {
    @states[at] = :wall
  }

  @states[at]
}

fn Cells.index(self, x: Int, y: Int) -> Int { y * @sheet.width + x }
