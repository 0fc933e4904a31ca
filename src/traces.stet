// Tells what's left of a mark from other marks' edges that have come to lie in its place. An edge
// is stuck to its mark, and only gets paler on the way out from it.
import ./layout { fringe_mm }
import ./pieces { Pixel }
import ./scene { Scene }
import ./shape { pixel_at, pixel_mm }
import ./sheet { ink_of, is_black, is_visible, neighbors }
import ./svg { ink_per_shade }
import ./wear { Wear }

// Ink that's too pale to print still lengthens the blur that it lies under, by this many pixels.
const tail_pixels = 2

// Beside a bolder mark, a gray's traces have to cover one part in this many of it. Fewer may be
// specks that the bolder mark has shed, or blur that has gathered in its corners.
const least_part = 200

// What one of a mark's pixels shows. A stub is too close to an edge to tell by itself.
type Trace = edge | stub | own

// Only a mark that `is_shown` has edges.
pub type Traces { scene: Scene, wear: read Wear, pub readonly is_shown: List<Bool> }

// The pixels on a line from (x, y), which is step 0, toward (x + dx, y + dy).
data Ray { x: Int, y: Int, dx: Int, dy: Int }

fn Ray.at(self, step: Int) -> (Int, Int) {
  length = max(@dx.abs(), @dy.abs())
  (@x + step * @dx / length, @y + step * @dy / length)
}

// Finds which marks the sheet still shows. On the original no edge has moved, so that's every mark
// that has a pixel.
pub fn Traces.new(
  scene: Scene,
  wear: Wear,
  pixels_by_mark: [List<Pixel>],
  is_original: Bool,
) -> Traces {
  claim result.is_shown.size == pixels_by_mark.size
  claim every mark, pixels in pixels_by_mark {
    if pixels.is_empty() { not result.is_shown[mark] }
  }

  is_shown = pixels_by_mark.map(pixels => not pixels.is_empty())
  var traces = Traces { scene, wear, is_shown }
  if is_original { return traces }

  // Where two marks could each pass for the other's edge, this order keeps the bolder one.
  boldest_last = List
    .filled_by(scene.layout.marks.size, mark => mark)
    .sorted_by(mark => (traces.tone(mark), scene.layout.marks[mark].mark.shape.thickness()))
  for mark in boldest_last {
    if traces.is_shown[mark] {
      traces.is_shown[mark] = traces.shows(mark, pixels_by_mark[mark])
    }
  }

  traces
}

// Says whether this one pixel is enough to show its mark.
pub fn Traces.is_clear(self, mark: Int, pixel: Pixel) -> Bool {
  @trace(mark, pixel.x, pixel.y) == :own and not @may_have_strayed(mark, pixel.x, pixel.y)
}

// Says whether another mark's edge could have reached this pixel.
pub fn Traces.may_be_edge(self, mark: Int, pixel: Pixel) -> Bool {
  @trace(mark, pixel.x, pixel.y) != :own
}

fn Traces.shows(self, mark: Int, pixels: [Pixel]) -> Bool {
  (placed, original_ink) = (@scene.layout.marks[mark], @scene.baseline.ink[mark])
  if placed.mark.kind == :gray and @wear.has_washed_out(@tone(mark)) { return false }

  var all_ink = 0, stub_ink = 0, doubtful_ink = 0
  for pixel in pixels {
    ink = @scene.sheet.at(pixel.x, pixel.y)
    all_ink += ink
    match @trace(mark, pixel.x, pixel.y) {
      :edge => {}
      :stub => stub_ink += ink
      :own if @may_have_strayed(mark, pixel.x, pixel.y) => doubtful_ink += @tone(mark)
      :own => return true
    }

    // A mark that was drawn very close to another is all stubs and edge, even while it's whole.
    if min(2 * all_ink, 3 * stub_ink) >= original_ink { return true }
    if least_part * doubtful_ink >= original_ink { return true }
  }

  false
}

// Ink that strays from a bolder mark onto a gray area is labeled as the gray's. Such ink is black,
// or still joined to its mark.
fn Traces.may_have_strayed(self, mark: Int, x: Int, y: Int) -> Bool {
  placed = @scene.layout.marks[mark]
  if placed.mark.kind != :gray { return false }
  if not @scene.layout.is_in_fringe_of(
    placed,
    @scene.course.on_original(x, y),
    other => @is_shown[other],
  ) {
    return false
  }

  is_black(@scene.sheet.at(x, y))
    or neighbors.any(((dx, dy)) => @find_neighbor(mark, Ray { x, y, dx, dy }) is not none)
}

fn Traces.trace(self, mark: Int, x: Int, y: Int) -> Trace {
  var least = Trace.own
  for (dx, dy) in neighbors {
    match @trace_along(mark, Ray { x, y, dx, dy }) {
      :edge => return :edge
      :stub => least = :stub
      :own => {}
    }
  }

  // All of those can miss a dot, or a line's end, that has swollen far.
  if least == :own and @aim_at_nearest(mark, x, y) is some(ray) { return @trace_along(mark, ray) }
  least
}

// Searches in growing squares for another mark, until one of them is all paper.
fn Traces.aim_at_nearest(self, mark: Int, x: Int, y: Int) -> Ray? {
  for radius in 1..=@reach() {
    var has_ink = false
    for across in -radius..=radius {
      for (dx, dy) in [(across, -radius), (across, radius), (-radius, across), (radius, across)] {
        if @neighbor_at(mark, x + dx, y + dy) is not none { return Ray { x, y, dx, dy } }
        if is_visible(@scene.sheet.at(x + dx, y + dy)) { has_ink = true }
      }
    }

    if not has_ink { break }
  }

  none
}

// Returns the first other mark that ink joins the ray's start to, and its step.
fn Traces.find_neighbor(self, mark: Int, ray: Ray) -> (Int, Int)? {
  for step in 1..=@reach() {
    (x, y) = ray.at(step)
    if not is_visible(@scene.sheet.at(x, y)) { break }
    if @neighbor_at(mark, x, y) is some(other) { return (other, step) }
  }

  none
}

fn Traces.neighbor_at(self, mark: Int, x: Int, y: Int) -> Int? {
  other = try @scene.owners.at(x, y)
  if other != mark and @is_shown[other] { other } else { none }
}

// Judges the ray's start by the edge of the first other mark that the ray meets.
fn Traces.trace_along(self, mark: Int, ray: Ray) -> Trace {
  (other, steps) = @find_neighbor(mark, ray) else return :own
  var peak = steps
  while @ink(ray, peak + 1) > @ink(ray, peak) { peak += 1 }
  (full, blur) = (@ink(ray, peak), @wear.blur_pixels())

  // A paler mark's edge lies outside it, and has its body behind it. Otherwise the ink that it
  // seems to have here is this mark's own edge.
  is_paler = @tone(other) < @tone(mark)
  if is_paler {
    is_inside = @distance(other, ray, 0) < 0.0
    if is_inside or is_darker(full, @ink(ray, steps + pixel_at(fringe_mm))) { return :own }
  }

  // This walks back out, past the ray's start. The edge is swollen down to half of `full`, and
  // blurred from there on.
  var step = peak, palest = full, swollen = 0, blurred = 0, if_no_paper = Trace.own
  while is_visible(@ink(ray, step - 1)) {
    step -= 1
    ink = @ink(ray, step)
    if not is_black(palest) and is_darker(ink, palest) { return if_no_paper }
    if step < 0 and @is_far_wall(mark, ray, step) { return if_no_paper }
    palest = min(palest, ink)
    if 2 * Int(palest) < full { blurred += 1 } else if step < steps { swollen += 1 }
    if blurred > blur + tail_pixels or swollen + min(blurred, tail_pixels) > @ragged_pixels() {
      return if_no_paper
    }

    // Where a gap has filled, an edge doesn't end in paper, so it's judged by what the wear allows.
    if step == 0 and blurred <= blur and (blurred > 0 or not is_paler) {
      if @wear.accounts_for(swollen, blurred, F64(ink) / F64(full)) { return :edge }
      if_no_paper = :stub
    }
  }

  @trace_on_rim(mark, other, ray)
}

fn is_darker(ink: u8, than: u8) -> Bool { Int(ink) > Int(than) + ink_per_shade }

// Says whether a gray area ends here at another mark's black. Any paper beyond that isn't its own.
fn Traces.is_far_wall(self, mark: Int, ray: Ray, step: Int) -> Bool {
  (x, y) = ray.at(step)
  @scene.layout.marks[mark].mark.kind == :gray
    and is_black(@scene.sheet.at(x, y))
    and @neighbor_at(mark, x, y) is not none
}

// Judges a ray's start that lies between `other` and the paper, close enough to be its edge. A
// black mark may still stick out there, or have merged with it.
fn Traces.trace_on_rim(self, mark: Int, other: Int, ray: Ray) -> Trace {
  placed = @scene.layout.marks[mark]
  if not is_black(@tone(mark)) { return :edge }
  if placed.mark.kind != :gray and @is_flanked(mark, ray.x, ray.y) { return :edge }

  // Ink that stops short of where the mark was drawn has only swollen into the gap.
  gap = @distance(mark, ray, 0)
  if gap > pixel_mm / 2.0 and @distance(mark, ray, -1) < gap - pixel_mm / 2.0 { return :edge }

  // Between marks that were drawn apart, black that's only an edge has been handed over already.
  if is_black(@ink(ray, 0)) and not placed.touching.has(other) { :own } else { :stub }
}

// Says whether other marks' black lies on two opposite sides, so that nothing sticks out here.
fn Traces.is_flanked(self, mark: Int, x: Int, y: Int) -> Bool {
  neighbors.any(((dx, dy)) => {
    [Ray { x, y, dx, dy }, Ray { x, y, dx: -dx, dy: -dy }].all(ray => {
      (other, steps) = @find_neighbor(mark, ray) else return false
      steps <= pixel_at(fringe_mm) and is_black(@ink(ray, steps)) and @tone(other) >= @tone(mark)
    })
  })
}

// How far an edge can reach where it's ragged.
fn Traces.ragged_pixels(self) -> Int { pixel_at(@wear.swell + fringe_mm) }

fn Traces.reach(self) -> Int { @ragged_pixels() + @wear.blur_pixels() }

fn Traces.ink(self, ray: Ray, step: Int) -> u8 {
  (x, y) = ray.at(step)
  @scene.sheet.at(x, y)
}

// How far a step of the ray is from the mark as it was drawn.
fn Traces.distance(self, mark: Int, ray: Ray, step: Int) -> F64 {
  (x, y) = ray.at(step)
  @scene.layout.marks[mark].mark.shape.distance(@scene.course.on_original(x, y))
}

fn Traces.tone(self, mark: Int) -> u8 { ink_of(@scene.layout.marks[mark].mark.tone) }
