// Writes a sheet as an SVG picture in 16 shades, by tracing the outline of each shade's pixels.
// Nothing that the user wrote goes into it, so it needs no escaping.
import parallel
import ./shape { pixel_mm }
import ./sheet { Sheet, is_black, is_visible }

pub const ink_per_shade = 17

// Rounds to the nearest shade, from 0 to 15.
fn shade_of(ink: u8) -> Int {
  // The picture and the findings agree on what's black, and on what can be seen.
  claim (result >= 8) == is_black(ink) and (result > 0) == is_visible(ink)

  (Int(ink) + ink_per_shade / 2) / ink_per_shade
}

// Each shade is painted over the lighter ones. In a picture that's scaled down, their soft edges
// would pile up and make thin lines look bold. So where a viewer can, it subtracts each path's
// `color`, which is the step from the shade before.
const style = """
  <style>@supports (mix-blend-mode: difference) \{ path \{ fill: currentColor; mix-blend-mode: difference } }</style>
  """

pub fn svg(sheet: Sheet) -> Text {
  var is_used = [false; 16]
  for ink in sheet.ink { is_used[shade_of(ink)] = true }
  var shades = List<Int>()
  for shade in 1..16 {
    if is_used[shade] { shades.push(shade) }
  }

  var paths = "", previous = 0
  for index, outline in parallel.map(shades, shade => outlines(sheet, shade)) {
    shade = shades[index]
    paths.add("""
      <path fill="{gray(15 - shade)}" color="{gray(shade - previous)}" d="{outline}"/>

      """)
    previous = shade
  }

  """
    <svg xmlns="http://www.w3.org/2000/svg" width="{length(sheet.width)}" height="{length(sheet.height)}" viewBox="0 0 {sheet.width} {sheet.height}">
    {style}
    <rect width="{sheet.width}" height="{sheet.height}" fill="#fff"/>
    {paths}</svg>

    """
}

fn length(pixels: Int) -> Text { "{(F64(pixels) * pixel_mm).to_fixed(2)}mm" }

fn gray(lightness: Int) -> Text { "#{lightness.hex(1).repeat(3)}" }

// Returns path data that encloses exactly the pixels of this shade or darker.
fn outlines(sheet: Sheet, shade: Int) -> Text {
  least_ink = u8(shade * ink_per_shade - ink_per_shade / 2)
  var path = "", is_top_traced = List.filled(sheet.ink.size, false)
  for y in 0..sheet.height {
    for x, ink in sheet.row(y) {
      if ink >= least_ink
          and sheet.at(x, y - 1) < least_ink
          and not is_top_traced[y * sheet.width + x] {
        trace_outline(sheet, least_ink, (x, y), edit is_top_traced, edit path)
      }
    }
  }

  path
}

// Walks along the pixels' edges with the ink on the right, from the top left corner of `start`
// until it's back. So it goes clockwise around ink and the other way around a hole.
fn trace_outline(
  sheet: Sheet,
  least_ink: u8,
  start: (Int, Int),
  edit is_top_traced: [Bool],
  edit path: Text,
) {
  var x = start.0, y = start.1, dx = 1, dy = 0, run = 0
  path.add("M{x} {y}")
  loop {
    if dx == 1 { is_top_traced[y * sheet.width + x] = true }
    x += dx
    y += dy
    run += 1

    is_ink_ahead_left = sheet.at(x + (dx + dy - 1) / 2, y + (dy - dx - 1) / 2) >= least_ink
    is_ink_ahead_right = sheet.at(x + (dx - dy - 1) / 2, y + (dy + dx - 1) / 2) >= least_ink
    if is_ink_ahead_right and not is_ink_ahead_left { continue }

    path.add(if dy == 0 { "h{dx * run}" } else { "v{dy * run}" })
    run = 0
    (dx, dy) = if is_ink_ahead_left { (dy, -dx) } else { (-dy, dx) }
    if (x, y) == start and dx == 1 { break }
  }

  path.add("z")
}
