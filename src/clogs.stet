// Judges whether a gray, or the inside of a box, has turned solid.
import ./ink { ink_from }
import ./page { Mark, solid_share }
import ./scene { Scene }
import ./shape { Rect }
import ./sheet { black }
import ./spans { area_of, kept_spans, spans_in }

// `ink` is a gray's share of it.
pub fn is_clogged(scene: Scene, mark: Mark, ink: F64?) -> Bool {
  if mark.kind == :gray {
    return not mark.has_solid_tone() and ink is some(share) and share >= solid_share
  }

  mark.shape.opening() is some(opening) and has_filled(scene, opening)
}

fn has_filled(scene: Scene, opening: Rect) -> Bool {
  // With less than half of its inside, what's left of an open box may be just its swollen side.
  inside = spans_in(opening)
  kept = kept_spans(inside, scene.course, 0.0)
  if inside.is_empty() or 2 * area_of(kept) < area_of(inside) { return false }

  // This is how much ink may be missing. Most openings use it up in their first few rows.
  var allowance = (1.0 - solid_share) * 255.0 * F64(area_of(kept))
  for span in kept {
    for x in span.start..span.end { allowance -= F64(black - ink_from(scene, x, span.y)) }
    if allowance < 0.0 { return false }
  }

  true
}
