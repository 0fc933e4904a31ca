import random
import ./description
import ./machine { Model }
import ./sheet { Sheet, ink_of, is_black }

// Copies a page with no skew, and returns the last copy and the wear that's expected of it.
fn copied(text: Str, models: [Model], seed: u8) -> (Sheet, Wear) {
  var sheet = description.parse(text).page.print(), wear = Wear {}
  for number, model in models {
    machine = Machine { ..model.machine(), skew: 0.0 }
    sheet = machine.reproduce(sheet, random.stream(seed, number))
    wear = wear.after(machine)
  }

  (sheet, wear)
}

test "a gray that's said to have washed out leaves no ink" (
  models: [Model; 2],
  tone: u8,
  seed: u8,
) {
  percent = 5 + tone % 50
  (sheet, wear) = copied("page 2 2\ngray all at 0 0 size 2 2 tone {percent}", models, seed)
  ink = ink_of(F64(percent) / 100.0)
  if wear.has_washed_out(ink) { expect not sheet.ink.any(left => is_visible(left)) }
}

test "a pale gray washes out, but one that a fax turns to dots may last" {
  expect Wear {}.after(Model.dark.machine()).has_washed_out(26)
  expect not Wear {}.after(Model.photo.machine()).after(Model.dark.machine()).has_washed_out(26)
}

test "a copier's edge swells and blurs about as far as the wear says" {
  models = List.filled(each(1, 4), each(Model.office, :worn, :dark, :light))
  (sheet, wear) = copied("page 6 4\ngray bar at 0 0 size 6 2 tone 100", models, 1)

  // These are averages over the middle 80 columns, from the row 1 mm above the edge.
  var blacks = 0, grays = 0
  for y in 20..sheet.height {
    blacks += sheet.row(y)[20..100].count(ink => is_black(ink))
    grays += sheet.row(y)[20..100].count(ink => is_visible(ink) and not is_black(ink))
  }

  swell = max(F64(blacks) / 80.0 - 20.0, 0.0) * pixel_mm
  expect (swell - wear.swell).abs() < 1.5 * pixel_mm
  expect (F64(grays) / 80.0 - F64(wear.blur_pixels())).abs() < 1.5
}
