import ./description

test "each mark has the ink that it owns, and only a gray has a face" {
  page = description.parse("""
    page 10 10
    box open at 1 1 size 2 2 width 0.5
    box solid at 4 1 size 1 2 width 0.5
    gray bar at 1 5 size 2 2 tone 100
    """).page
  original = page.print()
  baseline = Baseline(page, original, Owners.original(page, original))
  expect baseline.ink == [(40 * 40 - 20 * 20) * 255, 20 * 40 * 255, 40 * 40 * 255]
  expect baseline.faces.keys() == [2]
}
