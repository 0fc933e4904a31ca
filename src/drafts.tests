const card = """
  page 8 4
  line hair from 1 1 to 4 1 width 0.05  # too fine
  line rule from 1 1.9 to 4 1.9 width 0.6
  box tick at 6 1 size 0.8 0.8 width 0.3
  copier office softness 0 blur 0.06
  copier office spread 0.15

  """

fn width(mark: Int, mm: F64) -> (Int, Change) { (mark, Change { weight: mm }) }

test "changes that work are adopted, and add up" {
  var drafts = Drafts(card, [1, 2])
  expect drafts.first.scores.map(score => score.survived) == [0, 2, 0]
  expect drafts.adopt([width(0, 0.2)]) == [] and drafts.adopt([width(2, 0.15)]) == []
  expect drafts.latest.scores.map(score => score.survived) == [2, 2, 2]
  expect drafts.latest.text == card.replace("0.05", "0.2").replace("0.3", "0.15")
}

test "a change is refused if it fails, harms, hides damage or is to a sturdy mark" {
  var drafts = Drafts(card, [1, 2])
  expect drafts.adopt([width(0, 0.2), width(2, 0.35)]) == [2]
  expect drafts.adopt([width(0, 0.8)]) == [0, 1]
  expect drafts.adopt([width(2, 0.4)]) == [2]
  expect drafts.adopt([width(1, 0.5)]) == [1]
  expect drafts.latest.text == card and drafts.changes.is_empty()
}

test "where a sturdy mark may change, it still has to survive and do no harm" {
  var drafts = Drafts(card, [1, 2])
  drafts.allow_sturdy_changes()
  expect drafts.adopt([width(1, 0.05)]) == [1]
  expect drafts.adopt([width(1, 1.8)]) == [0, 1]
  expect drafts.adopt([width(1, 0.5)]) == []
  expect drafts.latest.text == card.replace("width 0.6", "width 0.5")
}

test "a change that a description would refuse makes no mark" {
  drafts = Drafts(card.replace("\n", each("\n", "\r\n")), [1])
  expect drafts.changed(2, Change { weight: 0.0 }) is none
  expect drafts.changed(2, Change { weight: 0.05 })?.shape.thickness() == 0.05
}

test "a gray may be narrowed if that hides nothing" {
  var drafts = Drafts(
    """
      page 8 4
      gray strip at 1 1 size 6 0.9 tone 40
      line hair from 1 1 to 7 1 width 0.05
      copier office
      """,
    [1],
  )
  expect drafts.adopt([width(1, 0.6)]) == []
  expect drafts.latest.traits[0].is_narrower_than(drafts.first.traits[0])
}

test "a change is refused if its line survives only as a speck" {
  page = "page 24 8\nline a from 2 3 to 22 3 width 0.2\nfax standard"
  var drafts = Drafts(page, [1])
  expect Drafts(page.replace("0.2", "0.15"), [1]).now_survives(0)
  expect drafts.adopt([width(0, 0.15)]) == [0] and drafts.adopt([width(0, 0.3)]) == []
}
