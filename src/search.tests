import ./rows { rows }

test "hairlines that crowd each other are mended one after the other" {
  expect rows("""
    page 6 3
    line upper from 1 1 to 5 1 width 0.05
    line lower from 1 1.6 to 5 1.6 width 0.05
    copier office softness 0 blur 0.06
    """)
    == ["upper survived 0 of 2, width 0.05 to 0.1", "lower survived 0 of 2, width 0.05 to 0.1"]
}

test "only the choice that wrongs another mark is refused, whoever else is suspected" {
  var drafts = Drafts(
    """
      page 6 4
      line upper from 1 1 to 5 1 width 0.05
      line lower from 1 3 to 5 3 width 0.05
      dot bead at 3 {each(1, 3)} size 0.4
      copier office softness 0 blur 0.06
      """,
    [1],
  )
  var runners = [0, 1].map(index => Runner {
    index,
    choices: [0.5, 0.1].map(weight => {
      change = Change { weight }
      Choice { change, mark: drafts.changed(index, change) else panic("the width is allowed") }
    }),
  })

  crowding = [Set<Int>(), Set<Int>(), Set.of(each([0, 1], [])[..])]
  while not runners.is_empty() { settle(edit drafts, crowding, edit runners) }
  widths = drafts.latest.plan.page.marks.map(mark => mark.shape.thickness())
  expect widths
    == if drafts.first.text.contains("at 3 1") { [0.1, 0.5, 0.4] } else { [0.5, 0.1, 0.4] }
}

test "a mark that no move on the page would help is thinned" {
  expect rows("""
    page 2 1.15
    line upper from 0 0.25 to 2 0.25 width 0.5
    line lower from 0 1.15 to 2 1.15 width 1
    copier office skew 0 spread 0.12
    """)
    == ["upper survived 0 of 2, mended by other changes", "lower survived 0 of 2, width 1 to 0.8"]
}

test "the earlier mark is thinned if the later can do nothing" {
  expect rows("""
    page 4 4
    box outer at 0.5 0.5 size 3 3 width 0.5
    box inner at 1.15 1.15 size 1.7 1.7
    copier office spread 0.12
    """)
    == [
      "outer survived 0 of 2, width 0.5 to 0.35",
      "inner survived 0 of 2, mended by other changes",
    ]
}

test "pairs that are near enough to take turns still get moves, and not weights" {
  expect rows("""
    page 9 4
    dot a at 1 2 size 1
    dot b at 2.15 2 size 1
    dot c at 7.15 2 size 1
    dot d at 6 2 size 1
    copier office spread 0.12
    """)
    == [
      "a survived 0 of 2, mended by other changes",
      "b survived 0 of 2, moved right 0.1",
      "c survived 0 of 2, mended by other changes",
      "d survived 0 of 2, moved left 0.1",
    ]
}

test "a hairline that breaks and merges gets a weight and a move" {
  page = """
    page 8 4
    line rule from 1 1 to 7 1 width 0.8
    line hair from 1 1.8 to 7 1.8 width 0.12
    fax fine
    copier dark spread 0.15
    """
  expect rows(page, 3) == [
    "rule survived 0 of 3, mended by other changes",
    "hair survived 0 of 3, width 0.12 to 0.15, moved down 0.25",
  ]
}

test "a mark has another turn once the gray that swallowed it is mended" {
  page = """
    page 6 4
    gray deep at 1 1 size 2 2 tone 90
    line hair from 2 2 to 5 2 width 0.05
    copier office blur 0.06 times 2
    """
  expect rows(page)
    == ["deep survived 0 of 2, tone 90 to 70", "hair survived 0 of 2, width 0.05 to 0.15"]
}

test "pairs that are 3.5 mm apart share a turn" {
  drafts = Drafts(
    """
      page 9 4
      dot a at 1 2 size 1
      dot b at 2.15 2 size 1
      dot c at 7.8 2 size 1
      dot d at 6.65 2 size 1
      copier office spread 0.12
      """,
    [1],
  )
  crowding = crowds(drafts.first.plan, [0, 1, 2, 3].map(mark => leeway(drafts, mark)))
  expect next_turn(drafts, [3, 2, 1, 0], crowding) == [3, 1]
}

test "a shadow isn't mended by covering it until too little shows to judge" {
  expect rows("""
    page 8 6
    gray shadow at 1 2 size 6 3 tone 70
    gray banner at 1 1 size 6 3 tone 100
    fax standard
    """)
    == ["shadow survived 0 of 2, no mend found", "banner survived 0 of 2, no mend found"]
}

test "a line gets the width that it needs alone, though the tint under it props up a thinner one" {
  page = "page 12 4\nline hair from 2 2 to 10 2 width 0.05\nfax standard\n"
  tinted = page + "gray ground at 1 1 size 10 2 tone 35"
  expect Drafts(tinted.replace("0.05", "0.15"), [1, 2]).now_survives(0)
  expect rows(each(page, tinted))[0] == "hair survived 0 of 2, width 0.05 to 0.25"
}
