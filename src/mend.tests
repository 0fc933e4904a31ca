import ./advice { listing }
import ./tries { seeds_from }

fn rows(text: Str, count: Int = 2) -> List<Text> {
  told = listing(mend(text, seeds_from(1, count)).advice, count)
  told.lines()[2..].map(row => row.words().list().join(" "))
}

test "hairlines that crowd each other are mended one after the other" {
  expect rows("""
    page 6 3
    line upper from 1 1 to 5 1 width 0.05
    line lower from 1 1.6 to 5 1.6 width 0.05
    copier office softness 0 blur 0.06
    """)
    == ["upper survived 0 of 2, width 0.05 to 0.1", "lower survived 0 of 2, width 0.05 to 0.1"]
}

test "only the choice that wrongs another mark is refused, whoever else is suspected" {
  var drafts = Drafts(
    """
      page 6 4
      line upper from 1 1 to 5 1 width 0.05
      line lower from 1 3 to 5 3 width 0.05
      dot bead at 3 {each(1, 3)} size 0.4
      copier office softness 0 blur 0.06
      """,
    [1],
  )
  var runners = [0, 1].map(index => Runner {
    index,
    choices: [0.5, 0.1].map(weight => {
      change = Change { weight }
      Choice { change, mark: drafts.changed(index, change) else panic("the width is allowed") }
    }),
  })

  crowding = [Set<Int>(), Set<Int>(), Set.of(each([0, 1], [])[..])]
  while not runners.is_empty() { settle(edit drafts, crowding, edit runners) }
  widths = drafts.latest.plan.page.marks.map(mark => mark.shape.thickness())
  expect widths
    == if drafts.first.text.contains("at 3 1") { [0.1, 0.5, 0.4] } else { [0.5, 0.1, 0.4] }
}
