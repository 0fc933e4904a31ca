// When the command says that a mark has disappeared.
import server/scenarios { CommandResult, run_command }
import ../main { printed, with_page }

test "a tint that washes out of its box has disappeared" with scenarios {
  page = """
    page 48 14
    box field at 4 4 size 40 6 width 0.35
    gray tint at 4 4 size 40 6 tone 5
    copier dark
    fax standard
    """
  expect printed(page) == """
    Generation 0: the original
    Generation 1: copier dark
      tint disappeared
    Generation 2: fax standard
      no new damage

    Summary
      field  survived
      tint   disappeared in 1

    """
}

test "a tint disappears from a small box in the generation that first shows it empty"
    with scenarios {
  page = """
    page 13 13
    box field at 4 4 size 5 5 width 0.35
    gray tint at 4 4 size 5 5 tone 15
    copier office
    copier dark
    """
  expect printed(page) == """
    Generation 0: the original
    Generation 1: copier office
      no new damage
    Generation 2: copier dark
      tint disappeared

    Summary
      field  survived
      tint   disappeared in 2

    """
}

test "a patchy tint lasts until a fax leaves only the box's thick edge" with scenarios {
  page = """
    page 13 13
    box field at 4 4 size 5 5 width 0.35
    gray tint at 4 4 size 5 5 tone 20
    copier dark
    fax standard
    """
  expect printed(page) == """
    Generation 0: the original
    Generation 1: copier dark
      no new damage
    Generation 2: fax standard
      tint disappeared

    Summary
      field  survived
      tint   disappeared in 2

    """
}

test "a tint that washes out between two rules has disappeared" with scenarios {
  page = """
    page 48 14
    line top from 4 4 to 44 4 width 0.5
    line bottom from 4 10 to 44 10 width 0.5
    gray tint at 4 4 size 40 6 tone 5
    copier dark
    """
  expect printed(page) == """
    Generation 0: the original
    Generation 1: copier dark
      tint disappeared

    Summary
      top     survived
      bottom  survived
      tint    disappeared in 1

    """
}

test "a tint that washes out under a rule that it doesn't touch has disappeared" with scenarios {
  page = """
    page 30 14
    line rule from 4 4 to 26 4 width 0.5
    gray tint at 4 4.35 size 22 6 tone 10
    copier dark
    copier light
    """
  expect printed(page) == """
    Generation 0: the original
    Generation 1: copier dark
      tint disappeared
    Generation 2: copier light
      no new damage

    Summary
      rule  survived
      tint  disappeared in 1

    """
}

test "a faded hairline disappears when only the rule beside it is left" with scenarios {
  page = """
    page 30 8
    line rule from 4 4 to 26 4 width 0.5
    line hair from 4 4.44 to 26 4.44 width 0.08
    copier light
    copier worn
    """
  expect printed(page) == """
    Generation 0: the original
    Generation 1: copier light
      hair faded, and has no black left
    Generation 2: copier worn
      hair disappeared

    Summary
      rule  survived
      hair  faded in 1, disappeared in 2

    """
}

test "a dot that's skewed off the sheet stays gone when the page is turned back" with scenarios {
  page = """
    page 20 20
    dot corner at 1 1 size 1
    dot middle at 10 10 size 2
    copier office skew 30
    copier office skew -30
    """
  with_page(page, () => {
    expect run_command("page.txt out --ppm") == CommandResult {
      stdout: """
        Generation 0: the original
        Generation 1: copier office
          corner disappeared
        Generation 2: copier office
          no new damage

        Summary
          corner  disappeared in 1
          middle  survived

        """,
    }
  })
}

test "a tint that still shows in its box has survived" with scenarios {
  page = """
    page 48 14
    box field at 4 4 size 40 6 width 0.35
    gray tint at 4 4 size 40 6 tone 30
    copier office
    copier office
    """
  expect printed(page) == """
    Generation 0: the original
    Generation 1: copier office
      no new damage
    Generation 2: copier office
      no new damage

    Summary
      field  survived
      tint   survived

    """
}

test "a narrow strip between two rules has survived" with scenarios {
  page = """
    page 30 10
    line top from 4 4 to 26 4 width 0.5
    line bottom from 4 5.1 to 26 5.1 width 0.5
    gray tint at 4 4 size 22 1.1 tone 35
    copier office
    """
  expect printed(page) == """
    Generation 0: the original
    Generation 1: copier office
      no new damage

    Summary
      top     survived
      bottom  survived
      tint    survived

    """
}
