// When the command says that a gray has broken, or faded to almost nothing.
import server/scenarios { CommandResult, run_command }
import ../main { printed, with_page }

test "a gray hasn't broken when only the black along a rule has grown" with scenarios {
  page = """
    page 24 14
    line rule from 4 7 to 20 7 width 0.75
    gray tint at 4 4 size 16 6 tone 30
    copier worn times 2
    copier dark times 2
    """
  expect printed(page) == """
    Generation 0: the original
    Generation 1: copier worn
      no new damage
    Generation 2: copier worn
      tint broke into 2 pieces
    Generation 3: copier dark
      tint broke into 3 pieces (it had 2)
    Generation 4: copier dark
      no new damage

    Summary
      rule  survived
      tint  broke in 2

    """
}

test "a dotted tint doesn't break again as the black along its box comes and goes" with scenarios {
  page = """
    page 24 14
    box field at 4 4 size 16 6 width 1
    gray tint at 4 4 size 16 6 tone 10
    fax photo times 3
    """
  expect printed(page) == """
    Generation 0: the original
    Generation 1: fax photo
      tint broke into 91 pieces
    Generation 2: fax photo
      no new damage
    Generation 3: fax photo
      no new damage

    Summary
      field  survived
      tint   broke in 1

    """
}

test "a gray that's stuck to its box breaks when pieces come loose" with scenarios {
  page = """
    page 24 14
    box field at 4 4 size 16 6 width 0.5
    gray tint at 4 4 size 16 6 tone 50
    fax fine
    """
  expect printed(page) == """
    Generation 0: the original
    Generation 1: fax fine
      tint broke into 5 pieces (it had 1)

    Summary
      field  survived
      tint   broke in 1

    """
}

test "a tint fades to almost nothing, and then disappears" with scenarios {
  page = """
    page 30 12
    gray band at 3 3 size 24 6 tone 25
    copier office times 6
    """
  expect printed(page) == """
    Generation 0: the original
    Generation 1: copier office
      no new damage
    Generation 2: copier office
      no new damage
    Generation 3: copier office
      no new damage
    Generation 4: copier office
      band faded to almost nothing
    Generation 5: copier office
      band disappeared
    Generation 6: copier office
      no new damage

    Summary
      band  faded in 4, disappeared in 5

    """
}

test "a tint fades though its box is black, and one that breaks has only broken" with scenarios {
  expect printed("""
    page 56 14
    box field at 3 3 size 24 8 width 0.5
    gray tint at 3 3 size 24 8 tone 25
    gray band at 31 3 size 22 8 tone 30
    copier office
    copier worn
    """)
    == """
      Generation 0: the original
      Generation 1: copier office
        no new damage
      Generation 2: copier worn
        tint faded to almost nothing
        band broke into 8 pieces

      Summary
        field  survived
        tint   faded in 2
        band   broke in 2

      """
}

test "a tint that's almost bare paper has faded, and is weak" with scenarios {
  with_page("page 40 14\ngray band at 3 3 size 34 8 tone 20\ncopier worn\n", () => {
    expect run_command("page.txt out --mend 3") == CommandResult {
      stdout: """
        Generation 0: the original
        Generation 1: copier worn
          band faded to almost nothing

        Summary
          band  faded in 1

        Mends
          band  survived 0 of 3, no mend found

        """,
    }
  })
}
