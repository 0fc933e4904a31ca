// When the command says that a gray or a box has clogged.
import server/scenarios { CommandResult, run_command }
import ../main { printed, with_page }

const banner = "gray banner at 5 5 size 60 20 tone 100\n"

test "a drop shadow that turns solid black has clogged, and merged with its banner" with scenarios {
  expect printed("page 70 30\ngray shadow at 6 6 size 60 20 tone 70\n{banner}fax standard") == """
    Generation 0: the original
    Generation 1: fax standard
      shadow clogged to solid black
      shadow merged with banner, near (65.0, 6.0)

    Summary
      shadow  clogged in 1, merged in 1
      banner  merged in 1

    """
}

test "a drop shadow that's still gray has survived, and needs no mend" with scenarios {
  with_page("page 70 30\ngray shadow at 6 6 size 60 20 tone 50\n{banner}copier office", () => {
    expect run_command("page.txt out --mend 3") == CommandResult {
      stdout: """
        Generation 0: the original
        Generation 1: copier office
          no new damage

        Summary
          shadow  survived
          banner  survived

        Mends
          nothing to mend

        """,
    }
  })
}

test "a box that fills at the sheet's edge has clogged, and one that's sliding off hasn't"
    with scenarios {
  expect printed("""
    page 160 14
    box tick at 6 1.8 size 2 2 width 0.65
    box open at 152 10.5 size 3 3 width 0.3
    copier dark times 6
    """)
    == """
      Generation 0: the original
      Generation 1: copier dark
        no new damage
      Generation 2: copier dark
        no new damage
      Generation 3: copier dark
        no new damage
      Generation 4: copier dark
        no new damage
      Generation 5: copier dark
        tick clogged shut
      Generation 6: copier dark
        no new damage

      Summary
        tick  clogged in 5
        open  survived

      """
}
