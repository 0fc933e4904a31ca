// What the command prints and saves with --even.
import server/scenarios { CommandResult, run_command }
import ../main { saved, with_page }

test "tick boxes that were drawn alike get one width, and then need no mend" with scenarios {
  page = """
    page 36 9
    box mon at 3 3 size 3 3 width 0.15
    box tue at 10 3 size 3 3 width 0.15
    box wed at 17 3 size 3 3 width 0.15
    box thu at 24 3 size 3 3 width 0.15
    box fri at 31 3 size 3 3 width 0.15
    copier office
    fax standard

    """
  with_page(page, () => {
    expect run_command("page.txt out --mend 4 --even") == CommandResult {
      stdout: """
        Generation 0: the original
        Generation 1: copier office
          no new damage
        Generation 2: fax standard
          tue broke into 2 pieces (it had 1)
          wed broke into 3 pieces (it had 1)
          thu broke into 2 pieces (it had 1)
          fri broke into 2 pieces (it had 1)

        Summary
          mon  survived
          tue  broke in 2
          wed  broke in 2
          thu  broke in 2
          fri  broke in 2

        Mends
          mon  survived 3 of 4, width 0.15 to 0.25
          tue  survived 1 of 4, width 0.15 to 0.25
          wed  survived 0 of 4, width 0.15 to 0.25
          thu  survived 2 of 4, width 0.15 to 0.25
          fri  survived 0 of 4, width 0.15 to 0.25

        """,
    }

    expect saved("out/mended.txt") == page.replace("0.15", "0.25").bytes
    expect run_command("out/mended.txt again --even --mend 4") == CommandResult {
      stdout: """
        Generation 0: the original
        Generation 1: copier office
          no new damage
        Generation 2: fax standard
          no new damage

        Summary
          mon  survived
          tue  survived
          wed  survived
          thu  survived
          fri  survived

        Mends
          nothing to mend

        """,
    }
  })
}

test "a line that wasn't weak is evened too, and gets a row" with scenarios {
  set_time_limit(120s)
  page = """
    page 44 22
    line rule from 3 4 to 37 4  # the usual width
    line margin from 41 3 to 41 19 width 0.250
    line heavy from 3 11 to 37 11 width 0.5
    line hair from 3 18 to 8 18 width 0.12
    copier worn
    fax standard
    copier light

    """
  with_page(page, () => {
    expect run_command("page.txt out --mend 6 --even --seed 11") == CommandResult {
      stdout: """
        Generation 0: the original
        Generation 1: copier worn
          hair broke into 4 pieces (it had 1)
        Generation 2: fax standard
          hair disappeared
        Generation 3: copier light
          no new damage

        Summary
          rule    survived
          margin  survived
          heavy   survived
          hair    broke in 1, disappeared in 2

        Mends
          rule    survived 4 of 6, width 0.25 to 0.3
          margin  survived 6 of 6, width 0.25 to 0.3
          hair    survived 1 of 6, width 0.12 to 0.25

        """,
    }

    expect saved("out/mended.txt")
      == page
        .replace("37 4 ", "37 4 width 0.3 ")
        .replace("0.250", "0.3")
        .replace("0.12", "0.25").bytes
  })
}

test "boxes are evened to the thinnest, apart from one of another size" with scenarios {
  page = """
    page 32 10
    box yes at 3 3 size 1.15 1.15 width 0.35
    box no at 8 3 size 1.15 1.15 width 0.35
    box maybe at 13 3 size 1.15 1.15 width 0.35
    box other at 18 3 size 1.15 1.15 width 0.35
    box photo at 24 3 size 5 4 width 0.35
    copier office
    fax standard
    copier dark times 3

    """
  with_page(page, () => {
    expect run_command("page.txt out --mend 3 --even") == CommandResult {
      stdout: """
        Generation 0: the original
        Generation 1: copier office
          no new damage
        Generation 2: fax standard
          no new damage
        Generation 3: copier dark
          no new damage
        Generation 4: copier dark
          yes clogged shut
        Generation 5: copier dark
          no clogged shut
          maybe clogged shut
          other clogged shut

        Summary
          yes    clogged in 4
          no     clogged in 5
          maybe  clogged in 5
          other  clogged in 5
          photo  survived

        Mends
          yes    survived 0 of 3, width 0.35 to 0.25
          no     survived 0 of 3, width 0.35 to 0.25
          maybe  survived 0 of 3, width 0.35 to 0.25
          other  survived 0 of 3, width 0.35 to 0.25

        """,
    }

    expect saved("out/mended.txt") == page.replace("1.15 width 0.35", "1.15 width 0.25").bytes
  })
}

test "dots are evened with those of their size, and not with a line" with scenarios {
  page = """
    page 30 12
    dot a at 4 4 size 0.2
    dot b at 9 4 size 0.2
    dot c at 14 4 size 0.2
    dot d at 19 4 size 0.25
    line tick from 25 3 to 25 9 width 0.2
    copier worn
    fax standard

    """
  with_page(page, () => {
    expect run_command("page.txt out --mend 4 --even") == CommandResult {
      stdout: """
        Generation 0: the original
        Generation 1: copier worn
          b faded, and has no black left
        Generation 2: fax standard
          a disappeared
          b disappeared
          c disappeared
          d disappeared

        Summary
          a     disappeared in 2
          b     faded in 1, disappeared in 2
          c     disappeared in 2
          d     disappeared in 2
          tick  survived

        Mends
          a  survived 0 of 4, size 0.2 to 0.35
          b  survived 0 of 4, size 0.2 to 0.35
          c  survived 0 of 4, size 0.2 to 0.35
          d  survived 1 of 4, size 0.25 to 0.3

        """,
    }

    expect saved("out/mended.txt")
      == page.replace("size 0.25", "size 0.3").replace("size 0.2", "size 0.35").bytes
  })
}

test "a table's rows and its column are evened together" with scenarios {
  page = """
    page 30 20
    box table at 3 3 size 24 14 width 0.5
    line "first row" from 3 8 to 27 8 width 0.12
    line "second row" from 3 12.5 to 27 12.5 width 0.12
    line column from 12 3 to 12 17 width 0.12
    copier office
    fax standard

    """
  with_page(page, () => {
    expect run_command("page.txt out --mend 4 --even") == CommandResult {
      stdout: """
        Generation 0: the original
        Generation 1: copier office
          no new damage
        Generation 2: fax standard
          first row disappeared
          second row disappeared
          column broke into 4 pieces (it had 1)

        Summary
          table       survived
          first row   disappeared in 2
          second row  disappeared in 2
          column      broke in 2

        Mends
          first row   survived 0 of 4, width 0.12 to 0.3
          second row  survived 0 of 4, width 0.12 to 0.3
          column      survived 0 of 4, width 0.12 to 0.3

        """,
    }

    expect saved("out/mended.txt") == page.replace("0.12", "0.3").bytes
  })
}

test "a line that would merge if it were evened is left as drawn" with scenarios {
  page = """
    page 14 8
    line hair from 1 1 to 12 1 width 0.1
    line far from 10 3 to 10 7 width 0.1
    line near from 3 3 to 3 7 width 0.1
    dot bead at 3.75 5 size 1
    fax standard skew 0
    """
  with_page(page, () => {
    expect run_command("page.txt out --mend 2 --even") == CommandResult {
      stdout: """
        Generation 0: the original
        Generation 1: fax standard
          hair disappeared

        Summary
          hair  disappeared in 1
          far   survived
          near  survived
          bead  survived

        Mends
          hair  survived 0 of 2, width 0.1 to 0.3
          far   survived 1 of 2, width 0.1 to 0.3

        """,
    }
  })
}

test "grays aren't evened" with scenarios {
  page = """
    page 30 12
    gray wide at 3 3 size 18 6 tone 55
    gray chip at 25 3 size 1 1 tone 55
    copier light

    """
  with_page(page, () => {
    expect run_command("page.txt out --mend 3 --even") == CommandResult {
      stdout: """
        Generation 0: the original
        Generation 1: copier light
          wide broke into 49 pieces (it had 1)
          chip broke into 3 pieces (it had 1)

        Summary
          wide  broke in 1
          chip  broke in 1

        Mends
          wide  survived 0 of 3, tone 55 to 70
          chip  survived 0 of 3, tone 55 to 60

        """,
    }

    expect saved("out/mended.txt")
      == page.replace("6 tone 55", "6 tone 70").replace("1 tone 55", "1 tone 60").bytes
  })
}
