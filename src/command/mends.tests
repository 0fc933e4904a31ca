// What the command prints and saves with --mend.
import server/scenarios { CommandResult, run_command }
import ../main { saved, with_page }

test "a page with nothing to mend is saved as it was" with scenarios {
  page = "\u{feff}page 2 2  # small\r\n\r\ndot a at 1 1 size 1.0\r\ncopier office"
  with_page(page, () => {
    ran = run_command("page.txt out --mend {each(1, 100)} --seed {u64.max_value()}")
    expect ran.exit_code == 0
    expect ran.stdout.ends_with("Summary\n  a  survived\n\nMends\n  nothing to mend\n")
    expect saved("out/mended.txt") == page.bytes
  })
}

test "a page with no machines has nothing to mend" with scenarios {
  page = """
    page a6
    box frame at 5 5 size 95 138 width 0.5
    gray bar at 10 10 size 85 8 tone 100
    line under from 12 14 to 90 14
    line "owner's name" from 10 30 to 95 30 width 0.05  # hairline
    """
  with_page(page, () => {
    expect run_command("page.txt out --mend 2") == CommandResult {
      stdout: """
        Generation 0: the original

        Summary
          frame         survived
          bar           survived
          under         not visible in the original
          owner's name  survived

        Mends
          nothing to mend

        """,
    }
  })
}

test "marks that can't be mended are listed, and a hidden one isn't" with scenarios {
  page = """
    page 34 10
    box tick at 3 3 size 0.6 0.6 width 0.2
    gray tint at 10 3 size 9 4 tone 10
    gray bar at 25 3 size 6 4 tone 100
    dot under at 28 5 size 0.5
    fax standard
    copier dark times 2

    """
  with_page(page, () => {
    expect run_command("page.txt out --mend 3") == CommandResult {
      stdout: """
        Generation 0: the original
        Generation 1: fax standard
          tick clogged shut
          tint disappeared
        Generation 2: copier dark
          no new damage
        Generation 3: copier dark
          no new damage

        Summary
          tick   clogged in 1
          tint   disappeared in 1
          bar    survived
          under  not visible in the original

        Mends
          tick  survived 0 of 3, no mend found
          tint  survived 0 of 3, no mend found

        """,
    }

    expect saved("out/mended.txt") == page.bytes
  })
}

test "each weak mark gets the nearest weight that works, and the mended page survives"
    with scenarios {
  set_time_limit(120s)
  page = """
    page 40 14
    line "sign here" from 3 10 to 37 10 width 0.12  # too fine?
    box tick at 3 3 size 1.2 1.2 width 0.35
    dot stop at 12 4 size 0.2
    dot bullet at 20 4 size 1.5
    copier office
    fax standard
    copier dark times 4

    """
  with_page(page, () => {
    expect run_command("page.txt out --mend 5") == CommandResult {
      stdout: """
        Generation 0: the original
        Generation 1: copier office
          no new damage
        Generation 2: fax standard
          sign here disappeared
          stop disappeared
        Generation 3: copier dark
          no new damage
        Generation 4: copier dark
          no new damage
        Generation 5: copier dark
          tick clogged shut
        Generation 6: copier dark
          no new damage

        Summary
          sign here  disappeared in 2
          tick       clogged in 5
          stop       disappeared in 2
          bullet     survived

        Mends
          sign here  survived 2 of 5, width 0.12 to 0.3
          tick       survived 0 of 5, width 0.35 to 0.2
          stop       survived 0 of 5, size 0.2 to 0.3

        """,
    }

    expect saved("out/mended.txt")
      == page.replace("0.12", "0.3").replace("0.35", "0.2").replace("size 0.2", "size 0.3").bytes
    expect run_command("out/mended.txt again --mend 5") == CommandResult {
      stdout: """
        Generation 0: the original
        Generation 1: copier office
          no new damage
        Generation 2: fax standard
          no new damage
        Generation 3: copier dark
          no new damage
        Generation 4: copier dark
          no new damage
        Generation 5: copier dark
          no new damage
        Generation 6: copier dark
          no new damage

        Summary
          sign here  survived
          tick       survived
          stop       survived
          bullet     survived

        Mends
          nothing to mend

        """,
    }
  })
}

test "a line that survived by luck is mended, and gains the width that it left out" with scenarios {
  page = """
    page 40 8
    line rule from 3 4 to 37 4  # the usual width
    copier worn
    fax standard
    copier light

    """
  with_page(page, () => {
    expect run_command("page.txt out --mend 6 --seed 11") == CommandResult {
      stdout: """
        Generation 0: the original
        Generation 1: copier worn
          no new damage
        Generation 2: fax standard
          no new damage
        Generation 3: copier light
          no new damage

        Summary
          rule  survived

        Mends
          rule  survived 4 of 6, width 0.25 to 0.3

        """,
    }

    expect saved("out/mended.txt") == page.replace("37 4 ", "37 4 width 0.3 ").bytes
  })
}

test "a line isn't mended to a width that leaves only a speck" with scenarios {
  with_page("page 24 8\nline a from 2 3 to 22 3 width 0.2\nfax standard\n", () => {
    expect run_command("page.txt out --mend 1") == CommandResult {
      stdout: """
        Generation 0: the original
        Generation 1: fax standard
          a broke into 2 pieces (it had 1)

        Summary
          a  broke in 1

        Mends
          a  survived 0 of 1, width 0.2 to 0.3

        """,
    }
  })
}

test "a box isn't mended to a width that leaves only a speck" with scenarios {
  page = "page 24 8\nbox a at 3 2 size 2 2 width 0.12\ncopier office\nfax standard\ncopier light\n"
  with_page(page, () => {
    expect run_command("page.txt out --mend 1") == CommandResult {
      stdout: """
        Generation 0: the original
        Generation 1: copier office
          no new damage
        Generation 2: fax standard
          a broke into 4 pieces (it had 1)
        Generation 3: copier light
          no new damage

        Summary
          a  broke in 2

        Mends
          a  survived 0 of 1, width 0.12 to 0.25

        """,
    }
  })
}

test "a gray gets the nearest tone that leaves it shaded" with scenarios {
  page = """
    page 30 12
    gray pale at 3 3 size 9 6 tone 10
    gray deep at 18 3 size 9 6 tone 90
    copier office times 2

    """
  with_page(page, () => {
    expect run_command("page.txt out --mend 3") == CommandResult {
      stdout: """
        Generation 0: the original
        Generation 1: copier office
          pale disappeared
          deep clogged to solid black
        Generation 2: copier office
          no new damage

        Summary
          pale  disappeared in 1
          deep  clogged in 1

        Mends
          pale  survived 0 of 3, tone 10 to 25
          deep  survived 0 of 3, tone 90 to 70

        """,
    }

    expect saved("out/mended.txt")
      == page.replace("tone 10", "tone 25").replace("tone 90", "tone 70").bytes
  })
}

test "a tint that fades to almost nothing gets a darker tone" with scenarios {
  with_page("page 24 12\ngray band at 3 3 size 18 6 tone 25\ncopier office times 4\n", () => {
    expect run_command("page.txt out --mend 2") == CommandResult {
      stdout: """
        Generation 0: the original
        Generation 1: copier office
          no new damage
        Generation 2: copier office
          no new damage
        Generation 3: copier office
          no new damage
        Generation 4: copier office
          band faded to almost nothing

        Summary
          band  faded in 4

        Mends
          band  survived 0 of 2, tone 25 to 30

        """,
    }
  })
}

test "the later of two rules that merge moves away" with scenarios {
  page = """
    page 24 10
    line upper from 3 4 to 21 4 width 0.5
    line lower from 3 4.75 to 21 4.75 width 0.5
    copier dark times 3

    """
  with_page(page, () => {
    expect run_command("page.txt out --mend 5") == CommandResult {
      stdout: """
        Generation 0: the original
        Generation 1: copier dark
          no new damage
        Generation 2: copier dark
          upper merged with lower, near (3.1, 4.4)
        Generation 3: copier dark
          no new damage

        Summary
          upper  merged in 2
          lower  merged in 2

        Mends
          upper  survived 0 of 5, mended by other changes
          lower  survived 0 of 5, moved down 0.25

        """,
    }

    expect saved("out/mended.txt") == page.replace("4.75", "5").bytes
  })
}

test "the later of two boxes that merge moves, whichever side it's on" with scenarios {
  page = """
    page 20 10
    box month at 9.2 3 size 4 4 width 0.5
    box day at 5 3 size 4 4 width 0.5
    fax fine
    copier dark times 2

    """
  with_page(page, () => {
    expect run_command("page.txt out --mend 3") == CommandResult {
      stdout: """
        Generation 0: the original
        Generation 1: fax fine
          no new damage
        Generation 2: copier dark
          no new damage
        Generation 3: copier dark
          month merged with day, near (9.1, 3.1)

        Summary
          month  merged in 3
          day    merged in 3

        Mends
          month  survived 0 of 3, mended by other changes
          day    survived 0 of 3, moved left 0.3

        """,
    }

    expect saved("out/mended.txt") == page.replace("at 5 3", "at 4.7 3").bytes
  })
}

test "a hairline that breaks and merges is widened and moved" with scenarios {
  page = """
    page 16 6
    line rule from 2 2 to 14 2 width 0.8
    line hair from 2 2.8 to 14 2.8 width 0.12
    fax fine
    copier dark spread 0.15
    """
  with_page(page, () => {
    expect run_command("page.txt out --mend 3") == CommandResult {
      stdout: """
        Generation 0: the original
        Generation 1: fax fine
          hair broke into 3 pieces (it had 1)
        Generation 2: copier dark
          rule merged with hair, near (2.1, 2.6)

        Summary
          rule  merged in 2
          hair  broke in 1, merged in 2

        Mends
          rule  survived 0 of 3, mended by other changes
          hair  survived 0 of 3, width 0.12 to 0.15, moved down 0.2

        """,
    }
  })
}
